#!/bin/sh
# The spec's story: a chart is traced to its data, and goes stale when a station is corrected.
set -eu
. "$(dirname "$0")/helpers.sh"

mkdir data work
printf '3\n1\n2\n' > data/station.csv
echo blue > data/style

# It's a grandchild that opens the files, and it saves through a temporary one. It holds them until
# the recorder has answered a question, so that they're sampled however slow the machine is.
cat > work/plot <<'END'
#!/bin/sh
( (
  exec 3< clean.csv 4< ../data/style 5> chart.tmp
  "$PROGRAM" status > /dev/null
  cat <&3 >&5
); true)
mv chart.tmp chart.svg
END
chmod +x work/plot
wmtf watch data
wmtf watch work
cd work

clean() { "$PROGRAM" run sort < ../data/station.csv > clean.csv; }
clean
wmtf run ./plot

report=$(wmtf trace chart.svg)
contains "$report" "renamed from chart.tmp"
contains "$report" "  made by run 2: ./plot"
contains "$report" "read clean.csv #"
contains "$report" "read $top/data/style #"
contains "$report" "  read plot #"
contains "$report" "  made by run 1: sort"
contains "$report" "it began with the file open for writing"
contains "$report" "read $top/data/station.csv #"
lacks "$report" "also going"
lacks "$(wmtf why chart.svg)" "station.csv"
same "$(wmtf stale)" "$nothing"

# sed saves the correction by a rename.
sed -i s/3/4/ ../data/station.csv
same "$(wmtf stale | cut -d, -f1)" "chart.svg: stale
clean.csv: stale"
clean
contains "$(wmtf stale)" "chart.svg: stale, as clean.csv was replaced"
wmtf run ./plot
same "$(wmtf stale)" "$nothing"

# Commands that are too quick to sample, made twice, and commands that are joined by a pipe.
for _ in 1 2; do wmtf run cp clean.csv copy.csv; done
contains "$(wmtf why copy.csv)" "made by run 6: cp clean.csv copy.csv"
"$PROGRAM" run cat copy.csv | "$PROGRAM" run wc -l > count
contains "$(wmtf why count)" "piped from run"
"$PROGRAM" run cat ../data/style >> count
contains "$(wmtf why count)" "appended to #"
same "$(wmtf stale)" "$nothing"
echo 5 >> ../data/station.csv
same "$(wmtf stale | cut -d: -f1 | xargs)" "chart.svg clean.csv copy.csv count"

# A result that's quickly read and rewritten in place, again and again, still comes from its input.
printf '2\n1\n' > raw.csv
echo 'rows=$(cat "$1"); echo "$rows, fixed" > "$1"' > "$top/fix.sh"
"$PROGRAM" run sort raw.csv > db
for _ in 1 2 3; do wmtf run sh "$top/fix.sh" db; done
echo 3 >> raw.csv
contains "$(wmtf stale db)" "stale, as raw.csv was replaced"
contains "$(wmtf trace db)" "read raw.csv #"
