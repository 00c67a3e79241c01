#!/bin/sh
# A correction counts though the input was written during the run too.
set -eu
. "$(dirname "$0")/helpers.sh"

# It holds the file until the recorder has answered a question, so that it's surely seen.
new_tidy_project() {
  new_project "$1"
  cat > tidy.sh <<'END'
{ "$PROGRAM" status > /dev/null; rows=$(sort); } < "$1"
{ "$PROGRAM" status > /dev/null; echo "$rows"; } > "$1"
echo "$rows" | wc -l
END
}

tidy() { run sh tidy.sh raw.csv > "$1"; }

new_tidy_project tidied
tidy sum
run sort sum > sum2
lists
correct
same "$(listed)" "sum2: possibly stale, as raw.csv was replaced
sum: possibly stale, as raw.csv was replaced"
contains "$(wmtf why sum)" "since then, raw.csv was replaced"
tidy sum
run sort sum > sum2
lists
tidy again
lists
run sed -i s/1/9/ raw.csv
lists again sum2 sum

# A correction may be made under a new name, or be moved into place.
new_tidy_project renamed
tidy sum
mv raw.csv rain.csv
lists
correct rain.csv
lists sum

new_tidy_project moved_in
run sh tidy.sh b.csv > /dev/null
tidy sum
mv b.csv raw.csv
lists sum

# The run may have put a file in place of the link that it was given.
new_project link
ln -s raw.csv latest
run sh -c 'exec 3> new; "$PROGRAM" status; sort "$0" >&3; mv new "$0"' latest > log
lists
correct latest
lists log

# The script never writes its input, but that's corrected during two runs in a row.
new_project corrected_twice
write_plot
mkfifo "$top/read" "$top/go"
echo "read x < \"\$1\"; echo > $top/read; read _ < $top/go; echo \$x" > model
model() {
  "$PROGRAM" run sh model raw.csv > s &
  read -r _ < "$top/read"
  [ -z "${1:-}" ] || echo "$1" > raw.csv
  echo > "$top/go"
  wait $!
  catch_up
}

model 6
model 7
echo 8 > raw.csv
lists s
model
lists

# A run's change to a file that was only named isn't a correction.
for _ in 1 2; do run sh plot.sh raw.csv chart > log; done
run sed -i s/8/eight/ chart
lists
correct chart
lists log
