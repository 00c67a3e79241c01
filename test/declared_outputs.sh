#!/bin/sh
# A write to what --out covers is evidence for the run.
set -eu
. "$(dirname "$0")/declared_helpers.sh"

is_declared() {
  report=$(wmtf why "$1")
  contains "$report" "  made by run"
  contains "$report" "evidence: declared output"
  lacks "$report" timing
}

new_stations pipeline
agg
plot
is_declared out/total
is_declared out/chart
same "$(wmtf trace out/chart | grep -o '^[a-z]*/[a-z.]*' | sort | xargs)" \
  "out/chart out/total st/a.csv st/b.csv"
contains "$(wmtf history out/chart)" "  made by run 2"
echo 2 > st/notes.txt
same "$(listed)" "$nothing"
echo 6 >> st/a.csv
both "stale, as st/a.csv was replaced"
agg
run_unseen --out out/chart true
same "$(listed)" "out/chart: stale, as out/total was replaced"
contains "$(wmtf why out/chart)" "  made by run 2"

# Another script makes it afresh, whatever else is going.
hold bystander true < /dev/null
plot ./plot2
release bystander
same "$(listed)" "$nothing"
report=$(wmtf why out/chart)
same "$(echo "$report" | grep -o -e 'candidate run .' -e 'declared output' | xargs)" \
  "candidate run 5 candidate run 6 declared output"
contains "$report" "could have been made by any of runs 5, 6"

for output in out/total out; do
  new_stations "withdrawn_${output#*/}"
  agg $output
  plot
  mv st/b.csv .
  both "stale, as st/b.csv was removed"
  touch out/total
  lists out/chart out/total
  agg $output
  plot
  same "$(listed)" "$nothing"
done

new_stations updated
agg
for _ in 1 2; do run_unseen --in out/total --out out/total ./fix; done
same "$(listed)" "$nothing"
echo 6 >> st/a.csv
same "$(listed)" "out/total: stale, as st/a.csv was replaced"
agg out
same "$(listed)" "$nothing"
lacks "$(wmtf why out/total)" "since then"

new_stations updated_outside
echo 1 > ../state
run_unseen --in ../state --out ../state sh -c 'echo 2 >> ../state; "$PROGRAM" stale .' > res
same "$(cat res) $(listed)" "$nothing $nothing"
echo 3 >> ../state
same "$(listed)" "res: probably stale, as $top/state has changed"

new_stations gap
agg
run_unseen --out out/total sh -c '"$PROGRAM" stop; echo 2 > out/total; "$PROGRAM" why out/total' \
  > ../during
for report in "$(cat ../during)" "$(wmtf why out/total)"; do
  contains "$report" "unexplained, because of gap"
  lacks "$report" "made by"
done

new_stations ways
ln -s out/new/made dangling
ln -s out cur
script direct 'echo 1 > out/new/made'
script by_rename 'echo 1 > temporary; mv temporary out/new/made'
for given in out/new/made out/new out '*/*/m?de' dangling cur/new/made 'c*/new/*'; do
  for way in direct by_rename; do
    rm -rf out/new
    run_unseen --out "$given" sh -c "mkdir out/new; echo 1 > other; ./$way"
    is_declared out/new/made
    lacks "$(wmtf why other)" "declared output"
  done
done

# A file that's older than the run isn't explained by being put in place during it.
new_stations not_written
for line in 'mv ../old out/total' 'ln ../old out/total' 'mv ../old new; sleep 0.1; mv new out/total' \
  'rmdir out; mv ../olds out' 'mv old out/total'; do
  mkdir -p ../olds
  rm -f out/total ../old
  for file in old ../old ../olds/total; do echo 1 > $file; done
  sleep 0.05
  run_unseen --out out/total sh -c "$line"
  report=$(wmtf why out/total)
  lacks "$report" "declared output"
  lacks "$report" "  made by"
done

run_unseen --out out/total sh -c 'echo 2 > ../new; mv ../new out/total'
is_declared out/total

# The end of such a run is noticed sooner than the next sample, unless the machine is busy.
is_write_after_run() {
  "$PROGRAM" run --out out/total true
  touch out/total
  ! wmtf why out/total | grep -q "declared output"
}
eventually is_write_after_run

new_stations left_out
for _ in 1 2; do run_unseen --in . --out out ./agg > log 2>> errors; done
ln -s ../raw.csv out/link
same "$(listed)" "$nothing"
same "$(wmtf trace out/total | grep -c -e '^out/total' -e '^log' -e '^errors')" 1
mkdir st/deep
echo 1 > st/deep/x
same "$(listed | grep -v ^errors)" "log: stale, as st/deep/x was added
out/total: stale, as st/deep/x was added"
