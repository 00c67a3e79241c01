#!/bin/sh
# A write to what --out covers is evidence for the run.
set -eu
. "$(dirname "$0")/declared_helpers.sh"

is_declared() {
  report=$(wmtf why "$1")
  contains "$report" "  made by run"
  contains "$report" "evidence: declared output"
  lacks "$report" timing
}

new_project pipeline
agg
plot
is_declared out/total
is_declared out/chart
same "$(wmtf trace out/chart | grep -o '^[a-z]*/[a-z.]*' | sort | xargs)" \
  "out/chart out/total st/a.csv st/b.csv"
contains "$(wmtf history out/chart)" "  made by run 2"

new_project ways
ln -s out/new/made dangling
ln -s out cur
script direct 'echo 1 > out/new/made'
script by_rename 'echo 1 > temporary; mv temporary out/new/made'
for given in out/new/made out/new out '*/*/m?de' dangling cur/new/made 'c*/new/*'; do
  for way in direct by_rename; do
    rm -rf out/new
    run --out "$given" sh -c "mkdir out/new; echo 1 > other; ./$way"
    is_declared out/new/made
    lacks "$(wmtf why other)" "declared output"
  done
done

new_project left_out
for _ in 1 2; do run --in . --out out ./agg > log 2>> errors; done
ln -s ../raw.csv out/link
same "$(listed)" "$nothing"
same "$(wmtf trace out/total | grep -c -e '^out/total' -e '^log' -e '^errors')" 1
mkdir st/deep
echo 1 > st/deep/x
same "$(listed | grep -v ^errors)" "log: stale, as st/deep/x was added
out/total: stale, as st/deep/x was added"
