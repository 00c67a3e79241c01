#!/bin/sh
# What --in covers is an input, however quick the run was.
set -eu
. "$(dirname "$0")/declared_helpers.sh"

new_stations corrected
run_unseen --in 'st/*.csv' --in raw.csv echo 1 > res
report=$(wmtf why res)
contains "$report" "read st/*.csv (2 files): declared input"
contains "$report" "No doubts are on record."
lacks "$report" st/a.csv
same "$(wmtf trace res | grep -o '^[a-z/]*\.[a-z]*' | sort | xargs)" "raw.csv st/a.csv st/b.csv"
echo 2 > st/notes.txt
rm raw.csv
same "$(listed)" "$nothing"
echo 6 >> st/a.csv
same "$(listed)" "res: stale, as st/a.csv was replaced"
contains "$(wmtf why res)" "since then, st/a.csv was replaced"
lacks "$(wmtf why res)" st/b.csv

# The shell makes this result before the run begins, and the run adds nothing to it.
new_stations empty_result
(sleep 0.1; touch other; run_unseen --in st true) > res
echo 6 >> st/a.csv
same "$(listed)" "res: stale, as st/a.csv was replaced"

new_stations own_change
run_unseen --in raw.csv ./both > res
same "$(listed)" "res: possibly stale, as raw.csv was replaced"

new_stations links
ln -s raw.csv latest
ln -s st cur
mkdir v2
cp st/* v2
run_unseen --in latest echo 1 > by_file
run_unseen --in cur echo 1 > by_folder
ln -sfn st/b.csv latest
ln -sfn v2 cur
same "$(listed)" "by_file: stale, as latest now leads to st/b.csv
by_folder: stale, as cur/a.csv now leads to v2/a.csv"

# A change through a hard link causes no event, but it came before the launch.
new_stations silent
ln raw.csv "$top/raw.link"
echo 2 >> "$top/raw.link"
run_unseen --in raw.csv echo 1 > res
same "$(listed)" "$nothing"

for given in st 'st/*.csv' '*/?.csv'; do
  new_stations "names$((count = ${count:-0} + 1))"
  run_unseen --in "$given" echo 1 > out/total
  run_unseen --in out/total echo 1 > out/chart
  wmtf stop
  echo 1 > st/c.csv
  both "stale, as st/c.csv was added"
  contains "$(wmtf why out/total)" "since then, st/c.csv was added"
  for question in why trace; do
    contains "$(cd out; wmtf $question chart)" ": stale, as $PWD/st/c.csv was added"
  done
  rm st/c.csv
  same "$(listed)" "$nothing"
  mv st/b.csv .
  both "stale, as st/b.csv was removed"
  mv b.csv st
  same "$(listed)" "$nothing"
  rm -r st
  both "stale, as st/a.csv was removed"
done

# Putting a withdrawn file back clears it, wherever it went and whether or not the recorder saw.
new_stations put_back
for aside in aside ../aside; do
  for going in start stop; do
    for coming in start stop; do
      run_unseen --in st echo 1 > res
      wmtf $going
      mv st/b.csv $aside
      same "$(listed)" "res: stale, as st/b.csv was removed"
      wmtf $coming
      mv $aside st/b.csv
      same "$aside $going $coming: $(listed)" "$aside $going $coming: $nothing"
      mv st/b.csv $aside
      echo 2 >> $aside
      mv $aside st/b.csv
      same "$(listed)" "res: stale, as st/b.csv was replaced"
    done
  done
done

# A correction isn't taken for that, though it may keep the inode, size and time of modification.
for before in 'wmtf stop' 'rm raw.csv' catch_up; do
  run_unseen --in raw.csv echo 1 > res
  touch -r raw.csv ../time
  $before
  echo 7 > raw.csv
  touch -r ../time raw.csv
  same "$(listed)" "res: stale, as raw.csv was replaced"
done

new_stations covers_nothing
for given in 'late/*' late late/s; do
  "$PROGRAM" run --in "$given" sh -c 'echo hi; exit 3' > x 2> "$top/errors" || code=$?
  same "$code $(cat x "$top/errors")" "3 hi"
  run_unseen --in x echo 1 > y
  contains "$(wmtf why y)" "declared the input '$given', which covered no file"
  same "$(listed)" "$nothing"
  mkdir late
  echo 1 > late/s
  same "$(listed)" "x: stale, as late/s was added
y: stale, as late/s was added"
  rm -r late
done

new_stations options
same "$(wmtf run echo --in x)" "--in x"
same "$(code_of wmtf run --in)" 2
same "$(code_of wmtf run --in '' touch y)" 2
[ ! -e y ] || fail "the command was started"
