#!/bin/sh
# A project's results are as they were after a move, and go on following their inputs.
set -eu
. "$(dirname "$0")/moved_helpers.sh"

answers() { wmtf trace chart && wmtf history out/total; }

for place in rain-2026 '2026/rain [old]'; do
  new_rain
  agg out
  agg out
  chart
  before=$(answers)
  move "$place"
  same "$(answers 2>&1)" "$before"
  same "$(listed)" "$nothing"
  same "$(watched)" .

  # What takes the old path has a history of its own.
  mkdir -p "$work/rain/st"
  echo 1 > "$work/rain/st/a.csv"
  same "$(wmtf watch "$work/rain")" ""
  echo 2 >> "$work/rain/st/a.csv"
  same "$(wmtf stale)" "$nothing"
  same "$(wmtf history "$work/rain/st/a.csv" | grep -c 'a.csv #')" 2
  same "$(wmtf history st/a.csv | grep -c 'a.csv #')" 1

  # What was stale stays so, until it's rerun.
  new_rain
  agg out
  chart
  correct st/a.csv
  move "$place"
  same "$(listed)" "chart: probably stale, as st/a.csv was replaced
out/total: stale, as st/a.csv was replaced"
  agg out
  lists_in / chart
  chart
  same "$(listed)" "$nothing"

  # It's still a rerun if the command spells out the folder's path.
  new_rain
  run_unseen --in "$PWD/st" --out out "$PWD/agg"
  correct st/a.csv
  move "$place"
  lists_in / out/total
  run_unseen --in "$PWD/st" --out out "$PWD/agg"
  same "$(listed)" "$nothing"

  # Patterns and links are looked up in the new place.
  new_rain
  agg out
  run_unseen sort latest > sorted
  move "$place"
  echo 1 > st/c.csv
  ln -sfn b.csv latest
  same "$(listed)" "out/total: stale, as st/c.csv was added
sorted: probably stale, as latest now leads to b.csv"

  # Other folders stay where they are.
  new_rain
  wmtf watch ../paper
  agg out
  chart
  run_unseen sort chart > ../paper/fig
  run_unseen --in ../archive/normals.csv cat ../archive/normals.csv > n
  run_unseen --in "$PWD/../archive" echo 1 > normals
  (cd ../paper && run_unseen --in '../rain/st/*.csv' --in "$work/rain/st" echo 1 > table)
  move "$place"
  same "$(wmtf stale)" "$nothing"
  contains "$(cd / && wmtf trace "$work/paper/fig")" "$work/$place/st/a.csv #"
  echo 6 >> st/a.csv
  lists_in / "$work/paper/fig" "$work/paper/table" chart out/total
  echo 2 >> "$work/archive/normals.csv"
  lists_in / "$work/paper/fig" "$work/paper/table" chart n normals out/total

  # A declared folder still leaves out the run's outputs, and an update is still its own.
  new_rain
  run_unseen --in . --in raw.csv --out raw.csv --out 'out/t*' sh -c './agg; echo 2 >> raw.csv' > log
  move "$place"
  same "$(listed)" "$nothing"
done

# A run that began in the parent can be rerun there, after that has moved too.
new_rain
script ../all 'cd "$1"; cat st/*.csv > out/total'
(cd .. && run_unseen --in rain/st --out rain/out ./all rain)
correct st/a.csv
mv "$work" "$top/case/old"
resume "$work/rain" "$top/case/old/rain"
same "$(listed)" "out/total: stale, as st/a.csv was replaced"
(cd .. && run_unseen --in rain/st --out rain/out ./all rain)
same "$(listed)" "$nothing"

# The old name may look like a pattern.
new_rain
move 'rain [old]'
run_unseen --in "$PWD/*/*" --out "$PWD/out/t*" ./agg
move
same "$(listed)" "$nothing"
