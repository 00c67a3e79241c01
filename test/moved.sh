#!/bin/sh
# A watched folder is recognized in a new place, and nothing else is taken for it.
set -eu
. "$(dirname "$0")/moved_helpers.sh"

new_results() {
  new_rain
  agg out
  chart
}

# It moves with its parent, first with the recorder stopped and then with it running.
new_results
wmtf stop
mv "$work" "$top/case/old"
resume "$work/rain" "$top/case/old/rain"
contains "$(wmtf why chart)" "  made by run 2"
wmtf stop
wmtf start
contains "$(wmtf why chart)" "  made by run 2"
same "$(watched)" .
mv "$top/case/old" "$work"
contains "$(wmtf stale 2>&1)" "old/rain can't be watched"
resume "$top/case/old/rain" "$work/rain"
contains "$(wmtf why chart)" "  made by run 2"
same "$(watched)" .
same "$(wmtf watch . 2>&1)" ""

# What changed while it was away is unexplained. A run can outlast the move.
hold long 'echo 1 > after'
mv "$work/rain" "$work/away"
echo 2 | tee -a chart > new
resume "$work/rain" "$work/away"
release long
for file in chart new; do contains "$(wmtf why $file)" "unexplained, because of gap"; done
contains "$(wmtf why after)" "made by run 3"

# Of several that watch it at once, one is told.
mv "$work/away" "$work/rain"
same "$(for _ in 1 2 3 4; do wmtf watch "$work/rain" 2>&1 & done; wait)" "moved from $work/away"

# A copy isn't the folder, even if it gets the inodes of one that was removed.
new_results
cd "$work"
cp -a rain copy
mv rain rain-2026
is_new copy
resume "$work/rain" rain-2026
contains "$(wmtf why chart)" "  made by run 2"
cd "$work"
wmtf stop
rm -r rain-2026
cp -a copy restored
is_new restored

# The old path has to have stayed vacant.
for filling in "mkdir rain" "touch rain" "ln -s nowhere rain" "mkdir rain; catch_up; rmdir rain" \
  "wmtf unwatch rain"; do
  new_results
  cd "$work"
  mv rain rain-2026
  eval "$filling"
  is_new rain-2026
done

# The new one can't be around another watched folder, or in one.
new_results
cd "$work"
mv rain rain-2026
wmtf watch rain-2026/st 2> /dev/null
is_new rain-2026
wmtf watch paper 2> /dev/null
mv rain-2026 paper
same "$(wmtf watch paper/rain-2026 2> /dev/null)" ""
