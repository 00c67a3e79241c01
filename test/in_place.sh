#!/bin/sh
# A stale result stays listed when it's touched or added to, until it's made afresh.
set -eu
. "$(dirname "$0")/helpers.sh"

possibly="possibly stale, as raw.csv was replaced"

# Each script pauses the recorder, so that no sample can catch it with the file.
wmtf start
pid=$(daemon_pid)
echo "kill -STOP $pid; echo footer >> res; kill -CONT $pid" > "$top/foot.sh"
echo "kill -STOP $pid; sort \"\$1\" > res; kill -CONT $pid" > "$top/mk.sh"

new_project by_hand
wmtf run sort raw.csv > res
echo 6 >> raw.csv
for change in 'touch res' 'echo footer >> res'; do
  sh -c "$change"
  same "$(listed)" "res: $possibly"
  for question in why trace; do contains "$(wmtf $question res)" "$possibly"; done
done
wmtf run sort raw.csv > res
same "$(listed)" "$nothing"

new_project by_script
wmtf run sort raw.csv > res
wmtf run sh "$top/foot.sh"
wmtf run sort res > res2
same "$(listed)" "$nothing"
echo 6 >> raw.csv
same "$(listed)" "res2: $possibly
res: $possibly"

# Now res2's own input has been replaced too, which is a surer reason.
wmtf run sh "$top/foot.sh"
same "$(listed_however_sure)" "res2: stale, as res was replaced
res: $possibly"

new_project rerun
wmtf run sh "$top/mk.sh" raw.csv
echo footer >> res
echo 6 >> raw.csv
same "$(listed)" "res: $possibly"
wmtf run sh "$top/mk.sh" raw.csv
same "$(listed)" "$nothing"

# Another command's overwrite can't be told from an append, but a new file can.
echo 6 >> raw.csv
wmtf run sh -c 'sort raw.csv > res'
same "$(listed)" "res: $possibly"
rm res
wmtf run sh -c 'sort raw.csv > res'
same "$(listed)" "$nothing"
