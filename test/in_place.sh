#!/bin/sh
# A stale result stays listed when it's touched or added to, until it's made afresh.
set -eu
. "$(dirname "$0")/helpers.sh"

nothing="No result is known to be stale."
new_project() {
  mkdir "$top/$1"
  cd "$top/$1"
  printf '2\n1\n' > raw.csv
  wmtf watch .
}

correct() { echo 6 >> raw.csv; }
listed() { wmtf stale . | sed 's/ by #[0-9]*//'; }
possibly="possibly stale, as raw.csv was replaced"

# Each script pauses the recorder, so that no sample can catch it with the file.
wmtf start
pid=$(daemon_pid)
echo "kill -STOP $pid; echo footer >> out; kill -CONT $pid" > "$top/foot.sh"
echo "kill -STOP $pid; sort \"\$1\" > out; kill -CONT $pid" > "$top/mk.sh"

new_project by_hand
wmtf run sort raw.csv > out
correct
for change in 'touch out' 'echo footer >> out'; do
  sh -c "$change"
  same "$(listed)" "out: $possibly"
  for question in why trace; do contains "$(wmtf $question out)" "$possibly"; done
done
wmtf run sort raw.csv > out
same "$(listed)" "$nothing"

new_project by_script
wmtf run sort raw.csv > out
wmtf run sh "$top/foot.sh"
wmtf run sort out > out2
same "$(listed)" "$nothing"
correct
same "$(listed)" "out2: $possibly
out: $possibly"

# Now out2's own input has been replaced too, which is a surer reason.
wmtf run sh "$top/foot.sh"
same "$(listed | sed 's/probably //')" "out2: stale, as out was replaced
out: $possibly"

new_project rerun
wmtf run sh "$top/mk.sh" raw.csv
echo footer >> out
correct
same "$(listed)" "out: $possibly"
wmtf run sh "$top/mk.sh" raw.csv
same "$(listed)" "$nothing"

# Another command's overwrite can't be told from an append, but a new file can.
correct
wmtf run sh -c 'sort raw.csv > out'
same "$(listed)" "out: $possibly"
rm out
wmtf run sh -c 'sort raw.csv > out'
same "$(listed)" "$nothing"
