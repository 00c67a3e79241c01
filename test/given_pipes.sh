#!/bin/bash
# A pipe that's on a run's command line counts as one on its standard input does.
set -eu
. "$(dirname "$0")/helpers.sh"

doubt="from an unrecorded pipe"

new_project substituted
run paste <("$PROGRAM" run sort raw.csv) <("$PROGRAM" run sort b.csv) > both
run paste <(sort raw.csv) b.csv > half
lists
same "$(wmtf trace both | grep -o '^[a-z]*\.csv' | sort | xargs)" "b.csv raw.csv"
contains "$(wmtf why half)" "$doubt"
lacks "$(wmtf why both)" "$doubt"
correct
lists both

# One recorded pipe doesn't vouch for another, and a pipe that's given to write to is no input.
run paste - <(sort raw.csv) < <("$PROGRAM" run sort b.csv) > mixed
contains "$(wmtf why mixed)" "$doubt"
run dd if=<(sort raw.csv) status=none > option
contains "$(wmtf why option)" "$doubt"
run tee >(cat > /dev/null) < b.csv > copy
run tee /dev/stdout copy2 < b.csv | cat > /dev/null
for file in copy copy2; do lacks "$(wmtf why $file)" "$doubt"; done

# through PIPE INPUT RESULT
through() {
  [ -p "$1" ] || mkfifo "$1"
  "$PROGRAM" run sort "$2" > "$1" &
  run cat "$1" > "$3"
  wait $!
}

# A new pipe often gets the inode of one that was removed.
for second in q p; do
  new_project "named_$second"
  through p raw.csv A
  [ $second = p ] || rm p
  through $second b.csv B
  lacks "$(wmtf why B)" "$doubt"
  correct
  lists A
  correct b.csv
  lists A B
  through $second raw.csv A
  lists B
done

sort raw.csv > p &
run cat p > C
contains "$(wmtf why C)" "$doubt"
