#!/bin/sh
# The recorder's folder may have been made by hand, and be open to other users.
set -eu
. "$(dirname "$0")/helpers.sh"

new_home() {
  crash
  rm -r "$WMTF_HOME"
  mkdir -m "$1" "$WMTF_HOME"
}

# holds FILE LINE...: it has exactly these lines.
holds() {
  file=$1
  shift
  printf '%s\n' "$@" | cmp -s - "$file" || fail "expected the lines '$*', but got '$(cat "$file")'"
}

# One that they can only read is used as it is.
for mode in 755 750; do
  new_home "$mode"
  new_project "readable$mode"
  "$PROGRAM" run sort raw.csv > s 2>&1
  holds s 1 2 3
  contains "$(wmtf why s)" "made by run 1"
  lacks "$(wmtf why s)" "probably"
  correct
  lists s
  "$PROGRAM" run sort raw.csv > s 2>&1
  holds s 1 2 3 6
  lists
  same "$(stat -c %a "$WMTF_HOME")" "$mode"
done

new_home 755
new_project stopped
wmtf stop
code=0
"$PROGRAM" run --in raw.csv --out t sh -c 'sort raw.csv > t; echo oops >&2; exit 3' 2> err || code=$?
same "$code" 3
holds err oops
contains "$(wmtf why t)" "made by run 1"

mkdir -m 755 "$WMTF_HOME/wmtf"
(
  export XDG_STATE_HOME="$WMTF_HOME"
  unset WMTF_HOME
  wmtf run echo hi 2>&1 | cat > piped
  holds piped hi
  contains "$(wmtf status)" "1 run on record"
  wmtf stop
)

# One that they can write to is refused, and only a terminal is told so by a run.
new_home 777
code=0
"$PROGRAM" run sh -c 'echo hi; exit 3' > log 2>&1 || code=$?
same "$code" 3
holds log hi
same "$(code_of wmtf stale)" 1
refusal="other users can write to the recorder's folder"
contains "$(wmtf stale 2>&1)" "$refusal"
contains "$(script -qec '"$PROGRAM" run true' /dev/null)" "this run may not be recorded: $refusal"
same "$(ls -A "$WMTF_HOME")" ""
