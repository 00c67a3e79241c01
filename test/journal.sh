#!/bin/sh
# If the journal is damaged under a running recorder, no answer comes from just the sound part.
set -eu
. "$(dirname "$0")/helpers.sh"

mkdir project
cd project
wmtf watch .
journal=$WMTF_HOME/journal

"$PROGRAM" run echo 1 > out
catch_up
sound=$(stat -c %s "$journal")
echo "by hand" > out
catch_up
printf XXXX | dd of="$journal" bs=1 seek="$sound" conv=notrunc status=none
lacks "$(wmtf why out 2>&1)" "made by"
