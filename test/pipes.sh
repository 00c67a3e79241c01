#!/bin/sh
# What comes down a pipe from an unrecorded program can't be traced, and a doubt says so.
set -eu
. "$(dirname "$0")/helpers.sh"

mkdir project
cd project
printf '2\n1\n' > raw.csv
wmtf watch .

cat raw.csv | wmtf run sort > out
wmtf run sort out > out2 < /dev/null
for name in out out2; do
  contains "$(wmtf why $name)" "run 1 may have had other inputs, from an unrecorded pipe"
done
same "$(wmtf stale)" "$nothing"

wmtf run sort < raw.csv > out3
wmtf run cat raw.csv < /dev/null | wmtf run sort > out4
for name in out3 out4; do lacks "$(wmtf why $name)" "unrecorded pipe"; done

# The unrecorded program may be anywhere in a pipeline.
cat raw.csv | wmtf run cat | wmtf run sort > first
wmtf run cat raw.csv < /dev/null | cat | wmtf run sort > middle
for name in first middle; do contains "$(wmtf why $name)" "unrecorded pipe"; done
