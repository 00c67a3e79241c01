#!/bin/sh
# A file loses its explanation when it's overwritten, though some ways of saving it report no close.
set -eu
. "$(dirname "$0")/helpers.sh"

mkdir project
cd project
wmtf watch .

wmtf run sh -c 'echo 1 > chart; touch -c -m chart'
catch_up
echo 2 > chart
lacks "$(wmtf why chart)" "made by"
