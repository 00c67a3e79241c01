#!/bin/sh
# A run only replaces an earlier one's work if it's given all the same inputs.
set -eu
. "$(dirname "$0")/analysis_helpers.sh"

for saving in in_place by_rename; do
  new_project $saving
  [ $saving = in_place ] || echo 'read x < "$1"; echo $x > new; mv new "$2"' > plot.sh
  run sh plot.sh raw.csv chart
  correct
  lists chart
  run sh plot.sh raw.csv chart --red
  lists
  run sh plot.sh b.csv chart
  correct b.csv
  lists chart
  run sh plot.sh b.csv chart
  lists
  correct
  contains "$(wmtf stale .)" "chart: possibly stale, as raw.csv was replaced"
  run --out chart sh plot.sh b.csv chart
  lists
done
