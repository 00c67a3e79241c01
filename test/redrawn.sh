#!/bin/sh
# A run only replaces an earlier one's work if it's given all the same inputs.
set -eu
. "$(dirname "$0")/helpers.sh"

for saving in in_place by_rename; do
  new_project $saving
  write_plot
  [ $saving = in_place ] || echo 'read x < "$1"; echo $x > new; mv new "$2"' > plot.sh
  run sh plot.sh raw.csv chart
  correct
  lists chart
  run sh plot.sh raw.csv chart --red
  lists
  run sh plot.sh b.csv chart
  correct b.csv
  lists chart
  run sh plot.sh b.csv chart
  lists
  correct
  contains "$(wmtf stale .)" "chart: possibly stale, as raw.csv was replaced"
  run --out chart sh plot.sh b.csv chart
  lists
done

# An input is the same one under another name, and the chart itself needn't be given.
new_project renamed
echo 'read x < "$1"; echo $x > "${2:-chart}"' > plot.sh
ln -s raw.csv latest
for _ in 1 2; do run sh plot.sh latest chart; done
correct
run sh plot.sh raw.csv
lists
mv raw.csv rain.csv
correct rain.csv
lists chart
run sh plot.sh rain.csv chart
lists

# A declared folder is the same input, whatever it has lost.
new_project folder
write_plot
cp b.csv out
run --in out sh plot.sh raw.csv chart
rm out/b.csv
lists chart
run --in out sh plot.sh raw.csv chart --red
lists

# Repeating a touch-up replaces only the touch-up, whatever the result is called by then.
new_project touched_up
run sort raw.csv > s
run sed -i s/1/one/ s
correct
mv s final
run sed -i s/1/one/ final
lists final
