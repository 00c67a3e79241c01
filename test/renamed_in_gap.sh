#!/bin/sh
# A result that's renamed while the recorder can't see it stays on the list.
set -eu
. "$(dirname "$0")/helpers.sh"

new_project stopped
run sort raw.csv > out/s
run sort b.csv > t
correct
run sort raw.csv > u
wmtf stop
mv out results
lists results/s
contains "$(wmtf why results/s)" "made by run 1"

wmtf stop
mv results/s final
mv b.csv c.csv
lists final

wmtf stop
mv u v
wmtf start
correct
lists final v

# A rename can hide a change that keeps the size and the time of modification.
wmtf stop
mv t w
touch -r w ../times
printf 9 | dd of=w conv=notrunc status=none
touch -r ../times w
contains "$(wmtf why w)" "unexplained, because of gap"
lacks "$(wmtf why w)" "made by"

# An input is still followed under its new name, and back.
new_project input
run sort b.csv > t
for names in "b.csv c.csv" "c.csv b.csv" "b.csv d.csv"; do
  wmtf stop
  mv $names
  lists
done
correct d.csv
lists t

new_project other_gaps
run sort raw.csv > out/s
correct
wmtf unwatch .
mv out/s out/unwatched
wmtf watch .
lists out/unwatched
crash
mv out crashed
lists crashed/unwatched

# A new file may get a removed result's inode.
wmtf stop
rm crashed/unwatched
echo 1 > new
lists

# A result may have got the inode of the removed file whose name it takes.
new_project reused
catch_up
rm b.csv
run sort raw.csv > s
correct
wmtf stop
mv s b.csv
lists b.csv
rm b.csv

# It takes a disk that keeps times of creation to know a file that has been added to as well.
run sort raw.csv > s
correct
wmtf stop
mv s longer
echo footer >> longer
[ "$(stat -c %W longer)" = 0 ] || lists longer
