#!/bin/sh
# A declared input may be outside the watched folders, or out of reach.
set -eu
needs_refusals=yes
. "$(dirname "$0")/declared_helpers.sh"

derive_from() {
  run_unseen --in "$1" echo 1 > out/total
  run_unseen cat out/total > out/chart
}

new_stations project
ln -s ../../archive/normals.csv st/normals.link
for given in ../archive/normals.csv ../archive '../archive/*.csv' 'st/*.link'; do
  rm -rf ../archive
  mkdir ../archive
  echo 1 > ../archive/normals.csv
  derive_from "$given"
  contains "$(wmtf trace out/chart)" "normals.csv: declared input, outside the watched folders"
  for result in out/total out/chart; do
    contains "$(wmtf why $result)" "'$given', which leads outside the watched folders"
  done
  same "$(listed)" "$nothing"

  # An unplugged disk may leave an empty folder behind.
  mv ../archive ../unplugged
  both "can't tell if it's stale, as $given can't be reached"
  mkdir ../archive
  both "can't tell if it's stale, as $given can't be reached"
  mv -T ../unplugged ../archive
  same "$(listed)" "$nothing"

  # This correction keeps the size and the time of modification.
  touch -r ../archive/normals.csv ../time
  echo 2 > ../archive/normals.csv
  touch -r ../time ../archive/normals.csv
  case $given in st/*) name=st/normals.link ;; *) name=$top/archive/normals.csv ;; esac
  both "probably stale, as $name has changed"
done

run_unseen --in ../archive echo 1 > out/total
run_unseen --in out/total echo 1 > out/chart
mv ../archive/normals.csv ..
both "stale, as $top/archive/normals.csv was removed"

# A folder that was watched at launch may not be any more.
mv ../normals.csv ../archive
wmtf watch ../archive
derive_from ../archive/normals.csv
wmtf unwatch ../archive
same "$(listed)" "$nothing"
echo 3 >> ../archive/normals.csv
both "probably stale, as $top/archive/normals.csv has changed"

# What can't be read isn't taken to have been removed, and doesn't disturb a launch.
derive_from ../archive
chmod 000 ../archive
both "can't tell if it's stale, as ../archive can't be reached"
same "$(derive_from ../archive 2>&1)" ""
contains "$(wmtf why out/chart)" "'../archive', which couldn't be read"
same "$(listed)" "$nothing"
chmod 755 ../archive
contains "$(listed)" "out/total: stale, as $top/archive/normals.csv was added"
chmod 000 raw.csv
derive_from raw.csv
contains "$(wmtf why out/chart)" "'raw.csv', which couldn't be read"

# The recorder only hears of this run after its input has been corrected.
mkfifo ../go
pid=$(daemon_pid)
kill -STOP "$pid"
"$PROGRAM" run --in st sh -c ': > ../began; read _ < ../go; echo 1 > late' &
held=$!
eventually test -e ../began
echo 6 >> st/a.csv
kill -CONT "$pid"
catch_up
echo > ../go
wait "$held"
held=
same "$(listed_however_sure)" "late: stale, as st/a.csv has changed"
