#!/bin/sh
# Versions of files that are changed by hand, as the real inotify reports them.
set -eu
. "$(dirname "$0")/helpers.sh"

contains "$(wmtf status)" "isn't running"
mkdir project elsewhere
cd project
echo 1 > station.csv
wmtf watch .
contains "$(wmtf status)" "is running"
contains "$(wmtf why station.csv)" "already there when the watch began"

echo 2 > station.csv
contains "$(wmtf why station.csv)" "written in place over #1"
contains "$(wmtf why station.csv)" "written outside any recorded run"
contains "$(wmtf why station.csv --version 1)" "already there"
same "$(wmtf history station.csv | grep -c '^station.csv #')" 2

# A version is the same one after a move to a new folder, a rename of that, and a change of mode.
mkdir -p data/raw && mv station.csv data/raw/
contains "$(wmtf why data/raw/station.csv)" "data/raw/station.csv #2"
mv data archive
chmod 600 archive/raw/station.csv
ln -s archive/raw/station.csv link
contains "$(wmtf why link)" "archive/raw/station.csv #2"
mv archive ../elsewhere/
contains "$(wmtf why archive/raw/station.csv)" "no longer there"

odd=$(printf 'odd \377\n name')
echo 1 > "$odd"
contains "$(wmtf why "$odd")" "(2 bytes, written"

mkfifo pipe
contains "$(wmtf why pipe 2>&1)" "no record of a file"
contains "$(wmtf why ../elsewhere/x 2>&1)" "isn't in a watched folder"
contains "$(wmtf stale ../elsewhere 2>&1)" "is watched"
for question in why trace history stale; do
  for name in missing missing/ missing/file arch; do
    same "$(code_of wmtf "$question" "$name")" 1
  done
done
mkdir empty
for name in empty archive .. /; do same "$(code_of wmtf stale "$name")" 0; done
same "$(code_of wmtf why "$odd" --version 1)" 1
same "$(wmtf status | grep -c '^  gap')" 1
