#!/bin/sh
# An input counts as replaced when the name that a command line gave it leads to another file.
set -eu
. "$(dirname "$0")/helpers.sh"

nothing="No result is known to be stale."
new_project() {
  mkdir "$top/$1"
  cd "$top/$1"
  printf '2\n1\n' > raw.csv
  printf '4\n3\n' > b.csv
  wmtf watch .
}

# sort is only sometimes seen reading, so this leaves out whether it's "probably" stale.
listed() { wmtf stale . | sed 's/probably //'; }

new_project repointed
ln -s raw.csv latest
wmtf run sort latest > out
wmtf run sort out > out2
wmtf run sort raw.csv > direct
ln -sfn b.csv latest
same "$(listed)" "out2: stale, as latest now leads to b.csv
out: stale, as latest now leads to b.csv"
for question in why trace; do contains "$(wmtf $question out2)" "stale, as latest now leads to"; done
ln -sfn raw.csv latest
same "$(listed)" "$nothing"

new_project folder
mkdir v1 v2
echo 1 > v1/s
echo 2 > v2/s
ln -s v1 cur
wmtf run sort cur/s > out
wmtf stop
ln -sfn v2 cur
same "$(listed)" "out: stale, as cur/s now leads to v2/s"
wmtf run sort cur/s > out
same "$(listed)" "$nothing"

new_project replaced
wmtf run sort raw.csv > out
mkdir store
mv raw.csv store/
ln -s store/raw.csv raw.csv
same "$(listed)" "$nothing"
rm raw.csv
same "$(listed)" "$nothing"
ln -s b.csv raw.csv
same "$(listed)" "out: stale, as raw.csv now leads to b.csv"
