#!/bin/sh
# A stale archive or database stays listed when the tool that made it adds to it.
set -eu
if ! command -v zip > /dev/null || ! command -v sqlite3 > /dev/null; then
  echo "it needs zip and sqlite3" > "$SKIP_FILE"
  exit 0
fi
. "$(dirname "$0")/helpers.sh"

new_project archives
run --in raw.csv --out all.zip zip -q all.zip raw.csv
run tar -cf all.tar raw.csv
run sqlite3 db 'create table t(x)' '.import raw.csv t'
correct
lists all.tar all.zip db
for index in i j; do
  run --in b.csv zip -q all.zip b.csv
  run tar -rf all.tar b.csv
  run sqlite3 db "create index $index on t(x)"
  lists all.tar all.zip db
done
