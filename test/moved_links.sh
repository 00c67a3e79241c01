#!/bin/sh
# Names that go through links, in a project that moves.
set -eu
. "$(dirname "$0")/moved_helpers.sh"

# The project is reached through a link to its parent.
for place in rain-2026 2026/rain; do
  new_rain
  ln -s work "$top/case/home"
  cd "$top/case/home/rain"
  run_unseen --in "$PWD/st/*.csv" --out out "$PWD/agg"
  run_unseen sort "$PWD/latest" > sorted
  move "$place"
  same "$(listed)" "$nothing"
  echo 6 >> st/a.csv
  ln -sfn b.csv latest
  same "$(listed)" "out/total: stale, as st/a.csv was replaced
sorted: probably stale, as $top/case/home/$place/latest now leads to b.csv"
  cd "$top/case/home/$place"
  run_unseen --in "$PWD/st/*.csv" --out out "$PWD/agg"
  lacks "$(listed)" out/total
done

# The move breaks each of these links. That neither lists a result nor clears one.
for target in "$work/rain" ../rain ../archive; do
  new_rain
  cp raw.csv b.csv ../archive
  wmtf watch ../archive
  ln -sfn "$target/raw.csv" latest
  ln -s "$target" steady
  run_unseen sort latest > sorted
  run_unseen sort steady/raw.csv > fresh
  ln -sfn "$target/b.csv" latest
  for place in rain-2026 2026/rain; do
    move "$place"
    same "$(listed | sed 's|leads to .*b.csv$|leads to b.csv|')" \
      "sorted: probably stale, as latest now leads to b.csv"
  done
done

# This one would lead to itself.
ln -sfn "$work/rain/latest" latest
same "$(listed)" "$nothing"

# A declared pattern really does lose a file that way, so rule 8 lists the result.
new_rain
ln -s "$PWD/raw.csv" st/c.csv
agg out
move
same "$(listed)" "out/total: stale, as st/c.csv was removed"
ln -sfn "$PWD/raw.csv" st/c.csv
same "$(listed)" "$nothing"
