#!/bin/sh
# Names that go through links, in a project that moves.
set -eu
. "$(dirname "$0")/moved_helpers.sh"

# The project is reached through a link to its parent.
for place in rain-2026 2026/rain; do
  new_rain
  ln -s work "$top/case/home"
  cd "$top/case/home/rain"
  run --in "$PWD/st/*.csv" --out out "$PWD/agg"
  run sort "$PWD/latest" > sorted
  move "$place"
  same "$(listed)" "$nothing"
  correct
  ln -sfn b.csv latest
  same "$(listed)" "out/total: stale, as st/a.csv was replaced
sorted: probably stale, as $top/case/home/$place/latest now leads to b.csv"
  cd "$top/case/home/$place"
  run --in "$PWD/st/*.csv" --out out "$PWD/agg"
  lacks "$(listed)" out/total
done
