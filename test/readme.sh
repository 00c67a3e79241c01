#!/bin/sh
# README.md's first example prints what the page says that it does.
set -eu
. "$(dirname "$0")/helpers.sh"

# block N: the page's Nth indented block.
block() {
  awk -v wanted="$1" '
    /^    / && !is_inside { is_inside = 1; count++ }
    /^[^ ]/ { is_inside = 0 }
    is_inside && count == wanted { print substr($0, 5) }
  ' "$(dirname "$0")/../README.md"
}

without_times_and_pids() { sed -E 's/[0-9-]{10} [0-9:]{8} UTC/TIME/; s/pid [0-9]+/pid/'; }

same "$(eval "$(block 1)" 2>&1)" "$(block 2)"
same "$(TZ=UTC "$PROGRAM" why clean.csv | without_times_and_pids)" \
  "$(block 3 | without_times_and_pids)"
