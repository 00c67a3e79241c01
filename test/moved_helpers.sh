# What the scripts about moved folders share.
. "$(dirname "$0")/declared_helpers.sh"

# Starts again with an empty journal, in the watched folder $work/rain.
new_rain() {
  cd "$top"
  forget_all
  rm -rf case
  work=$top/case/work
  mkdir -p "$work/rain/st" "$work/rain/out" "$work/paper" "$work/archive" "$work/2026"
  cd "$work/rain"
  for file in raw.csv b.csv st/a.csv st/b.csv ../archive/normals.csv; do echo 1 > "$file"; done
  ln -s raw.csv latest
  script agg 'cat st/*.csv > out/total'
  wmtf watch .
}

chart() { run_unseen sort out/total > chart; }

# resume OLD NEW: watches the folder in its new place, and goes there.
resume() {
  cd "$2"
  said=$(wmtf watch . 2> "$top/errors")
  same "$said" "moved from $1"
  same "$(cat "$top/errors")" ""
}

# move [NEW]: moves the working folder to that place in $work, and watches it.
move() {
  from=$(pwd -P)
  mv "$from" "$work/${1:-rain-2026}"
  resume "$from" "$work/${1:-rain-2026}"
}

is_new() {
  same "$(wmtf watch "$1" 2> /dev/null)" ""
  contains "$(wmtf why "$1/chart" 2> /dev/null)" "already there when the watch began"
}
