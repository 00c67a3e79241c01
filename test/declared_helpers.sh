# What the scripts about declarations share. Its own scripts pause the recorder while they work, so
# that no sample can catch them with a file.
. "$(dirname "$0")/helpers.sh"

nothing="No result is known to be stale."
listed() { wmtf stale . | sed 's/ by #[0-9]*//'; }
correct() { echo 6 >> st/a.csv; }

# script NAME LINE
script() {
  printf '#!/bin/sh\nkill -STOP $RECORDER\n%s\nkill -CONT $RECORDER\n' "$2" > "$1"
  chmod +x "$1"
}

# Returns once the recorder has seen the run end.
run() {
  wmtf start
  RECORDER=$(daemon_pid) "$PROGRAM" run "$@" < /dev/null
  catch_up
}

new_project() {
  mkdir -p "$top/$1/st" "$top/$1/out"
  cd "$top/$1"
  for file in raw.csv st/a.csv st/b.csv st/notes.txt; do echo 1 > "$file"; done
  script agg 'cat st/*.csv > out/total'
  script plot 'cat out/total > out/chart'
  script plot2 'cat out/total > out/chart'
  script fix 'rows=$(cat out/total); echo "$rows, fixed" > out/total'
  script both 'cat raw.csv; echo 2 >> raw.csv'
  wmtf watch .
}

# both REASON: out/total and out/chart are listed for that reason, and nothing else is.
both() {
  same "$(listed)" "out/chart: $1
out/total: $1"
}

agg() { run --in 'st/*.csv' --out "${1:-out/total}" ./agg; }
plot() { run --in out/total --out out/chart "${1:-./plot}"; }
