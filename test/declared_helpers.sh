# What the scripts about declarations share. Its own scripts pause the recorder while they work, so
# that no sample can catch them with a file.
. "$(dirname "$0")/helpers.sh"

# script NAME LINE
script() {
  printf '#!/bin/sh\nkill -STOP $RECORDER\n%s\nkill -CONT $RECORDER\n' "$2" > "$1"
  chmod +x "$1"
}

# As `run`, with the recorder up to date first, and its pid in $RECORDER for those scripts.
run_unseen() {
  wmtf start
  (export RECORDER="$(daemon_pid)" && run "$@")
}

# A project with station records in st, and the scripts that make a total and a chart of them.
new_stations() {
  mkdir -p "$top/$1/st" "$top/$1/out"
  cd "$top/$1"
  for file in raw.csv st/a.csv st/b.csv st/notes.txt; do echo 1 > "$file"; done
  script agg 'cat st/*.csv > out/total'
  script plot 'cat out/total > out/chart'
  script plot2 'cat out/total > out/chart'
  script fix 'rows=$(cat out/total); echo "$rows, fixed" > out/total'
  script both 'cat raw.csv; echo 2 >> raw.csv'
  wmtf watch .
}

# both REASON: out/total and out/chart are listed for that reason, and nothing else is.
both() {
  same "$(listed)" "out/chart: $1
out/total: $1"
}

agg() { run_unseen --in 'st/*.csv' --out "${1:-out/total}" ./agg; }
plot() { run_unseen --in out/total --out out/chart "${1:-./plot}"; }
