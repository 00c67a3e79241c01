# What the scripts that follow an analyst's everyday commands share.
. "$(dirname "$0")/helpers.sh"

exec < /dev/null

new_project() {
  mkdir -p "$top/$1/out"
  cd "$top/$1"
  for file in raw.csv b.csv; do printf '3\n1\n2\n' > "$file"; done
  echo 'read x < "$1"; echo $x > "$2"' > plot.sh
  wmtf watch .
}

# Returns once the recorder has seen the run end.
run() {
  "$PROGRAM" run "$@"
  catch_up
}

correct() {
  echo 6 >> "${1:-raw.csv}"
  catch_up
}

# lists FILE...: these are listed, and nothing else is.
lists() { same "$(wmtf stale . | sed -n 's/: .*//p' | LC_ALL=C sort | xargs)" "$*"; }
