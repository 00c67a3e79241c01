# What the scripts share. Each one starts in an empty folder, with the built program in $PROGRAM.
wmtf() { "$PROGRAM" "$@"; }

# A pipe on standard input would give every run a doubt.
exec < /dev/null

fail() {
  echo "FAILED: $*" >&2
  exit 1
}

# same ACTUAL EXPECTED
same() { [ "$1" = "$2" ] || fail "expected '$2', but got '$1'"; }

# Prints the exit code of a command, and drops its output.
code_of() {
  code=0
  "$@" > /dev/null 2>&1 || code=$?
  echo "$code"
}

# contains TEXT PART
contains() {
  case $1 in *"$2"*) ;; *) fail "expected '$2' in:
$1" ;; esac
}

lacks() {
  case $1 in *"$2"*) fail "didn't expect '$2' in:
$1" ;; esac
}

# Waits up to 30 s for a command to succeed.
eventually() {
  for _ in $(seq 1500); do
    "$@" && return
    sleep 0.02
  done
  fail "gave up waiting for: $*"
}

# Root may look at anything, so a script that sets needs_refusals starts again without that power.
if [ -n "${needs_refusals:-}" ] && ! grep -q '^CapEff:.0*$' /proc/self/status; then
  powerless="setpriv --bounding-set=-all --inh-caps=-all"
  if $powerless grep -q '^CapEff:.0*$' /proc/self/status; then exec $powerless sh "$0"; fi
  echo "it can't drop its capabilities" > "$SKIP_FILE"
  exit 0
fi

# Each script has a recorder of its own. Its folder has a short name, since a socket's path has to.
top=$(pwd -P)
WMTF_HOME=$(mktemp -d /tmp/wmtf.XXXXXX)
export WMTF_HOME
daemon_pid() {
  inode=$(stat -c %i "$WMTF_HOME/lock" 2> /dev/null) || return 0
  for holder in $(awk -v inode="$inode" '$6 ~ ":" inode "$" { print $5 }' /proc/locks); do
    # Another disk may have a lock with the same inode.
    if grep -qszxF "WMTF_HOME=$WMTF_HOME" "/proc/$holder/environ"; then echo "$holder"; fi
  done
}

is_stopped() { [ -z "$(daemon_pid)" ]; }

crash() {
  for pid in $(daemon_pid); do kill -KILL "$pid"; done
  eventually is_stopped
}

trap 'kill ${held:-} 2> /dev/null || true; crash; rm -rf "$WMTF_HOME"' EXIT
trap 'exit 1' INT TERM HUP

# Starts a run in the background that does nothing until `release NAME`, and then runs a shell line.
# The line is kept off the command line, so that only its timing and descriptors are evidence.
hold() {
  mkfifo "$top/$1.go"
  echo "$2" > "$top/$1.sh"
  "$PROGRAM" run sh -c ': > "$0.began"; read _ < "$0.go"; . "$0.sh"' "$top/$1" &
  echo $! > "$top/$1.pid"
  held="${held:-} $!"
  eventually test -e "$top/$1.began"
}

release() {
  echo > "$top/$1.go"
  wait "$(cat "$top/$1.pid")"
  held=$(echo "$held " | sed "s/ $(cat "$top/$1.pid") / /")
}

# Returns once the recorder has taken a sample and caught up with every event.
catch_up() { wmtf status > /dev/null; }

# Starts again with an empty journal.
forget_all() {
  crash
  rm -f "$WMTF_HOME/journal"
}

# new_project NAME [FILE...]: makes a watched folder and goes there. It has the empty folder out,
# and the sources raw.csv, b.csv and each FILE.
new_project() {
  mkdir -p "$top/$1/out"
  cd "$top/$1"
  shift
  for file in raw.csv b.csv "$@"; do printf '3\n1\n2\n' > "$file"; done
  wmtf watch .
}

# Makes plot.sh, for `sh plot.sh INPUT CHART`.
write_plot() { echo 'read x < "$1"; echo $x > "$2"' > plot.sh; }

# Returns once the recorder has seen the run end.
run() {
  "$PROGRAM" run "$@"
  catch_up
}

# correct [FILE]: adds a line to it, or to raw.csv, and returns once the recorder has seen that.
correct() {
  echo 6 >> "${1:-raw.csv}"
  catch_up
}

# What `stale` says of the working folder, without the versions' numbers.
listed() { wmtf stale . | sed 's/ by #[0-9]*//'; }
nothing="No result is known to be stale."

# The same without "probably", for a quick command that's only sometimes seen reading.
listed_however_sure() { listed | sed 's/probably //'; }

# lists_in FOLDER FILE...: these are listed there, in this order, and nothing else is.
lists_in() {
  within=$1
  shift
  same "$(wmtf stale "$within" | sed -n 's/: .*//p' | xargs)" "$*"
}

lists() { lists_in . "$@"; }
watched() { wmtf status | sed -n '/^Watched folders/,/^Gaps/s/^  //p'; }
