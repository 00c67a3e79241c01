# What the scripts share. Each one starts in an empty folder, with the built program in $PROGRAM.
wmtf() { "$PROGRAM" "$@"; }

fail() {
  echo "FAILED: $*" >&2
  exit 1
}

# same ACTUAL EXPECTED
same() { [ "$1" = "$2" ] || fail "expected '$2', but got '$1'"; }

# Prints the exit code of a command, and drops its output.
code_of() {
  code=0
  "$@" > /dev/null 2>&1 || code=$?
  echo "$code"
}

# contains TEXT PART
contains() {
  case $1 in *"$2"*) ;; *) fail "expected '$2' in:
$1" ;; esac
}

lacks() {
  case $1 in *"$2"*) fail "didn't expect '$2' in:
$1" ;; esac
}

# Waits up to 30 s for a command to succeed.
eventually() {
  for _ in $(seq 1500); do
    "$@" && return
    sleep 0.02
  done
  fail "gave up waiting for: $*"
}

# Each script has a recorder of its own. Its folder has a short name, since a socket's path has to.
top=$(pwd -P)
WMTF_HOME=$(mktemp -d /tmp/wmtf.XXXXXX)
export WMTF_HOME
daemon_pid() {
  inode=$(stat -c %i "$WMTF_HOME/lock" 2> /dev/null) || return 0
  awk -v inode="$inode" '$2 == "FLOCK" && $6 ~ ":" inode "$" { print $5 }' /proc/locks
}

is_stopped() { [ -z "$(daemon_pid)" ]; }

crash() {
  for pid in $(daemon_pid); do kill -KILL "$pid"; done
  eventually is_stopped
}

trap 'crash; rm -rf "$WMTF_HOME"' EXIT
trap 'exit 1' INT TERM HUP
