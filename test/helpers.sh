# What the scripts share. Each one starts in an empty folder, with the built program in $PROGRAM.
wmtf() { "$PROGRAM" "$@"; }

fail() {
  echo "FAILED: $*" >&2
  exit 1
}

# same ACTUAL EXPECTED
same() { [ "$1" = "$2" ] || fail "expected '$2', but got '$1'"; }

# Prints the exit code of a command, and drops its output.
code_of() {
  code=0
  "$@" > /dev/null 2>&1 || code=$?
  echo "$code"
}
