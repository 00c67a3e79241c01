#!/bin/sh
# A log that's kept open adds under 20 KB a minute to the journal, and a gap still can't hide an edit.
set -eu
. "$(dirname "$0")/helpers.sh"

seconds=${LOG_SECONDS:-6}
mkdir project
cd project
wmtf watch .

start_logging() {
  "$PROGRAM" run timeout 120 sh -c 'while [ ! -e ../enough ]; do echo 1; sleep 0.05; done' > log &
  logger=$!
  held=$logger
  eventually test -s log
}

stop_logging() {
  : > ../enough
  wait "$logger"
  held=
  rm ../enough
}

check_growth() {
  before=$(stat -c %s "$WMTF_HOME/journal")
  sleep "$seconds"
  growth=$(($(stat -c %s "$WMTF_HOME/journal") - before))
  [ $((growth * 60 / seconds)) -lt 20000 ] || fail "the journal grew by $growth bytes in $seconds s"
}

start_logging
check_growth
contains "$(wmtf why log)" "  made by run 1:"
crash
stop_logging
echo "by hand" >> log
contains "$(wmtf why log)" "unexplained, because of gap"

# A stop isn't a crash, so a file that's open and has only just been written keeps its explanation.
"$PROGRAM" run sh -c 'echo 1; "$PROGRAM" stop > /dev/null' > open
contains "$(wmtf why open)" "  made by run"

# Nor does one lose it in a crash after a rest, even if no run or question wakes the recorder.
exec 3> gauge
echo 1 >&3
sleep 3
crash
contains "$(wmtf why gauge)" "written outside any recorded run"
exec 3>&-

# The same goes for a log that another run follows, and for the copy that it keeps.
start_logging
"$PROGRAM" run timeout 120 tail -s 0.1 --pid="$logger" -f log > copy &
follower=$!
held="$held $follower"
eventually test -s copy
check_growth
stop_logging
wait "$follower"
contains "$(wmtf why copy)" "read log #"
echo "by hand" >> log
contains "$(wmtf stale)" "copy: stale, as log was replaced"
