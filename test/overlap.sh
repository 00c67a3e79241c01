#!/bin/sh
# Runs that overlap, and runs whose processes outlive the command.
set -eu
. "$(dirname "$0")/helpers.sh"

mkdir project
cd project
wmtf watch .

# The recorder is paused for the write, so that no sample can catch it.
hold idle true
hold quick 'kill -STOP $(cat ../daemon); echo 1 > either; kill -CONT $(cat ../daemon)'
daemon_pid > ../daemon
release quick
report=$(wmtf why either)
contains "$report" "candidate run 1:"
contains "$report" "candidate run 2:"

# A run that's seen with a file is its maker, and it passes on the doubt about its input.
hold slow 'exec 3> seen 4< either; "$PROGRAM" status > /dev/null; echo 1 >&3'
release slow
report=$(wmtf why seen)
contains "$report" "  made by run 3:"
contains "$report" "also going, but not seen with it: run 1:"
contains "$report" "either #1 could have been made by any of runs 1, 2"
release idle

# Runs that follow one another don't overlap, however quickly they go.
for n in 1 2 3 4 5 6 7 8; do wmtf run sh -c "echo 1 > file$n"; done
for n in 1 2 3 4 5 6 7 8; do
  contains "$(wmtf why "file$n")" "made by run $((n + 3)):"
  lacks "$(wmtf why "file$n")" "also going"
done

# A process that's orphaned at once still belongs to its run.
mkfifo ../orphan
wmtf run sh -c '(timeout 60 sh -c "read _ < ../orphan; echo 1 > late" &)'
contains "$(wmtf status)" "run 12:"
echo > ../orphan
has_ended() { ! wmtf status | grep -q "run 12:"; }
eventually has_ended
contains "$(wmtf why late)" "made by run 12:"

# A quick append to a log that another run keeps writing isn't put down to that run alone.
"$PROGRAM" run timeout 60 sh -c 'while [ ! -e ../enough ]; do echo 1; done' >> log &
busy=$!
eventually test -s log
wmtf run sh -c 'f=lo; echo 2 >> ${f}g'
: > ../enough
wait "$busy"
wmtf trace log | grep -Eq '(made by|candidate) run 14:' || fail "the log doesn't name run 14"

# Of many runs at once, each file names the one that really made it.
pids=
for n in $(seq 20); do
  "$PROGRAM" run sh -c "echo 1 > crowd$n" &
  pids="$pids $!"
done
for pid in $pids; do wait "$pid"; done
for n in $(seq 20); do
  wmtf why "crowd$n" | grep -Eq "(made by|candidate) run [0-9]+: sh -c 'echo 1 > crowd$n'" \
    || fail "crowd$n doesn't name its maker"
done

# A run isn't the maker of what was in its output before it began.
{ echo 1; wmtf run true; } > handed
contains "$(wmtf why handed)" "written outside any recorded run"

# Whenever something else writes to a run's output, there's a doubt, and the input is still traced.
echo 1 > source
hold sharing 'cat < source' > during 3< source
echo 2 >> during
release sharing
{ echo 2; wmtf run cat < source; } > before
{ echo 2; wmtf run cat < source; } >> before-append
{ wmtf run cat < source; catch_up; echo 2; } > after
for name in during before before-append after; do
  lacks "$(wmtf why "$name")" "No doubts"
  contains "$(wmtf why "$name")" "read source #"
done
