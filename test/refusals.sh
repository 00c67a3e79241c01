#!/bin/sh
# What the system refuses the recorder is on record, and doesn't disturb a command.
set -eu
needs_refusals=yes
. "$(dirname "$0")/helpers.sh"

mkdir -p project/results
cd project
wmtf watch .

# A folder is closed while it's watched, or while the recorder is stopped.
for mode in 000 444; do
  for action in start stop; do
    echo 1 > station
    for name in same changed; do "$PROGRAM" run cat < station > "results/$name"; done
    wmtf "$action"
    chmod "$mode" results
    answer=$(wmtf stale 2>&1)
    status=$(wmtf status)
    code=$(code_of wmtf run sh -c 'exit 42' sh results/same)
    chmod 755 results
    contains "$answer" "results can't be watched, so its files are left out"
    contains "$(echo "$status" | tail -n 1)" "results couldn't be watched"
    same "$code" 42

    echo 2 > results/changed
    contains "$(wmtf why results/changed)" "unexplained, because of gap"
    echo 2 > station
    contains "$(wmtf stale)" "results/same: stale, as station was replaced"
  done
done

# The kernel hides the files of a program that can be run but not read.
cp /bin/sh ../hidden-sh
chmod 111 ../hidden-sh
echo 'exec 3< station; "$PROGRAM" status > /dev/null; cat <&3; exit 42' > ../copy.sh
"$PROGRAM" run ../hidden-sh ../copy.sh > secret && fail "it lost its status" || same $? 42
same "$(cat secret)" 2
"$PROGRAM" run cat < secret > derived
contains "$(wmtf why derived)" "one of its processes was hidden"

# A process that's exiting looks much the same for a moment, and mustn't raise that doubt.
"$PROGRAM" run sh -c 'for _ in $(seq 1500); do /bin/echo 1; done' > busy
contains "$(wmtf why busy)" "No doubts are on record."

# A limit on the size of files stands in for a full disk. It tears the journal's next record, and
# then stops each recorder that a command starts.
"$PROGRAM" run cat < station > before
wmtf stop
wmtf start
room=$(($(stat -c %s "$WMTF_HOME/journal") + 5))
prlimit --fsize="$room" --pid "$(daemon_pid)"
for _ in 1 2; do
  same "$(prlimit --fsize="$room" "$PROGRAM" run sh -c 'echo out; echo err >&2; echo 3 > busy; exit 42' \
    2>&1 || echo $?)" "$(printf 'out\nerr\n42')"
  eventually is_stopped
done
contains "$(wmtf why before)" "  made by run"
report=$(wmtf why busy)
contains "$report" "the recorder crashed"
lacks "$report" "made by"
