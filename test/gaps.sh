#!/bin/sh
# A file that changes while the recorder can't see it loses its explanation, and no other file does.
set -eu
. "$(dirname "$0")/helpers.sh"

mkdir project
cd project
echo 1 > station
wmtf watch .

make_results() {
  for name in same changed; do "$PROGRAM" run cat < station > "$name"; done
  "$PROGRAM" run cat < changed > chart
  catch_up
}

# Changes the contents, but not the inode, the size or the time of modification.
tamper() {
  touch -r changed ../times
  echo 2 > changed
  touch -r ../times changed
}

check_gap() {
  contains "$(wmtf why same)" "  made by run"
  report=$(wmtf why changed)
  contains "$report" "unexplained, because of gap"
  contains "$report" "$1"
  lacks "$report" "made by"
  contains "$(wmtf status)" "$1"
  contains "$(wmtf stale)" "chart: stale, as changed was replaced"
  contains "$(wmtf stale)" "changed: can't tell"
  "$PROGRAM" run cat < changed > derived
  contains "$(wmtf why derived)" "has no explanation, because of gap"
}

make_results
crash
tamper
check_gap "the recorder crashed"

make_results
wmtf stop
tamper
check_gap "the recorder was stopped"

make_results
wmtf unwatch .
tamper
wmtf watch .
check_gap "wasn't watched"

# The kernel's queue overflows while the recorder is paused.
make_results
catch_up
kill -STOP "$(daemon_pid)"
for _ in $(seq $(($(cat /proc/sys/fs/inotify/max_queued_events) / 2))); do
  : > flood1
  : > flood2
done
tamper
kill -CONT "$(daemon_pid)"
check_gap "watch events were lost"

# A write through a hard link in another folder causes no event.
make_results
ln changed ../link
echo 22 > ../link
"$PROGRAM" run cat < changed > unaware
contains "$(wmtf why unaware)" "with no watch event"
check_gap "with no watch event"
rm ../link

# A torn journal loses only its end.
make_results
crash
printf 'torn record' >> "$WMTF_HOME/journal"
tamper
check_gap "the recorder crashed"
same "$(cat "$WMTF_HOME"/journal.damaged-*)" "torn record"

# A run that outlasts a crash is tracked again, with a doubt about what it may have read meanwhile.
hold long 'echo 1 > after'
crash
wmtf start
release long
report=$(wmtf why after)
contains "$report" "made by run"
contains "$report" "may have had other inputs, because of gap"
lacks "$(wmtf status)" "haven't been seen to end"

# A run that has its output open through a gap doesn't explain what was added to it meanwhile.
hold spanning 'echo b' > out
wmtf stop
echo "by hand" >> out
wmtf start
release spanning
report=$(wmtf trace out)
contains "$report" "partly unexplained"
lacks "$report" "isn't traced"
contains "$report" "has no explanation, because of gap"
contains "$(wmtf history out | tail -n 1)" "partly unexplained"
contains "$(wmtf stale)" "out: can't tell"

# Its output is only emptied in the gap if it's the run itself that starts the recorder.
wmtf stop
"$PROGRAM" run echo a > out
contains "$(wmtf trace out)" "No doubts are on record."

# A run that the recorder was too slow to hear of may have read something first.
# Another is over by then, and its file mustn't just be put down to a run that happened to be going.
hold bystander true
kill -STOP "$(daemon_pid)"
"$PROGRAM" run touch unheard &
unheard=$!
hold late 'echo 1 > unhurried'
wait "$unheard"
kill -CONT "$(daemon_pid)"
catch_up
release late
contains "$(wmtf why unhurried)" "its start was missed"
release bystander
report=$(wmtf why unheard)
contains "$report" "may have another maker, because of gap"
contains "$report" "went ahead unrecorded (touch unheard)"
contains "$(wmtf status)" "went ahead unrecorded (touch unheard)"
for name in out unhurried; do lacks "$(wmtf why "$name")" "another maker"; done

# A run that ended while the recorder was down isn't a candidate for what's written as it comes up.
count=0
for down in crash "wmtf stop"; do
  for up in start stale "watch ."; do
    count=$((count + 1))
    hold "departed$count" true
    $down
    release "departed$count"
    timeout 60 sh -c "while [ ! -e ../enough$count ]; do echo 1; done" > gauge &
    logger=$!
    eventually test -s gauge
    wmtf $up > /dev/null
    : > "../enough$count"
    wait "$logger"
    lacks "$(wmtf history gauge)" "made by"
    rm gauge
  done
done
