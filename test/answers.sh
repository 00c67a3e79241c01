#!/bin/sh
# The words of some answers that no other script reads.
set -eu
. "$(dirname "$0")/helpers.sh"

# The numbers of runs and versions start again in each.
new_case() {
  forget_all
  new_project "$@"
}

# `why` gives ten doubts, and `trace` gives them all.
new_case many_doubts $(seq -f f%g 12)
run echo $(seq -f f%g 12) > r
same "$(wmtf why r | grep -c "wasn't seen reading")" 10
same "$(wmtf why r | grep -A 1 "wasn't seen reading" | tail -n 1)" \
  "  and 2 more, which wmtf trace lists"
same "$(wmtf trace r | grep -c "wasn't seen reading")" 12
lacks "$(wmtf trace r)" "more, which"

# A run that names a pipe to write to doesn't feed it.
new_case named_pipe
mkfifo p
"$PROGRAM" run tee p < raw.csv > /dev/null &
run cat p > A
wait
same "$(wmtf why A | grep -c "from an unrecorded pipe")" 1
correct
lists

new_case renamed_in_gap
run sort raw.csv > s
wmtf stop
mv s t
contains "$(wmtf why t)" "probably renamed in a gap from s #3, which may hide a change"
same "$(wmtf stale)" "t: can't tell if it's stale, as t #4 changed in a gap"
run sort raw.csv > t
lists

new_case link_becomes_file
ln -s raw.csv latest
run sort latest > s
rm latest
cp b.csv latest
lists s
contains "$(wmtf stale)" "stale, as latest is now another file"

# Watching a folder takes in one that's watched inside it.
new_case inner_folder
wmtf unwatch .
wmtf watch out
run sort raw.csv > out/s
wmtf watch .
same "$(watched)" .
contains "$(wmtf why out/s)" "made by run 1"
same "$(code_of wmtf unwatch out)" 1

new_case few_open_files
same "$(script -qec 'prlimit --nofile=19 "$PROGRAM" run echo hi' /dev/null | tr -d '\r')" \
  "wmtf: this run may not be recorded: the limit on open files is below 20
hi"
contains "$(wmtf status)" " 0 runs on record"
