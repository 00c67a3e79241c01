#!/bin/sh
# A launched command keeps its streams, arguments, signals and exit status.
set -eu
. "$(dirname "$0")/helpers.sh"

check_command_is_undisturbed() {
  same "$(echo in | wmtf run sh -c 'cat; echo err >&2' 2> err)" in
  same "$(cat err)" err
  same "$(wmtf run sh -c 'echo extra >&7' 7>&1)" extra
  same "$(wmtf run printf '%s|' --help '' -- "$(printf '\377')")" "$(printf '%s||--|\377|' --help)"
  same "$(code_of wmtf run sh -c 'exit 42')" 42

  # The command is the very process that the shell started, so a signal reaches it and ends it.
  "$PROGRAM" run sh -c 'echo $$ > pid; kill -TERM $$' &
  started=$!
  wait "$started" 2> /dev/null && fail "the signal didn't end it" || same $? 143
  same "$(cat pid)" "$started"
}

# The first run starts the recorder, which mustn't be left as the command's child.
same "$(wmtf run sh -c 'exec grep -ls "^PPid:.$$\$" /proc/[0-9]*/status' || true)" ""
contains "$(wmtf status)" "1 run on record"
check_command_is_undisturbed

# The same goes if recording fails: with no folder for it, or with a journal that can't be written.
(WMTF_HOME=/dev/null/nowhere; check_command_is_undisturbed)
(unset WMTF_HOME XDG_STATE_HOME HOME; check_command_is_undisturbed)
crash
mv "$WMTF_HOME/journal" journal
mkdir "$WMTF_HOME/journal"
check_command_is_undisturbed
contains "$(wmtf stale 2>&1)" "isn't answering"
rmdir "$WMTF_HOME/journal"

# If it's the command that finds the disk full, it fails just as it would have.
same "$(wmtf run cat err 2>&1 > /dev/full || echo $?)" "$(cat err 2>&1 > /dev/full || echo $?)"

# A command outlives the recorder, and doesn't wait long for one that's stuck.
wmtf start
same "$(wmtf run sh -c "kill -KILL $(daemon_pid); sleep 0.1; echo alive")" alive
eventually is_stopped
wmtf start
kill -STOP "$(daemon_pid)"
same "$(wmtf run echo unstuck 2>&1)" unstuck
crash

# It inherits what it would from the shell, whether or not the recorder had to be started for it.
inherited='grep -E "^(SigBlk|SigIgn|NoNewPrivs|Seccomp|Umask)" /proc/self/status; ulimit -n
  ls /proc/self/fd; env | grep -v -e ^_= -e ^WMTF_RUN= | sort'
same "$(wmtf run sh -c "$inherited")" "$(sh -c "$inherited")"
same "$(wmtf run sh -c "$inherited")" "$(sh -c "$inherited")"
wmtf stop
same "$(trap '' INT HUP PIPE; wmtf run sh -c "$inherited")" \
  "$(trap '' INT HUP PIPE; sh -c "$inherited")"

# However few files it may open, nothing is added, whether or not the recorder is running.
for limit in $(seq 6 24); do
  for action in stop start; do
    wmtf "$action"
    same "$(prlimit --nofile="$limit" "$PROGRAM" run --in . /bin/echo hi 2>&1)" hi
  done
done

# The 20 that POSIX promises are enough to be recorded.
runs() { wmtf status | sed -n 's/.*\b\([0-9][0-9]*\) runs on record.*/\1/p'; }
before=$(runs)
prlimit --nofile=20 "$PROGRAM" run true
same "$(runs)" $((before + 1))

# A command that can't be started ends as it would in a shell.
same "$(code_of wmtf run no-such-command)" 127
echo 'echo "plain $1"' > script
same "$(code_of wmtf run ./script)" 126
chmod +x script
same "$(wmtf run ./script text)" "plain text"
