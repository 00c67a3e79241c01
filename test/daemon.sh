#!/bin/sh
# There's one daemon, which starts on demand and stops when it's told to.
set -eu
. "$(dirname "$0")/helpers.sh"

mkdir project
clients=
for _ in 1 2 3 4 5 6; do
  wmtf watch project &
  clients="$clients $!"
done
for client in $clients; do wait "$client"; done
same "$(daemon_pid | wc -l)" 1
same "$(code_of wmtf serve)" 3
same "$(stat -c %a "$WMTF_HOME/journal")" 600

contains "$(wmtf watch missing 2>&1)" "wmtf: "
contains "$(wmtf watch "$WMTF_HOME" 2>&1)" "can't be watched"
contains "$(wmtf unwatch . 2>&1)" "isn't one of the watched folders"
contains "$(WMTF_HOME=relative wmtf start 2>&1)" "has to be an absolute path"

wmtf stop
eventually is_stopped
wmtf stop

# A run that comes right after a stop is recorded, even if the old daemon hasn't quite gone.
for _ in $(seq 20); do
  wmtf stop
  wmtf run true
done
contains "$(wmtf status)" "20 runs on record"
wmtf stop

# The folder is remembered, and can be dropped even after it's gone.
rmdir project
wmtf unwatch project/
same "$(code_of wmtf unwatch project)" 1

kill -TERM "$(daemon_pid)"
eventually is_stopped

# It doesn't outlive its folder.
wmtf start
pid=$(daemon_pid)
rm -r "$WMTF_HOME"
has_exited() { ! grep -qs '^State:.[RSD]' "/proc/$pid/status"; }
eventually has_exited
