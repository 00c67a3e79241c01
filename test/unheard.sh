#!/bin/sh
# However awkward its launch, a command is named with its file, as a run or else in a doubt.
set -eu
. "$(dirname "$0")/helpers.sh"

mkdir -p project/many
cd project
(cd many; seq 20000 | xargs touch)
wmtf watch .

# The recorder that it starts takes longer to look through the folders than it will wait.
slow_start() {
  wmtf stop
  eventually is_stopped
  rm -f "$WMTF_HOME/socket"
  "$PROGRAM" run "$@" &
  launched=$!
  timeout 30 sh -c 'until [ -S "$WMTF_HOME/socket" ]; do :; done'
  kill -STOP "$(daemon_pid)"
  wait "$launched"
  kill -CONT "$(daemon_pid)"
}

removed_folder() (
  mkdir ../gone
  cd ../gone
  rmdir ../gone
  wmtf run "$@"
)

for launch in removed_folder slow_start; do
  "$launch" touch "$top/project/$launch"
  contains "$(wmtf why "$launch")" "touch $top/project/$launch"
done
