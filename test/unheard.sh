#!/bin/sh
# However awkward its launch, a command is named with its file, as a run or else in a doubt.
set -eu
. "$(dirname "$0")/helpers.sh"

mkdir -p project/many
cd project
(cd many; seq 20000 | xargs touch)
wmtf watch .

# The recorder that it starts takes longer to look through the folders than it will wait.
slow_start() {
  wmtf stop
  eventually is_stopped
  rm -f "$WMTF_HOME/socket"
  mkfifo ../go
  "$PROGRAM" run sh -c ': > ../began; read _ < ../go; "$@"' sh "$@" &
  held=$!
  timeout 30 sh -c 'until [ -S "$WMTF_HOME/socket" ]; do :; done'
  kill -STOP "$(daemon_pid)"
  eventually test -e ../began
  kill -CONT "$(daemon_pid)"
  catch_up
  echo > ../go
  wait "$held"
  held=
}

removed_folder() (
  mkdir ../gone
  cd ../gone
  rmdir ../gone
  wmtf run "$@"
)

after_a_stop() { wmtf stop; wmtf run "$@"; }
after_a_crash() { crash; wmtf run "$@"; }
closed_streams() { wmtf run "$@" <&- >&- 2>&-; }
no_variables() { env -i WMTF_HOME="$WMTF_HOME" "$PROGRAM" run "$@"; }
long_line() { wmtf run sh -c "$*" sh many/*; }

for launch in removed_folder slow_start after_a_stop after_a_crash closed_streams no_variables \
  long_line; do
  "$launch" touch "$top/project/$launch"
  contains "$(wmtf why "$launch")" "touch $top/project/$launch"
done
