#!/bin/sh
# If the journal is damaged under a running recorder, no answer comes from just the sound part.
set -eu
. "$(dirname "$0")/helpers.sh"

mkdir project
cd project
wmtf watch .
journal=$WMTF_HOME/journal

overwritten() { printf XXXX | dd of="$journal" bs=1 seek="$sound" conv=notrunc status=none; }
cut_short() { truncate -s "$sound" "$journal"; }
restored() { head -c "$sound" "$journal" > ../backup; mv ../backup "$journal"; }

for damage in overwritten cut_short restored; do
  "$PROGRAM" run echo 1 > out
  catch_up
  sound=$(stat -c %s "$journal")
  wmtf run true
  catch_up
  echo "by hand" > out
  catch_up
  "$damage"
  wmtf run true
  case $damage in
    cut_short) contains "$(wmtf why out)" "unexplained, because of gap" ;;
    *) contains "$(wmtf why out 2>&1)" "the journal is damaged" ;;
  esac

  # What was lost is then a gap.
  wmtf stop
  contains "$(wmtf why out)" "unexplained, because of gap"
done
