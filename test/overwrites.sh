#!/bin/sh
# A file loses its explanation when it's overwritten, though some ways of saving it report no close.
set -eu
. "$(dirname "$0")/helpers.sh"

mkdir project
cd project
wmtf watch .

wmtf run sh -c 'echo 1 > chart; touch -c -m chart'
catch_up
echo 2 > chart
lacks "$(wmtf why chart)" "made by"

# The recorder is paused for each, so that it only sees how the file ends up.
pid=$(daemon_pid)
count=0
for save in 'echo 1 > $0' 'echo 1 > tmp; mv tmp $0' 'echo 1 > tmp; ln tmp $0; rm tmp' \
  'echo 1 > ../tmp; ln ../tmp $0; rm ../tmp' 'echo 1 > $0; touch -c -m $0'; do
  for first in "wmtf run" ""; do
    for second in "wmtf run" ""; do
      count=$((count + 1))
      $first sh -c "kill -STOP $pid; $save; kill -CONT $pid" "file$count"
      [ -n "$first$second" ] || wmtf run true
      before=$(wmtf history "file$count" | grep -c '^file')
      $second sh -c 'echo 2 > $0' "file$count"
      same "$(wmtf history "file$count" | grep -c '^file')" $((before + 1))
      lacks "$(wmtf why "file$count")" "$save"
    done
  done
done

# A file that really is open stays one version, even if no run is holding it.
exec 3> held
echo 1 >&3
wmtf run true 3>&-
catch_up
echo 2 >&3
same "$(wmtf history held | grep -c '^held')" 1
