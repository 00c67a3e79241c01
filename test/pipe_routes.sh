#!/bin/bash
# However a pipe reaches a run, its data is traced if its writer was recorded, and doubted if not.
set -eu
. "$(dirname "$0")/helpers.sh"

new_project routes
ln -s fifo link
mkfifo fifo
count=0
for writer in 'sort $input' '"$PROGRAM" run sort $input'; do
  for route in \
    'W | R -' 'W | R /dev/stdin' 'R <(W)' 'R /dev/fd/7 7< <(W)' 'R /proc/self/fd/7 7< <(W)' \
    'R b.csv <(W) b.csv' 'W > fifo & R fifo' 'W > fifo & R "$PWD/link"' 'W > fifo & R < fifo' \
    'W > fifo & run sh -c "sort fifo"' 'W | R - <("$PROGRAM" run sort b.csv)' \
    'R <(W | "$PROGRAM" run cat)' 'R <("$PROGRAM" run cat <(W))'; do
    count=$((count + 1))
    input=input$count
    cp raw.csv $input
    line=${route/R /run cat }
    eval "${line/W/$writer} > result$count"
    wait
    catch_up
    correct $input
    said="$(wmtf stale result$count) $(wmtf why result$count)"
    if [[ $writer == sort* ]]; then
      contains "$route: $said" "from an unrecorded pipe"
    else
      contains "$route: $said" "result$count: probably stale"
      contains "$route: $said" "since then, $input was replaced"
      lacks "$route: $said" "from an unrecorded pipe"
    fi
  done
done
