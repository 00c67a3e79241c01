#!/bin/sh
# A large folder, a run with many inputs and outputs, and a long chain of steps.
set -eu
. "$(dirname "$0")/helpers.sh"

mkdir project
cd project
mkdir stations charts
for n in $(seq 20000); do echo 1 > "stations/$n"; done
wmtf watch .

# It pauses now and then, so that a slow machine's recorder doesn't lose events.
wmtf run sh -c 'for n in $(seq 10000); do
  echo 1 > charts/$n
  case $n in *000) "$PROGRAM" status > /dev/null ;; esac
done' sh $(seq -f stations/%g 2000)
same "$(wmtf trace charts/77 | grep -c '^stations/')" 2000

echo 1 > step0
for n in $(seq 300); do "$PROGRAM" run cat < "step$((n - 1))" > "step$n"; done
same "$(wmtf trace step300 | grep -c '^  made by run')" 300

wmtf stop
echo 2 > stations/2000
echo 2 > step0
same "$(wmtf stale charts | grep -c ': probably stale')" 10000
same "$(wmtf stale | grep -c '^step.*: stale')" 300

# They stay listed if they're renamed in a gap, with their folder or each by itself.
wmtf stop
mv charts plots
same "$(wmtf stale plots | grep -c ': probably stale')" 10000
wmtf stop
mkdir charts
mv plots/* charts
same "$(wmtf stale charts | grep -c ": can't tell")" 10000

# Declaring 20,000 files delays a launch by under a second. A busy machine gets more tries.
is_launch_quick() {
  began=$(date +%s%N)
  "$PROGRAM" run --in stations date +%s%N > launched
  [ $(($(cat launched) - began)) -lt 1000000000 ]
}
is_launch_quick || is_launch_quick || is_launch_quick || fail "the launch took over a second"
same "$(wmtf trace launched | grep -c '^stations/')" 20000
echo 2 > stations/19999
same "$(wmtf why launched | grep -c ' read stations')" 2
contains "$(wmtf stale launched)" "launched: stale, as stations/19999 was replaced"

# It all moves with its folder.
before=$(wmtf stale)
mv ../project ../renamed
cd "$top/renamed"
same "$(wmtf watch .)" "moved from $top/project"
[ "$(wmtf stale)" = "$before" ] || fail "the move changed what's listed"
