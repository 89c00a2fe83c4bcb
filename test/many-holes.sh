#!/bin/sh
# Leaves nodes with up to 200,000 holes that can't be filled, and waits for hours. Each run takes
# seconds, or minutes if a turn of gossip goes through the holes.
set -e
. "$(dirname "$0")/helpers.sh"

write_groups 1 100000 > writes

# run_and_wait BEFORE AFTER runs the writes between those commands, and then waits.
run_and_wait() { { echo "$1"; cat writes; echo "$2; wait 20000000; show"; } | run 60; }

for parting in 'isolate c1' 'destroy a b c2' 'loss 100'; do
  run_and_wait 'crash c1' "start c1; write P1=0; wait 10; $parting"
  grep -q '^c1 .* 200001  *1-200000$' out
done

# Its one peer has the same holes, except for one whose record keeps being lost.
run_and_wait 'lose 1 c1; write P1=0; wait; crash c' 'start c; write P1=0; wait 10; destroy a b'
grep -q '^c1 .* 200002  *1-200001$' out
grep -q '^c2 .* 1, 200002  *2-200001$' out

# The groups are sent at once, and all six nodes are left with the same scattered holes.
grep -v '^wait' writes > burst
mv burst writes
run_and_wait 'loss 80' 'crash writer; heal'
test "$(grep '^c1 ' out | tr -cd , | wc -c)" -gt 50000
