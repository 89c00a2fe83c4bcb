#!/bin/sh
# Leaves nodes with up to 200,000 holes that can't be filled, and waits for hours. Each run takes
# seconds, or minutes if a turn of gossip goes through the holes.
set -e

awk 'BEGIN {
  for (group = 1; group <= 100000; group++) print "write P1=" group " P2=" group "\nwait 10"
}' > writes

# The commands that come before and after the groups are separated by semicolons.
run() {
  { echo "$1"; cat writes; echo "$2; wait 20000000; show"; } | tr ';' '\n' |
    timeout 60 "$PROGRAM" run > out
}

for parting in 'isolate c1' 'destroy a b c2' 'loss 100'; do
  run 'crash c1' "start c1; write P1=0; wait 10; $parting"
  grep -q '^c1 .* 200001  *1-200000$' out
done

# Its one peer has the same holes, except for one whose record keeps being lost.
run 'lose 1 c1; write P1=0; wait; crash c' 'start c; write P1=0; wait 10; destroy a b'
grep -q '^c1 .* 200002  *1-200001$' out
grep -q '^c2 .* 1, 200002  *2-200001$' out

# The groups are sent at once, and all six nodes are left with the same scattered holes.
grep -v '^wait' writes > burst
mv burst writes
run 'loss 80' 'crash writer; heal'
test "$(grep '^c1 ' out | tr -cd , | wc -c)" -gt 50000
