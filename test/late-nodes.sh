#!/bin/sh
# Starts a node that has missed 100,000 groups, and waits for hours. Each run takes seconds, or many
# minutes if the node is offered those groups every turn and doesn't take them.
set -e

awk 'BEGIN {
  for (group = 1; group <= 100000; group++) print "write P1=" group " P2=" group "\nwait 10"
}' > writes

# The commands that come before and after the groups are separated by semicolons.
run() { { echo "$1"; cat writes; echo "$2"; } | tr ';' '\n' | timeout 60 "$PROGRAM" run > out; }

run 'crash c1' 'destroy a b; crash writer; start c1; start writer; wait 10000000; read c1'
test "$(grep -c '^group ' out)" = 100000

swaps=$(printf 'replace %s; wait; finish; wait; ' c2 c1 b1 b2 a1 a2)
run 'crash c2' "$swaps crash writer; start c; start writer; wait 10000000; show"
grep -q '^writer: epoch 2, durable point 200000, written to 200000$' out
grep -q '^members: a3 a4 b3 b4 c4 c3$' out

# The only peer that c2 has left is one whose offers it refuses.
run 'crash c2' 'rebuild a1; wait; destroy a2 b c1; crash writer; wait; start c2; wait 10000000; show'
grep -q '^c2  *up  *1  *0 ' out
