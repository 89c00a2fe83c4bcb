#!/bin/sh
# Writes 100,000 groups behind a hole that every node has. Then the hole is either filled, or cut
# off with all that's behind it. Each run takes about a second, or many minutes if a turn of gossip
# costs as much as the log is long.
set -e

awk 'BEGIN {
  print "lose 1 a b c"
  for (group = 1; group <= 100000; group++) print "write P1=" group " P2=-" group "\nwait 10"
}' > writes

printf 'heal\nwait\nshow\n' | cat writes - | timeout 60 "$PROGRAM" run > out
grep -q '^writer: epoch 1, durable point 200000, written to 200000$' out

printf 'crash writer\nstart writer\nwait 10000000\nshow\n' | cat writes - |
  timeout 60 "$PROGRAM" run > out
grep -q '^writer: epoch 2, durable point 0, written to 0$' out
