#!/bin/sh
# Writes 100,000 groups that reach no node. Once the network heals, the one member that's left has
# to get them all from the writer, and the five silent ones mustn't slow it down.
set -e

awk 'BEGIN {
  print "destroy a b c2\nloss 100"
  for (group = 1; group <= 100000; group++) print "write P1=" group " P2=-" group "\nwait 10"
  print "heal\nwait\nshow\nwait 1000000"
}' > script

timeout 60 "$PROGRAM" run script > out
grep -q '^c1  *up  *1  *200000 ' out
