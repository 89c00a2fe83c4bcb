#!/bin/sh
# Writes 100,000 groups, loses a site and one more node, and writes 100,000 more with a rebuild
# pending. Then it rebuilds, with a crash of the writer on the way, and reads every group back from
# the three newcomers.
set -e

awk 'BEGIN {
  for (group = 1; group <= 200000; group++) {
    if (group == 100001) print "destroy a b1\nrebuild c"
    print "write P1=" group " P2=-" group "\nwait 10"
  }
  print "rebuild a b1\nwait 35\ncrash writer\nstart writer\nwait 60000"
  print "destroy b2 c\ncrash writer\nstart writer\nwait\nread"
}' > script
awk 'BEGIN {
  for (group = 1; group <= 200000; group++) {
    print "group " (2 * group - 1) "-" (2 * group) ": P1=" group " P2=-" group
  }
}' > expected

timeout 120 "$PROGRAM" run script > out
grep -q 'rebuild is finished: members a3 a4 b3 b2 c1 c2$' out
grep -q 'recovery reads a3 a4 b3 and finds durable point 400000$' out
grep '^group ' out | cmp - expected
