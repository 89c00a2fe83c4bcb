#!/bin/sh
# Leaves one node with 200,000 groups, of which a recovery that it missed has cut off the later
# half. Then it loses all the others, and reads the first half back from that node.
set -e

awk 'BEGIN {
  for (group = 1; group <= 200000; group++) {
    print "write P1=" group " P2=-" group "\nwait 10"
    if (group == 100000) print "crash a b"
  }
  print "crash writer\nwait\ncrash c\nstart a b\nstart writer\nwait"
  print "destroy a b c1\ncrash writer\nshow\nread c2"
}' > script
awk 'BEGIN {
  for (group = 1; group <= 100000; group++) {
    print "group " (2 * group - 1) "-" (2 * group) ": P1=" group " P2=-" group
  }
}' > expected

"$PROGRAM" run script > out
grep -q '^c2  *down  *1  *400000 ' out
grep '^group ' out | cmp - expected
