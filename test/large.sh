#!/bin/sh
# Writes 100,000 groups, loses a site and the writer, rebuilds the site, and reads every group back
# from one old node and the two new ones.
set -e

awk 'BEGIN {
  for (group = 1; group <= 100000; group++) print "write P1=" group " P2=-" group "\nwait 10"
  print "destroy a\ncrash writer\nstart writer\nwait"
  print "replace a1\nwait\nfinish\nwait\nreplace a2\nwait\nfinish\nwait"
  print "destroy b c1\ncrash writer\nstart writer\nwait\nread"
}' > script
awk 'BEGIN {
  for (group = 1; group <= 100000; group++) {
    print "group " (2 * group - 1) "-" (2 * group) ": P1=" group " P2=-" group
  }
}' > expected

"$PROGRAM" run script > out
grep -q 'recovery reads a3 a4 c2 and finds durable point 200000$' out
grep '^group ' out | cmp - expected
