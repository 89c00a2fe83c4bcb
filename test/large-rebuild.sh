#!/bin/sh
# Writes 100,000 groups, loses a site and one more node, and writes 100,000 more with a rebuild
# pending. Then it rebuilds, with a crash of the writer on the way, and reads every group back from
# the three newcomers.
set -e
. "$(dirname "$0")/helpers.sh"

{
  write_groups 1 100000
  echo 'destroy a b1; rebuild c'
  write_groups 100001 200000
  echo 'rebuild a b1; wait 35; crash writer; start writer; wait 60000'
  echo 'destroy b2 c; crash writer; start writer; wait; read'
} | run 120
grep -q 'rebuild is finished: members a3 a4 b3 b2 c1 c2$' out
grep -q 'recovery reads a3 a4 b3 and finds durable point 400000$' out
check_groups_read 200000
