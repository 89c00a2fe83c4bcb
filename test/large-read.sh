#!/bin/sh
# Leaves one node with 200,000 groups, of which a recovery that it missed has cut off the later
# half. Then it loses all the others, and reads the first half back from that node.
set -e
. "$(dirname "$0")/helpers.sh"

{
  write_groups 1 100000
  echo 'crash a b'
  write_groups 100001 200000
  echo 'crash writer; wait; crash c; start a b; start writer; wait'
  echo 'destroy a b c1; crash writer; show; read c2'
} | run 120
grep -q '^c2  *down  *1  *400000 ' out
check_groups_read 100000
