#!/bin/sh
# Writes 100,000 groups, loses a site and the writer, replaces the site's nodes, and reads every
# group back from one old node and the two new ones.
set -e
. "$(dirname "$0")/helpers.sh"

{
  write_groups 1 100000
  echo 'destroy a; crash writer; start writer; wait'
  echo 'replace a1; wait; finish; wait; replace a2; wait; finish; wait'
  echo 'destroy b c1; crash writer; start writer; wait; read'
} | run 120
grep -q 'recovery reads a3 a4 c2 and finds durable point 200000$' out
check_groups_read 100000
