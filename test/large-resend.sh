#!/bin/sh
# Writes 100,000 groups that reach no node. Once the network heals, the one member that's left has
# to get them all from the writer, and the five silent ones mustn't slow it down.
set -e
. "$(dirname "$0")/helpers.sh"

{
  echo 'destroy a b c2; loss 100'
  write_groups 1 100000
  echo 'heal; wait; show; wait 1000000'
} | run 60
grep -q '^c1  *up  *1  *200000 ' out
