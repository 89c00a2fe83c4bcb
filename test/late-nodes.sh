#!/bin/sh
# Starts a node that has missed 100,000 groups, and waits for hours. Each run takes seconds, or many
# minutes if the node is offered those groups every turn and doesn't take them.
set -e
. "$(dirname "$0")/helpers.sh"

# run_around BEFORE AFTER runs the groups between those commands.
run_around() { { echo "$1"; write_groups 1 100000; echo "$2"; } | run 60; }

run_around 'crash c1' 'destroy a b; crash writer; start c1; start writer; wait 10000000; read c1'
check_groups_read 100000

swaps=$(printf 'replace %s; wait; finish; wait; ' c2 c1 b1 b2 a1 a2)
run_around 'crash c2' "$swaps crash writer; start c; start writer; wait 10000000; show"
grep -q '^writer: epoch 2, durable point 200000, written to 200000$' out
grep -q '^members: a3 a4 b3 b4 c4 c3$' out

# The only peer that c2 has left is one whose offers it refuses.
run_around 'crash c2' \
  'rebuild a1; wait; destroy a2 b c1; crash writer; wait; start c2; wait 10000000; show'
grep -q '^c2  *up  *1  *0 ' out
