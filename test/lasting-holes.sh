#!/bin/sh
# Writes 100,000 groups behind a hole that every node has. Then the hole is either filled, or cut
# off with all that's behind it. Each run takes about a second, or many minutes if a turn of gossip
# costs as much as the log is long.
set -e
. "$(dirname "$0")/helpers.sh"

{ echo 'lose 1 a b c'; write_groups 1 100000; } > writes

echo 'heal; wait; show' | cat writes - | run 60
grep -q '^writer: epoch 1, durable point 200000, written to 200000$' out

echo 'crash writer; start writer; wait 10000000; show' | cat writes - | run 60
grep -q '^writer: epoch 2, durable point 0, written to 0$' out
