#!/bin/sh
# Each storm has to pass its audit, and end with everything that was written being durable.
set -e

for seed in $(seq 1 200); do
  "$PROGRAM" storm --seed "$seed" --steps 2000 > out || { echo "seed $seed broke a rule"; exit 1; }
  grep '^writer: ' out | tail -n 1 | grep -q 'durable point \([1-9][0-9]*\), written to \1$' ||
    { echo "seed $seed was still stuck after the repair"; exit 1; }
done
