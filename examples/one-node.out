> write P1=412 P2=398
     0 ms  group 1-2 is sent
> wait
     7 ms  group 1-2 is acknowledged: durable point 2
> lose 4 a b
> write P1=415 P2=401
   200 ms  group 3-4 is sent
> wait
> crash c
> crash writer
> read a1
group 1-2: P1=412 P2=398
(from a1 alone: groups may be missing, or not yet acknowledged)
> read c1
group 1-2: P1=412 P2=398
group 3-4: P1=415 P2=401
(from c1 alone: groups may be missing, or not yet acknowledged)
> start writer
> wait
   427 ms  recovery reads a1 b1 b2 and finds durable point 2
   428 ms  b2 drops stale record 3
   430 ms  a2 drops stale record 3
   430 ms  b1 drops stale record 3
   432 ms  a1 drops stale record 3
   436 ms  recovery is final: durable point 2, and anything later is cut off
> destroy a b
> crash writer
> show
writer: down
node  state      epoch  complete  holds  holes
a1    destroyed      -         -  -      -
a2    destroyed      -         -  -      -
b1    destroyed      -         -  -      -
b2    destroyed      -         -  -      -
c1    down           1         4  1-4    -
c2    down           1         4  1-4    -
> read
refused: no running writer has found the durable point
> read a1
refused: a1 has been destroyed
> read c1
group 1-2: P1=412 P2=398
(from c1 alone: groups may be missing, or not yet acknowledged)
audit: no rule was broken in 1 acknowledged group and 1 recovery
