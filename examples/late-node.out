> write P1=412 P2=398
     0 ms  group 1-2 is sent
> wait
     7 ms  group 1-2 is acknowledged: durable point 2
> lose 4 a b
> write P1=415 P2=401
   200 ms  group 3-4 is sent
> wait
> crash c b2
> crash writer
> start writer
> wait
   427 ms  recovery reads a1 a2 b1 and finds durable point 2
   428 ms  a1 drops stale record 3
   429 ms  b1 drops stale record 3
   431 ms  a2 drops stale record 3
> read
group 1-2: P1=412 P2=398
(recovery isn't final: unacknowledged groups may yet be kept or cut off)
> start b2
> wait
   601 ms  b2 drops stale record 3
   605 ms  recovery is final: durable point 2, and anything later is cut off
> write P1=420
   800 ms  group 3 is sent
> wait
   808 ms  group 3 is acknowledged: durable point 3
> show
writer: epoch 2, durable point 3, written to 3
members: a1 a2 b1 b2 c1 c2
node  state  epoch  complete  holds  holes
a1    up         2         3  1-3    -
a2    up         2         3  1-3    -
b1    up         2         3  1-3    -
b2    up         2         3  1-3    -
c1    down       1         4  1-4    -
c2    down       1         4  1-4    -
> crash writer
> crash a b2
> heal
> start c
> start writer
> wait
  1004 ms  c2 drops stale records 3-4
  1005 ms  c1 drops stale records 3-4
  1026 ms  recovery reads b1 c1 c2 and finds durable point 3
> start a b2
> wait
  1204 ms  recovery is final: durable point 3, and anything later is cut off
> read
group 1-2: P1=412 P2=398
group 3: P1=420
audit: no rule was broken in 2 acknowledged groups and 2 recoveries
