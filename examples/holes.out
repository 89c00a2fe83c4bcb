> lose 2 a b1
> lose 3 c2
> write P1=412
     0 ms  group 1 is sent
> write P1=415 P2=398
     0 ms  group 2-3 is sent
> write P1=419
     0 ms  group 4 is sent
> wait
     5 ms  group 1 is acknowledged: durable point 1
> show
writer: epoch 1, durable point 1, written to 4
members: a1 a2 b1 b2 c1 c2
node  state  epoch  complete  holds   holes
a1    up         1         1  1, 3-4  2
a2    up         1         1  1, 3-4  2
b1    up         1         1  1, 3-4  2
b2    up         1         4  1-4     -
c1    up         1         4  1-4     -
c2    up         1         2  1-2, 4  3
> heal
> wait
   208 ms  group 2-3 is acknowledged: durable point 3
   208 ms  group 4 is acknowledged: durable point 4
> read
group 1: P1=412
group 2-3: P1=415 P2=398
group 4: P1=419
audit: no rule was broken in 3 acknowledged groups and 0 recoveries
