> write P1=412 P2=398
     0 ms  group 1-2 is sent
> wait
     7 ms  group 1-2 is acknowledged: durable point 2
> destroy a
> isolate b1
> write P1=415
   200 ms  group 3 is sent
> wait
> rebuild c
> wait
> abandon
> rebuild a b1
> wait
   628 ms  a1 is given up for a3
   628 ms  a2 is given up for a4
   628 ms  b1 is given up for b3
   635 ms  group 3 is acknowledged: durable point 3
   647 ms  rebuild is finished: members a3 a4 b3 b2 c1 c2
> heal
> crash writer
> start writer
> wait
   826 ms  recovery reads a4 b2 c1 and finds durable point 3
   833 ms  recovery is final: durable point 3, and anything later is cut off
> show
writer: epoch 2, durable point 3, written to 3
members: a3 a4 b3 b2 c1 c2
node  state         epoch  complete  holds  holes
a1    destroyed         -         -  -      -
a2    destroyed         -         -  -      -
a3    up                2         3  1-3    -
a4    up                2         3  1-3    -
b1    up, given up      1         3  1-3    -
b2    up                2         3  1-3    -
b3    up                2         3  1-3    -
c1    up                2         3  1-3    -
c2    up                2         3  1-3    -
> read
group 1-2: P1=412 P2=398
group 3: P1=415
audit: no rule was broken in 2 acknowledged groups and 1 recovery
