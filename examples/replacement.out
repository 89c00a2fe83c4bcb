> write P1=412 P2=398
     0 ms  group 1-2 is sent
> wait
     7 ms  group 1-2 is acknowledged: durable point 2
> isolate c2
> replace c2
> wait
   228 ms  replacement of c2 by c3 is begun
> crash a
> write P1=415
   400 ms  group 3 is sent
> wait
> show
writer: epoch 1, durable point 2, written to 3
old set: a1 a2 b1 b2 c1 c2
new set: a1 a2 b1 b2 c1 c3
node  state         epoch  complete  holds  holes
a1    down              1         2  1-2    -
a2    down              1         2  1-2    -
b1    up                1         3  1-3    -
b2    up                1         3  1-3    -
c1    up                1         3  1-3    -
c2    up, isolated      1         2  1-2    -
c3    up                1         3  1-3    -
> heal
> start a
> abandon
> wait
   627 ms  replacement of c2 by c3 is abandoned
   627 ms  group 3 is acknowledged: durable point 3
> destroy b
> replace b1
> write P1=431 P2=440
   800 ms  group 4-5 is sent
> wait
   806 ms  replacement of b1 by b3 is begun
   809 ms  group 4-5 is acknowledged: durable point 5
   863 ms  b3 fills in records 1-3 from c1
> finish
> wait
  1047 ms  replacement of b1 by b3 is finished
> replace b2
> wait
  1226 ms  replacement of b2 by b4 is begun
> finish
> wait
  1446 ms  replacement of b2 by b4 is finished
> show
writer: epoch 1, durable point 5, written to 5
members: a1 a2 b3 b4 c1 c2
node  state             epoch  complete  holds  holes
a1    up                    1         5  1-5    -
a2    up                    1         5  1-5    -
b1    destroyed             -         -  -      -
b2    destroyed             -         -  -      -
b3    up                    1         5  1-5    -
b4    up                    1         5  1-5    -
c1    up                    1         5  1-5    -
c2    up                    1         5  1-5    -
c3    up, not a member      1         3  1-3    -
> read
group 1-2: P1=412 P2=398
group 3: P1=415
group 4-5: P1=431 P2=440
audit: no rule was broken in 3 acknowledged groups and 0 recoveries
