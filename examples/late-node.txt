write P1=412 P2=398
wait

# Only site c gets the end of the second group. Then it crashes, as do b2 and the writer.
lose 4 a b
write P1=415 P2=401
wait
crash c b2
crash writer

# Three nodes are enough to find the durable point, and to read what was acknowledged.
start writer
wait
read

# A fourth makes the cut final, and position 3 is used again.
start b2
wait
write P1=420
wait
show

# Site c turns up late with the whole of the second group, just as another recovery starts.
crash writer
crash a b2
heal
start c
start writer
wait
start a b2
wait
read
