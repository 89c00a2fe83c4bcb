write P1=412 P2=398
wait

# Only site c gets the end of the second group, so it's never acknowledged. It can still be read.
lose 4 a b
write P1=415 P2=401
wait
crash c
crash writer
read a1
read c1

# A recovery cuts that group off, and site c never hears of it.
start writer
wait

# Two sites are lost. c1 still gives the first group, and the second doesn't come back.
destroy a b
crash writer
show
read
read a1
read c1
