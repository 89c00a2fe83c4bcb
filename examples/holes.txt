# Record 2 reaches only three nodes, so its group has to wait, and so does the next one.
lose 2 a b1
lose 3 c2
write P1=412
write P1=415 P2=398
write P1=419
wait
show

# Once the holes are filled, both are acknowledged, in order.
heal
wait
read
