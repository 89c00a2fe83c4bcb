write P1=412 P2=398
wait

# c2 goes quiet, so c3 starts to take its place.
isolate c2
replace c2
wait

# Without site a, the new set has four nodes but the old one has three, so this group waits.
crash a
write P1=415
wait
show

# c2 was only slow, so the swap is abandoned.
heal
start a
abandon
wait

# A flood takes site b for good. Writing goes on, and its nodes are replaced one at a time.
destroy b
replace b1
write P1=431 P2=440
wait
finish
wait
replace b2
wait
finish
wait
show
read
