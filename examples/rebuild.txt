write P1=412 P2=398
wait

# A flood takes site a, and b1 goes quiet. Three nodes can't acknowledge this group.
destroy a
isolate b1
write P1=415
wait

# This is a slip. Only b2 would answer for those that stay, so it's pending until it's canceled.
rebuild c
wait
abandon

rebuild a b1
wait

# b1 was only cut off, but it never counts again.
heal
crash writer
start writer
wait
show
read
