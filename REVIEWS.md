# Reviews

## 2027-01-08, at 6dd0a1b

One bug, which is slowness. I found no wrong answer and no panic. In the scripts below, `;` is a new line and the seed is the default.

### What I tried
- About 150,000 random scripts, with crashes at any millisecond of a swap, a rebuild or a recovery. A separate checker compared `show`, `read` and every `read NODE` with the transcript, and ran each script again without its `read NODE` lines. In the 70,000 that destroyed the most nodes, it also looked at each run that couldn't write after a repair. All of those had a set with fewer than three nodes left, counting the new set of a swap that wasn't printed as ended.
- 400,000 storms of 30 to 400 steps. All passed their audit and were repaired, and the 1 in 51 that I replayed printed the same.
- Odd text (a byte-order mark, CR LF, tabs, bad UTF-8, `P01=+05`, the largest numbers), wrong words after `read`, and a script through a link or a pipe.
- A group of 200,000 readings, 100,000 writes with no `wait`, 1,000 swaps, rebuilds or restarts, and a `wait` of a day. Each took under 5 s.

### The bug: waiting takes minutes when two sites are lost and a survivor is behind
Input:

    { echo 'crash c1'
      seq 100000 | sed 's/.*/write P1=& P2=&\nwait 10/'
      printf '%s\n' 'destroy a b' 'crash writer' 'start c1' 'start writer' 'wait 10000000' 'read c1'
    } | tmp/main run

- **The right answer:** the same output in seconds. Nothing is stored or printed during the last `wait`, and test/lasting-holes.sh allows 60 s for as many groups and as long a wait. NOTES.md says that a fenced node is offered the same records every turn, but nothing warns of this cost.
- **What it did:** it took 153 s. Without the first line it takes 1.2 s. The time grows with both the log and the wait.

### For the owner to decide
README.md or NOTES.md allows each of these, so they aren't bugs. I ran each, and each could hurt. The worst come first.

1. **Starting the writer after losing two sites can make acknowledged readings unreadable for good.**
   `lose 1 c1; lose 2 c2; write P1=412 P2=398; wait; destroy a b; crash writer; start writer; wait; heal; wait; read c1; read c2`
   Both say "no group to read", though they hold the acknowledged group between them. Without `start writer`, they fill each other's holes and both print it. Should the last two nodes still fill their holes once they're fenced, or be readable together?
2. **A rebuild can give up the last copies on the word of a node that has since died.**
   `lose 1 c; write P1=1; wait; crash c2; rebuild a b1; wait; destroy b2; start c2; wait 5; loss 100; wait; crash writer; heal; start writer; wait 1000; show; read; read a1; read c1`
   It goes ahead on b2's earlier answer. Only b2 is destroyed, and `show` has the acknowledged group on three running nodes. But those are given up, so no command prints it, and no recovery ends. Should answers expire? Should `read NODE` read a given-up node (NOTES.md's open question)?
3. **One loss during a rebuild can stop writing for good.**
   `write P1=1; wait; rebuild a b1; wait 33; crash writer; destroy c1; start writer; wait 1000; show`
   Five of the resulting six are up and have every record, but the recovery never ends, so no order is taken again. `read NODE` still works.
4. **So can a swap's dead newcomer, with three sound members left.**
   `write P1=1; wait; replace c2; wait; destroy a b1 c3; crash writer; start writer; wait 1000; abandon; rebuild a b1`
   Both orders are refused for good. This can happen even after a rebuild has printed the swap as abandoned:
   `write P1=1; wait; replace c2; wait; rebuild a1; wait 25; loss 100; wait; crash writer; destroy a2 b1 c3; heal; start writer; wait; show`
5. **One early hole hides every later group on the last nodes.**
   `lose 1 c; write P1=1; write P1=2; wait; destroy a b; crash writer; read c1`
   Group 2 is acknowledged, and whole on c1 and c2, but nothing prints it.
6. **`read NODE` can print a group that no recovery will ever keep.**
   `write P1=1; wait; crash a b; write P1=2; wait; crash writer; wait; crash c; start a b; start writer; wait 32; crash writer; wait; read c1`
   Four nodes have stored the cut of group 2, but the writer crashed before it printed that as final, so group 2 is printed.
7. **Long storms and heavy loss are slow.** `storm --steps 100000` took over 5 minutes to acknowledge 9,713 groups, where 10,000 steps take 0.5 s. Writing 100,000 groups under `loss 99` took 27 s, and under `loss 90`, 0.7 s.

### What was called proved
- README.md said that `read NODE` gives nothing that's "cut off for good" (see 6), and that losing a site and a node leaves a recovery quorum, with no word of rebuilds (see 3). The claims say less.
- In a scratch copy, every claim was still proved when `abandon` refused every swap, and when the simulator never noted who was given up.
- **One slip gets past both the proofs and `stet test`:** having `Session.hear` count an answer to an earlier roll call as one to the latest. That breaks rule 10. The committed program is right, and gives up nobody in this script, where the slip gives up three nodes. It would make a good test.
  `crash c1; rebuild a b1; wait 22; isolate c2; wait; destroy c2; start c1; rebuild a b1; heal; wait`
