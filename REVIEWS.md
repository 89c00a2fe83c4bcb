# Reviews

The five bugs below have since been fixed, and fenced nodes now fill their holes. The owner has kept two limits: `read NODE` refuses a given-up node, and a writer needn't mend what it has acknowledged.

## 2027-01-08, at 6dd0a1b

One bug, which is slowness. I found no wrong answer and no panic. In the scripts below, `;` is a new line and the seed is the default.

### What I tried
- About 150,000 random scripts, with crashes at any millisecond of a swap, a rebuild or a recovery. A separate checker compared `show`, `read` and every `read NODE` with the transcript, and ran each script again without its `read NODE` lines. In the 70,000 that destroyed the most nodes, it also looked at each run that couldn't write after a repair. All of those had a set with fewer than three nodes left, counting the new set of a swap that wasn't printed as ended.
- 400,000 storms of 30 to 400 steps. All passed their audit and were repaired, and the 1 in 51 that I replayed printed the same.
- Odd text (a byte-order mark, CR LF, tabs, bad UTF-8, `P01=+05`, the largest numbers), wrong words after `read`, and a script through a link or a pipe.
- A group of 200,000 readings, 100,000 writes with no `wait`, 1,000 swaps, rebuilds or restarts, and a `wait` of a day. Each took under 5 s.

### The bug: waiting takes minutes when two sites are lost and a survivor is behind
Input:

    { echo 'crash c1'
      seq 100000 | sed 's/.*/write P1=& P2=&\nwait 10/'
      printf '%s\n' 'destroy a b' 'crash writer' 'start c1' 'start writer' 'wait 10000000' 'read c1'
    } | tmp/main run

- **The right answer:** the same output in seconds. Nothing is stored or printed during the last `wait`, and test/lasting-holes.sh allows 60 s for as many groups and as long a wait. NOTES.md says that a fenced node is offered the same records every turn, but nothing warns of this cost.
- **What it did:** it took 153 s. Without the first line it takes 1.2 s. The time grows with both the log and the wait.

### For the owner to decide
README.md or NOTES.md allows each of these, so they aren't bugs. I ran each, and each could hurt. The worst come first.

1. **Starting the writer after losing two sites can make acknowledged readings unreadable for good.**
   `lose 1 c1; lose 2 c2; write P1=412 P2=398; wait; destroy a b; crash writer; start writer; wait; heal; wait; read c1; read c2`
   Both say "no group to read", though they hold the acknowledged group between them. Without `start writer`, they fill each other's holes and both print it. Should the last two nodes still fill their holes once they're fenced, or be readable together?
2. **A rebuild can give up the last copies on the word of a node that has since died.**
   `lose 1 c; write P1=1; wait; crash c2; rebuild a b1; wait; destroy b2; start c2; wait 5; loss 100; wait; crash writer; heal; start writer; wait 1000; show; read; read a1; read c1`
   It goes ahead on b2's earlier answer. Only b2 is destroyed, and `show` has the acknowledged group on three running nodes. But those are given up, so no command prints it, and no recovery ends. Should answers expire? Should `read NODE` read a given-up node (NOTES.md's open question)?
3. **One loss during a rebuild can stop writing for good.**
   `write P1=1; wait; rebuild a b1; wait 33; crash writer; destroy c1; start writer; wait 1000; show`
   Five of the resulting six are up and have every record, but the recovery never ends, so no order is taken again. `read NODE` still works.
4. **So can a swap's dead newcomer, with three sound members left.**
   `write P1=1; wait; replace c2; wait; destroy a b1 c3; crash writer; start writer; wait 1000; abandon; rebuild a b1`
   Both orders are refused for good. This can happen even after a rebuild has printed the swap as abandoned:
   `write P1=1; wait; replace c2; wait; rebuild a1; wait 25; loss 100; wait; crash writer; destroy a2 b1 c3; heal; start writer; wait; show`
5. **One early hole hides every later group on the last nodes.**
   `lose 1 c; write P1=1; write P1=2; wait; destroy a b; crash writer; read c1`
   Group 2 is acknowledged, and whole on c1 and c2, but nothing prints it.
6. **`read NODE` can print a group that no recovery will ever keep.**
   `write P1=1; wait; crash a b; write P1=2; wait; crash writer; wait; crash c; start a b; start writer; wait 32; crash writer; wait; read c1`
   Four nodes have stored the cut of group 2, but the writer crashed before it printed that as final, so group 2 is printed.
7. **Long storms and heavy loss are slow.** `storm --steps 100000` took over 5 minutes to acknowledge 9,713 groups, where 10,000 steps take 0.5 s. Writing 100,000 groups under `loss 99` took 27 s, and under `loss 90`, 0.7 s.

### What was called proved
- README.md said that `read NODE` gives nothing that's "cut off for good" (see 6), and that losing a site and a node leaves a recovery quorum, with no word of rebuilds (see 3). The claims say less.
- In a scratch copy, every claim was still proved when `abandon` refused every swap, and when the simulator never noted who was given up.
- **One slip gets past both the proofs and `stet test`:** having `Session.hear` count an answer to an earlier roll call as one to the latest. That breaks rule 10. The committed program is right, and gives up nobody in this script, where the slip gives up three nodes. It would make a good test.
  `crash c1; rebuild a b1; wait 22; isolate c2; wait; destroy c2; start c1; rebuild a b1; heal; wait`

## 2027-01-08, a second review, at 2a430cc

Four more bugs: one loses readings that the writer could have saved, two are slowness, and one is a missing line. I found no panic, and no acknowledged group was lost while three of each set were left. The program hasn't changed, so the review above still stands.

The inputs below are piped to `tmp/main run`, and use these:

    s() { echo "$1" | tr ';' '\n'; }
    w() { seq $1 | sed "s/.*/write P1=& P2=&\nwait ${2:-10}/"; }   # w GROUPS [MS APART]

### What I tried
- About 29,000 random scripts with groups of up to 300 readings. Each was repaired with only three of each set running, beside the given-up nodes, and then recovered from three members and read. Every group came back as written. Those that needed more nodes had fewer than three running in a swap's new set or a rebuild's former set, as README.md allows.
- 56,000 storms of up to 30 steps, or 400 to 3,000, with seeds from the whole range. All passed their audit and were repaired.
- The last two tickets' promises that old output stays the same, against builds from before each, on 5,000 storms apiece. Nothing differed.
- Wrong options, a folder as the script, UTF-16, a full disk, and the program piped into itself. Each is refused or reported. A script that's cut off inside a number runs with the shorter number. A lone CR doesn't end a line, so it doesn't end a comment either.
- Long outages, nodes with many holes, former members that come back, and a month of simulated time.

### Bug 1: without a write quorum, some lost records are never sent again
Input:

    { s 'destroy a b1; lose 257 b c'; w 500
      s 'heal; wait 100000; show; crash writer; start writer; wait; rebuild a b1; wait'; }

- **The right answer:** `show` has 1-1000 on b2, c1 and c2, and the recovery keeps all 500 groups. NOTES.md says "Every 20 ms, the writer sends again what's outstanding", with no limit, and the writer has 100 s on a healed network. With `lose 256`, that's what happens.
- **What it did:** all three still have the hole at 257. The recovery is final at 256, and 372 groups are cut off for good. Those weren't acknowledged.
- **It can cost acknowledged groups too,** once a fourth node is lost. Here all 500 are acknowledged, and the new writer has them all for 100 s, but `read c1` prints 128. With `lose 256` it prints 500.

      { s 'lose 257 c'; w 500
        s 'destroy a b1; crash writer; start writer; wait; destroy b2; heal; wait 100000; crash writer; read c1'; }

- **One waiting record is enough,** during a swap. Here record 1001 reaches no node. Without `replace a1`, it reaches all three that are up.

      { w 500; s 'crash a b1; replace a1; loss 100; write P1=0; heal; wait 100000; show'; }

### Bug 2: waiting takes minutes when a node with many holes can't reach its peers
Input:

    { s 'crash c1'; w 100000; s 'start c1; write P1=0; wait 10; isolate c1; wait 10000000; show'; }

- **The right answer:** the same output in seconds. Nothing is stored or printed in the last `wait`, and test/lasting-holes.sh allows 60 s for as many groups and as long a wait.
- **What it did:** it took 87 s, and 94 s with `destroy a b c2` in place of `isolate c1`. Without `write P1=0` it takes 1.9 s. Unlike the first review's bug, it needs no restart of the writer, so no node is fenced.
- **Other runs with many holes are slow too.** `s 'destroy a b; loss 30'; w 100000 1000` took 160 s, against 34 s without the loss. `s 'loss 100'; w 400000; s heal; w 10000` took 42 s, against 4 s for an outage a quarter as long.

### Bug 3: starting a long-replaced node makes a healthy cluster crawl
Input:

    { s 'crash c2'; w 100000
      for n in c2 c1 b1 b2 a1 a2; do s "replace $n; wait; finish; wait"; done
      s 'crash writer; start c; start writer; wait 10000000; show'; }

- **The right answer:** it ends in seconds. The recovery is final after 32 ms, all six members are up with every record, and nothing happens after that.
- **What it did:** I stopped it after 7 minutes. With a hundredth of that wait it takes 24 s, so the whole would take over half an hour. Without `crash c2`, the whole takes 2.4 s. It resembles the first review's bug, but nothing is destroyed and no recovery is stuck, so try a fix on both.

### Bug 4: an `abandon` that a recovery keeps may never be printed
Input:

    s 'crash a b1; replace c2; wait; abandon; wait; crash writer; start writer; wait; start a b1; wait'

- **The right answer:** "replacement of c2 by c3 is abandoned" after "recovery is final". NOTES.md says of an unconfirmed step, "If it's kept, it's printed when that recovery is final", and every node that this recovery reads has had 200 ms to store the step. Without `abandon`, the same recovery prints the swap as begun.
- **What it did:** it takes both orders, and prints nothing about either. The members are right.

### For the owner to decide
README.md or NOTES.md allows each of these, and the review above doesn't list them. The worst come first.

1. **A `finish` can still give up a sound node for a dead one.**
   `write P1=1; wait; replace c2; wait; crash a b1; finish; wait; destroy c3; wait 100000; start b1; wait; abandon; write P1=2; wait; show`
   It goes ahead on the answer of a newcomer that was destroyed 100 s before. Four old members are up, but `abandon` is refused, and group 2 isn't acknowledged. It takes another node or a `rebuild` to get out. As in 2 above, should answers expire?
2. **A running writer doesn't mend the last nodes' holes in acknowledged groups.**
   `lose 1 c; write P1=1; write P1=2; wait; destroy a b; heal; wait 100000; read; crash writer; read c1`
   `read` prints both groups, but the only copy of the first is in the writer's memory, and it's gone at the crash. Should the writer fill a hole that no peer can?
3. **`read` can print a group that's then cut off.** It does warn that the recovery isn't final.
   `write P1=1; wait; crash a b1; write P1=2; wait; crash writer; start writer; wait; read; crash writer; wait; crash b2 c; start a b1; start writer; wait; start b2 c; wait; read`
4. **Former members make every recovery dearer, since their logs are read too.** After `w 100000`, 300 rounds of `replace c2; wait; abandon; wait; crash writer; start writer; wait` took 226 s and 7.8 GB.
5. **Idle time isn't free,** which neither file mentions. A month of hourly readings with no failure, `w 720 3600000`, took 145 s. Is the simulator meant for such spans?
