# Six Copies, Three Sites

Engineers who monitor the piles of a river bridge need their readings to survive the loss of a whole site. This program has the rules for a store that does that, and a command that tries them on a simulated network. You give it a script of writes and failures, and it prints what becomes of the readings. It saves nothing between runs.

## How the readings are kept

One *writer* sends the readings to six storage *nodes*, which are its *members*. They are a1 and a2 at site a, and likewise at sites b and c.

Each reading is a *record*, with a numbered position in a log. The readings that you write together are a *group*. A node that misses a record has a *hole* in its log, which it fills from the writer or from another node.

A group is *acknowledged* once it and every earlier record are each on four members. The end of the last such group is the *durable point*.

A writer that crashes forgets everything. When it starts again, its *recovery* reads the logs of at least three members, and keeps the whole groups before the first record that they all lack. Anything later is *cut off*, or thrown away. You can read as soon as those three have answered, and write once four members have stored the outcome, which makes the recovery *final*.

## Running a script

This script loses a whole site, half of a group and then the writer. Run it from the top of the project:

```sh
stet build
tmp/main run <<'END'
write P1=412 P2=398  # one group, with the readings from piles 1 and 2
wait
destroy a            # a flood takes site a
lose 4 b c           # record 4 won't reach the other sites
write P1=415 P2=401
wait
crash writer
start writer
wait
read
END
```

The first group survives. The second is never acknowledged, and the recovery cuts off the half of it that arrived:

```text
> write P1=412 P2=398
     0 ms  group 1-2 is sent
> wait
     7 ms  group 1-2 is acknowledged: durable point 2
> destroy a
> lose 4 b c
> write P1=415 P2=401
   200 ms  group 3-4 is sent
> wait
> crash writer
> start writer
> wait
   427 ms  recovery reads b2 c1 c2 and finds durable point 2
   428 ms  c2 drops stale record 3
   429 ms  c1 drops stale record 3
   431 ms  b1 drops stale record 3
   431 ms  b2 drops stale record 3
   436 ms  recovery is final: durable point 2, and anything later is cut off
> read
group 1-2: P1=412 P2=398
audit: no rule was broken in 1 acknowledged group and 1 recovery
```

The last line comes from an *audit*, which checks each acknowledgment against the nodes' disks, and each recovery against what was written. The program exits with 1 if the audit sees a rule broken, and with 2 for a mistake in the script or the options.

You can also name a file, as in `tmp/main run examples/holes.txt`. Each script in examples/ has its output beside it.

A *storm* makes up writes and failures at random, and then repairs the damage. The seed also chooses the network's delays and losses, so you can replay a storm's commands exactly:

```sh
tmp/main storm --seed 7 --steps 200 | sed -n 's/^> //p' | tmp/main run --seed 7
```

## The commands

A script has one command on each line, and `#` starts a comment. NODES is a list of nodes or whole sites, such as `a b2`. Time only passes during `wait`.

| Command | What it does |
|-|-|
| `write P1=412 P2=398` | Sends a group, with one record for each pile's reading. |
| `wait [MS]` | Runs the simulation, for 200 ms by default. |
| `show` | Prints the durable point, the members, and each node's records and holes. An *epoch* is the number of a start of the writer, and a node is *complete* up to its first hole. |
| `read` | Prints the groups up to the durable point. |
| `read NODE` | Prints the whole groups on one node's disk, acknowledged or not. It needs no writer. |
| `crash NODES`, `start NODES` | Stops or starts nodes, which keep their disks. |
| `destroy NODES` | Loses nodes and their disks for good. |
| `crash writer`, `start writer` | Stops the writer, or starts it and its recovery. |
| `lose POSITION NODES` | Keeps the record at that position from reaching those nodes. |
| `isolate NODES` | Holds back the messages to and from those nodes. |
| `loss PERCENT` | Loses that share of all messages. |
| `heal` | Ends every `lose`, `isolate` and `loss`. Held messages arrive late. |
| `replace NODE`, `finish`, `abandon`, `rebuild NODES` | Change the members, as the next section explains. |

## When nodes are lost

**With four members left,** you can *swap* one node at a time. `replace NODE` brings in a newcomer at the same site. There's then an old set of six and a new one, and a write needs four of each, and a recovery three. `finish` keeps the newcomer, but is *pending* until four of the new set, the newcomer among them, have answered. Until then, `abandon` goes back to the old set, and needs only four of that. See examples/replacement.txt.

**With three members left,** use `rebuild NODES`, which also mends a lost site in one command. It *gives up* as many as three members for good, and puts newcomers in their places. It's pending until three that stay, of each set, have answered, and until then `abandon` cancels it and does nothing else. Once it has gone ahead, a restarted writer carries it on. If a newcomer dies, rebuild that one too. Until you see "rebuild is finished", a recovery needs three that stayed of the *former set*, the six from before it. See examples/rebuild.txt.

**With fewer,** no recovery can end, but `read NODE` still reads each node that's left. See examples/one-node.txt.

**With two sites lost, save what `read` prints before you stop the writer.** It prints from the writer's memory, even if every disk is gone, and a writer needn't mend a hole in a record that it has itself acknowledged. So that may be the only copy. A passed audit doesn't mean that a copy is left.

## What's proved, and what's only tested

These promises are proved of the code that the nodes and the writer run:
- A group is only acknowledged once it and every earlier record have each been stored by four members, of each set during a swap.
- Every recovery that finds a durable point keeps all the acknowledged groups, unchanged.
- No recovery ends partway through a group, or makes up a group from parts of two.
- Once a recovery is final, no later one brings back a record that it cut off.
- A swap is only finished once its newcomer has answered since your `finish`, and has stored every acknowledged record.
- A given-up node is never a member again, and no later recovery reads it.
- Each set has two nodes at each site. So losing a site leaves the four that a write needs, and except during a rebuild, losing one more node leaves the three that a recovery needs.

They hold after any number of writes, crashes, swaps and rebuilds, with old writers still running, and with messages lost, late, reordered or repeated. The promises about all the machines together are in src/safety/promises.stet, and each function's own are in its claims.

The proofs make these assumptions:
- A node's state is on its disk before it replies, and a disk is sound until it's destroyed.
- No message is forged or damaged, though records may drop out of one on its way to a node.
- A node's name is never used twice.
- Something outside the writer gives each start a higher epoch, tells it who was given up for whom, and lets only the latest start give nodes up.

These things are only tested, on fixed scripts, random ones and storms:
- Work gets done: records are sent again, holes are filled, groups are acknowledged, and recoveries, swaps and rebuilds end, without a panic. The proofs would allow a writer that never sent anything.
- A rebuild waits for answers that were given after your order, and ignores late answers to an earlier one.
- The simulator keeps to those assumptions, passes each command to the right rule, and prints what really happened. That includes `read` and `read NODE`.
- The audit stops a run that breaks a rule.
- Runs with 100,000 groups, or with hours of waiting, end within a minute or two. Most take seconds.

## Limits

- An answer counts even if its node has since died. So a `finish` may swap a sound node for a dead one, a `rebuild` may give up your last copies, and a group may be acknowledged with only one copy left.
- A set with fewer than three nodes left stops every recovery, even a swap's new set or a rebuild's former set. So after giving up three members, you have none to spare until the rebuild is finished.
- A rebuild that has gone ahead can't be undone. Neither a recovery nor `read NODE` reads a given-up node, even if it was only isolated and the others are then lost.
- After a `finish`, a restarted writer may be unable to tell whether it went ahead. It then refuses `abandon` until its recovery is final, which needs four nodes of each set. So if a finish is stuck, abandon it, and see that printed, before you restart the writer. If it's too late for that, use `rebuild`.
- `read NODE` stops at the node's first hole, and a node may be behind, so acknowledged groups may be missing. Read each node that's left, after a `wait` in which they can fill each other's holes.
- `read NODE` also stops at a record that was cut off, but only if that recovery was printed as final. Both it and a `read` during a recovery may print a group that's later cut off.
- Long storms, heavy loss, many former members, writing past many holes that nobody can fill, and long idle waits are slow. A month of hourly readings took about two minutes. Logs are never trimmed, and a recovery reads them whole.

## Working on the code

- src/protocol has the rules of the nodes and the writer, which do no input or output. The members and the cuts are in a *manifest*, which travels with the records. A recovery *fences* the nodes with its epoch, so that they ignore earlier writers.
- src/simulator has the network, the machines, the scripts and the audit.
- src/safety proves what the rules add up to, and isn't part of the built program. world.stet lists the steps that are allowed. To follow the proof, read lives, runs, history, lineage, agreement and durability, in that order.
- src/transcripts tests what a user sees, with a file for each subject. A module's own tests are beside it, and test/ runs large scripts through the built program.

NOTES.md has the rules that must always hold, and the finer ones that this page leaves out. To check a change, run `stet prove --thorough` and then `stet test --thorough --scripts`.
