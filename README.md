# Six Copies, Three Sites

A replicated log for the readings from a bridge's piles, and a command that simulates its failures.

One writer sends groups of records to six nodes: a1 and a2 at site a, and likewise at sites b and c. A write needs four of them, and a recovery needs three. The command prints the holes in their logs, the durable point and each replacement of a node.

## Running it

    stet build
    tmp/main run examples/holes.txt        # groups wait behind a hole
    tmp/main run examples/late-node.txt    # a group is cut off, and late nodes can't bring it back
    tmp/main run examples/replacement.txt  # one swap is abandoned, and a lost site is replaced
    tmp/main run examples/rebuild.txt      # three survivors are rebuilt from
    tmp/main run examples/one-node.txt     # two sites are lost, and a node of the third is read
    tmp/main storm --seed 7 --steps 200    # random failures, and then a repair

`run` reads standard input if there's no file. Each example's output is in the `.out` file beside it. The same seed gives the same run, so the commands that a storm prints can be replayed or edited:

    tmp/main storm --seed 7 | sed -n 's/^> //p' | tmp/main run --seed 7

It exits with 1 if its audit sees a rule broken, and with 2 for a mistake in the script or the options.

## Scripts

There's one command on each line, and `#` starts a comment. NODES is a list of nodes or whole sites, such as `a b2`. Time only passes during `wait`.

| Command | What it does |
|-|-|
| `write P1=412 P2=398` | Sends a group, with one record for each pile's reading |
| `wait [MS]` | Runs the simulation, for 200 ms by default |
| `show` | Prints the durable point, the members, and each node's records and holes |
| `read` | Prints the durable groups |
| `read NODE` | Prints the whole groups on one node's disk, up to its first hole. It needs no writer |
| `crash NODES`, `start NODES` | Stops or starts nodes, which keep their disks |
| `destroy NODES` | Loses nodes and their disks for good |
| `crash writer`, `start writer` | Stops the writer, which forgets everything, or starts it and its recovery |
| `lose POSITION NODES` | Keeps the record at that position from reaching those nodes |
| `isolate NODES` | Holds back the messages to and from those nodes |
| `loss PERCENT` | Loses that share of all messages |
| `heal` | Ends every `lose`, `isolate` and `loss`. Held messages arrive late |
| `replace NODE` | Begins to swap a doubtful node for a new one at its site |
| `finish` | Ends the swap with the new node, once the new set has answered. Until then it's *pending* |
| `abandon` | Ends the swap with the old node. It also cancels a pending `finish`, and works during a recovery that has found the durable point. If a `rebuild` is pending, it only cancels that |
| `rebuild NODES` | Gives up one, two or three members for good, and puts newcomers in their places. It's *pending* until three that stay have answered |

**A limit on `abandon`.** If a `finish` was ever taken for a swap, a restarted writer may be unable to tell whether it went ahead. It then refuses `abandon` until its recovery is final, which needs four nodes of each set. So if a finish is stuck, abandon it, and see that printed, before you restart the writer. If it's too late for that, `rebuild` gets out of it.

## Rebuilding from three survivors

`replace` needs four of the old set. `rebuild` needs three, and also mends a lost site in one command. In it, a site stands for its members, destroyed or not.

    > destroy a b1
    > write P1=2
       200 ms  group 2 is sent
    > rebuild a b1
    > wait 1000
       227 ms  a1 is given up for a3
       227 ms  a2 is given up for a4
       227 ms  b1 is given up for b3
       233 ms  group 2 is acknowledged: durable point 2
       247 ms  rebuild is finished: members a3 a4 b3 b2 c1 c2

While it's pending, nothing is given up, and `abandon`, another `rebuild` or a crash of the writer undoes it. Once it goes ahead, it abandons any swap, `replace`, `finish` and `abandon` are refused until it's finished, and a restarted writer carries it on. If a newcomer dies, rebuild that one too.

**Its limits.**
- Three members have to stay and answer, and three of each set during a swap or an unfinished rebuild. With fewer, it stays pending. During a swap the members are the old set, so for a dead newcomer alone, use `abandon`.
- Going ahead can't be undone. A given-up node keeps its disk, but neither a recovery nor `read NODE` reads it, even if it was only cut off and the others are then lost. A group that was never acknowledged may be lost with it, if the writer crashes.
- Until it's finished, a recovery needs three of the members that stayed, and the newcomers don't count. So after giving up three, you have none to spare until you see "rebuild is finished".
- If it abandons a swap, and the writer crashes before a member hears of that, the next recovery still needs three of the swap's new set too.
- Who was given up for whom has to be kept outside the writer, with the nodes' addresses. The nodes learn it from the writer and each other, so a member that hasn't heard yet, from either the rebuild or a later start, may still fill a hole from a given-up node.

## Reading one node

**With two sites lost, save what `read` prints before you stop the writer.** It prints from the writer's memory, even if every disk is gone, and a writer needn't mend a hole in a record that it has itself acknowledged. So that may be the only copy. A passed audit doesn't mean that a copy is left.

`read` needs a writer, which needs three nodes to recover. `read NODE` needs only that node's disk. The writer may be running, recovering or down, and the node may be down, isolated or a newcomer. It takes no time, sends no message and changes nothing.

    > write P1=412 P2=398
         0 ms  group 1-2 is sent
    > wait
         7 ms  group 1-2 is acknowledged: durable point 2
    > destroy a b
    > crash writer
    > read c1
    group 1-2: P1=412 P2=398
    (from c1 alone: groups may be missing, or not yet acknowledged)

**Its limits.**
- Acknowledged groups may be missing. It stops before the group that has the node's first hole, and a node may be behind, so read each one that's left. Members that can reach each other fill their holes during a `wait`, whether or not you've started the writer. With no group to print, it says "no group to read".
- A group that it prints may never have been acknowledged, and a recovery may yet cut it off.
- Once a recovery is printed as final, what it cut off isn't read, even if `show` says that a late node still holds it. Such a node can't know of the cut, so the final cuts have to be kept outside the writer and the nodes, like the list of who was given up.
- It's refused for a node that has been destroyed or given up.

## How it works

- **Writing.** Each record travels alone, so logs have holes, which the nodes fill from each other. The writer sends a waiting record again to each member that lacks it, however few are left. The *durable point* is the end of the last group up to which every record is on four nodes.
- **Recovery.** A new writer *fences* the nodes with a higher *epoch*, so that they ignore the old one. They still fill each other's holes, which gives no writer a receipt. Once three members have answered, it merges the logs, and keeps the whole groups before the first hole. That much is enough to read. Once four nodes have those groups and know of the *cut* after them, it's final and writing resumes. A late node drops whatever was cut off.
- **Replacement.** During a swap there are two sets of six, and every write and recovery needs its quorum in both. The members and the cuts are in a *manifest*, which travels with the records.
- **Turning back.** `finish` first marks the manifest, and only goes ahead once four nodes of the new set, the newcomer among them, have answered with that mark. A recovery hears from three of that set, so if it finds no mark, no finish can have gone ahead, and four old members are enough to abandon the swap.
- **Rebuilding.** The writer calls the roll, and goes ahead once three members that stay have answered, and have its manifest. Every later recovery ignores the given-up nodes, so it hears from one of those three. The next manifest names the resulting six for writes, and keeps the *former set* for recoveries. When four of the six have every acknowledged record, another manifest drops the former set, and the rebuild is finished once four have that.

src/protocol has these rules, which do no input or output. src/simulator has the network, the machines, the scripts and the audit. src/safety proves what the rules add up to, and isn't part of the built program. NOTES.md has the choices that the spec left open.

## What's proved, and what isn't

**Proved of all the machines together,** in src/safety/promises.stet:
- Every recovery that finds a durable point keeps all the acknowledged groups, unchanged, whether or not it becomes final. If too few nodes are left, it never finds one.
- Once a cut is final, no later writer has a record that it cut off. Nor has any node that has that cut's manifest or a later one.
- Each acknowledged record is on the disks of four members, also after a swap or a rebuild ends. During a rebuild, at least three of the former set stay, and any three of those have every acknowledged record between them. Both counts include disks that have been destroyed, even before the acknowledgment (see NOTES.md).
- A given-up node is never a member again, and no later recovery reads it.
- A writer only counts a node as holding a record if the node has stored that very record. If the record is acknowledged, the node never drops it.
- No recovery makes up a group from parts of two, or changes what was written before a record that it keeps.
- If `read NODE` is given the latest final cuts, each group that it reads is as it was written, and isn't one that they cut off. They hide no acknowledged record. A cut that was never printed as final hides nothing, even if every later recovery is bound to keep it.
- The answers that let a `finish` go ahead were all given after the order.

These hold of the real code of the nodes and the writer, after any number of writes, crashes, swaps and rebuilds, with their steps left unconfirmed, with old writers and given-up nodes still running, and with messages lost, late, reordered or repeated. src/safety/world.stet lists the steps that are allowed. It takes for granted that each start of the writer gets a higher epoch and is told who was given up for whom, that only the latest start gives nodes up, that a node's name is never used twice, that a node's state is on its disk before it replies, and that no message is forged or damaged, except that records on their way to a node may drop out of one.

To follow the proof, read lives, runs, history, lineage, agreement and durability in src/safety, in that order.

**Proved of each writer, recovery or node by itself:**
- A write leaves the earlier log alone, adds the readings that it was given in order, and marks only the last as the end of the group. Once its cut is final, a writer refuses no write.
- The durable point never moves back during a writer's run, and is always at a record that ends a group. It only moves on when four nodes of each set have reported every record up to it. Nothing beyond it is announced as acknowledged.
- A cut is only called final, or a step of a swap confirmed, once four nodes of each set have reported its manifest. After an `abandon` that means just the old set, and in a rebuild just the resulting six. A rebuild that goes ahead ends a swap without those reports.
- The writer needs no more than that. When it hears a receipt, and four nodes of each set have reported its manifest, no group, cut or step of a swap that has its quorums is left waiting. A pending finish waits for nothing from the old set.
- What a stalled writer picks to send again to a member that's answering includes every waiting record that the member hasn't reported, unless the writer has acknowledged it.
- Finishing a swap leaves the new set, abandoning it leaves the old one, and a step that's refused changes nothing.
- A swap replaces one node at a time. A writer only finishes a swap after a `finish` that was given since it started. The order makes a new manifest, and the finish waits until four nodes of the new set, the newcomer among them, have reported that, and the newcomer has reported every acknowledged record.
- A swap can be abandoned until a finish goes ahead, unless a rebuild is under way. A recovery that has found the durable point can abandon it too, unless it finds the mark of a `finish`. No swap begins with that mark.
- A writer that has found the durable point takes a rebuild of up to three members, unless a finish is pending. The order changes neither its manifest nor its log, and `abandon` then cancels it and does nothing else.
- A rebuild is ready just when three staying nodes of each set have answered that order's roll call, and have the manifest. A node answers no other request as if it were that call. Each time a rebuild goes ahead, the program checks that it's ready and gives up just the nodes that were named.
- Going ahead puts the newcomers in those seats of the old set, and keeps every waiting group. The former set is dropped just when four of the resulting six have each reported the manifest and every acknowledged record, and any cut is final.
- A recovery ignores answers to any other start, and from given-up nodes. It goes by the newest manifest in the answers, and waits for three nodes of each set that this names, the former set included. Those are enough, unless a rebuild that it was told of doesn't fit that manifest. It keeps every group that those answers have in full with no hole before it. It ends at the end of a group, and keeps nothing that the manifest cuts off. Its own manifest keeps those cuts.
- A node that answers a fence has raised its own, and sends its whole log. It answers every request from a writer that it hasn't fenced out.
- A node holds no record that its manifest cuts off, and gives up no other. Records sent to it by a writer that it has fenced out change nothing, and get no receipt. It takes nothing from a peer that its manifest or its latest fence names as given up.
- Fenced or not, a node fills its holes with all that any other peer offers, except records that the newer of their manifests cuts off, or if the offer itself says that its sender was given up. It tells no writer.
- Reading a node gives all of its whole groups before its first hole or cut record, in order, and nothing else. It's refused just if the node has been destroyed or is on the given-up list. It leaves the simulation exactly as it was.
- A log's list of its holes is exact, and the records that it picks for a peer are just those of its own that the peer asked for. The letter that asks grows with a node's holes, and not with its log.
- Each set has two nodes at each site. Losing a site leaves a write quorum, and losing one more node leaves a recovery quorum. This leaves out the former set, so during a rebuild, losing even one node can stop every recovery. A write quorum and a recovery quorum of the same set share a node.

**Only tested:**
- That things get done: groups are acknowledged, recoveries, swaps and rebuilds end, gossip fills holes, writing resumes after a repair, and nothing panics. The proofs above would allow a writer that never sent or announced anything, or that ignored its replies. The tests try every choice of nodes for a write and for its recovery, abandoning with four old members and rebuilding with three of each set at any point of a random script, a crash at each millisecond of a rebuild, random storms, and rival writers whose nodes are destroyed and whose messages come late and more than once.
- That the writer notices a stall and who is answering, and sends what it picked. Drawn scripts with long groups, and as few as one member left, check that each gets all that's unacknowledged.
- That a node offers all that a peer asks for, since it remembers which of the peer's holes it can fill, and that any two peers who are left alone end up with the same log.
- That the `abandon` command reaches the proved rule for abandoning a swap.
- The simulator, and what it prints. It calls the same rules as the proofs' world does, but isn't proved to keep to that world's steps. A test follows the transcripts of random scripts, and checks that `show`, `read` and `read NODE` agree with them. For `read NODE`, that covers the cuts and the given-up list that it goes by, and turning its records into printed groups. Another checks that a recovery prints a swap as begun or abandoned just if it kept that step.
- Speed. Scripts write 100,000 groups, with and without a hole that stays, and rebuild or read a node with 200,000. Others wait for hours with a node that's 100,000 groups behind, or has that many holes.
- The audit. Tests give it clusters that have been tampered with, and see that it stops the run with exit code 1.
- That a node's answer reaches the writer with the number of its roll call, so that a rebuild ignores answers to an earlier order.

**Checked on every run:** the audit compares each acknowledgment with the members and their disks as they are at the end of that millisecond, and each recovery with what was written, acknowledged and cut off. When a cut is final, a swap is confirmed as ended or a rebuild is finished, it counts the copies of every acknowledged record again. A given-up node never counts, and no recovery may name one. A destroyed node only counts for the records whose receipts reached the running writer.

A node's disk is taken to be sound until it's destroyed. Logs are never trimmed, and a recovery reads them whole, so a storm's time grows faster than its length. Writing is slower while a running member has very many holes that nobody can fill, since it lists them again whenever its log has changed.
