# Six Copies, Three Sites

A replicated log for the readings from a bridge's piles, and a command that simulates its failures.

One writer sends groups of records to six nodes: a1 and a2 at site a, and likewise at sites b and c. A write needs four of them, and a recovery needs three. The command prints the holes in their logs, the durable point and each replacement of a node.

## Running it

    stet build
    tmp/main run examples/holes.txt        # groups wait behind a hole
    tmp/main run examples/late-node.txt    # a group is cut off, and late nodes can't bring it back
    tmp/main run examples/replacement.txt  # one swap is abandoned, and a lost site is rebuilt
    tmp/main storm --seed 7 --steps 200    # random failures, and then a repair

`run` reads standard input if there's no file. Each example's output is in the `.out` file beside it. The same seed gives the same run, so the commands that a storm prints can be replayed or edited:

    tmp/main storm --seed 7 | sed -n 's/^> //p' | tmp/main run --seed 7

It exits with 1 if its audit sees a rule broken, and with 2 for a mistake in the script or the options.

## Scripts

There's one command on each line, and `#` starts a comment. NODES is a list of nodes or whole sites, such as `a b2`. Time only passes during `wait`.

| Command | What it does |
|-|-|
| `write P1=412 P2=398` | Sends a group, with one record for each pile's reading |
| `wait [MS]` | Runs the simulation, for 200 ms by default |
| `show` | Prints the durable point, the members, and each node's records and holes |
| `read` | Prints the durable groups |
| `crash NODES`, `start NODES` | Stops or starts nodes, which keep their disks |
| `destroy NODES` | Loses nodes and their disks for good |
| `crash writer`, `start writer` | Stops the writer, which forgets everything, or starts it and its recovery |
| `lose POSITION NODES` | Keeps the record at that position from reaching those nodes |
| `isolate NODES` | Holds back the messages to and from those nodes |
| `loss PERCENT` | Loses that share of all messages |
| `heal` | Ends every `lose`, `isolate` and `loss`. Held messages arrive late |
| `replace NODE` | Begins to swap a doubtful node for a new one at its site |
| `finish`, `abandon` | Ends the swap, with the new node or with the old one |

## How it works

- **Writing.** Each record travels alone, so logs have holes, which the nodes fill from each other. The *durable point* is the end of the last group up to which every record is on four nodes.
- **Recovery.** A new writer *fences* the nodes with a higher *epoch*, so that they ignore the old one. It merges three logs, and keeps the whole groups before the first hole. That much is enough to read. Once four nodes have those groups and know of the *cut* after them, it's final and writing resumes. A late node drops whatever was cut off.
- **Replacement.** During a swap there are two sets of six, and every write and recovery needs its quorum in both. The members and the cuts are in a *manifest*, which travels with the records.

src/protocol has these rules, which do no input or output. src/simulator has the network, the machines, the scripts and the audit. NOTES.md has the choices that the spec left open.

## What's proved, and what isn't

**Proved,** of each writer, recovery or node by itself:
- The durable point never moves back during a writer's run, and is always at a record that ends a group. It only moves on when four nodes of each set have reported every record up to it. Nothing beyond it is announced as acknowledged.
- When a swap is finished or abandoned, four nodes of the remaining set have reported each acknowledged record.
- A recovery has heard from three nodes of each set, by the newest manifest in their answers. It keeps every group that those answers have in full with no hole before it. It ends at the end of a group, and keeps nothing that the manifest cuts off. Its own manifest keeps those cuts.
- A node holds no record that its manifest cuts off, and gives up no other. Records sent to it by a writer that it has fenced out change nothing, and get no receipt.
- Each set has two nodes at each site. Losing a site leaves a write quorum, and losing one more node leaves a recovery quorum. A write quorum and a recovery quorum of the same set share a node.

**Only tested:** that these add up, over many crashes and swaps, to no acknowledged group being lost and no cut record returning, and that writing gets going again after a repair. The tests try every choice of nodes for a write and for its recovery, random storms, and rival writers whose messages come late and more than once. The simulator, and what it prints, are only tested too.

**Checked on every run:** an audit compares each acknowledgment with the nodes' disks, and each recovery with what was written, acknowledged and cut off.

A node's disk is taken to be sound until it's destroyed. Logs are never trimmed, and a recovery reads them whole, so a storm's time grows faster than its length.
