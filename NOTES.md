# Notes

## Rules that must always hold
1. My group is acknowledged only when it and every earlier record are each on four of the six nodes.
2. No crash or recovery loses or changes a group that was acknowledged. That's so wherever in a swap or a rebuild the writer crashes, and whichever nodes then answer, even ones that hold a step that was never confirmed.
3. Recovery never leaves me with part of a group.
4. A record that recovery cut off never comes back, whether after any of those crashes or by filling a hole, however late a node or a message turns up.
5. While a node is being replaced, quorums hold in both the old set and the new, so I lose nothing by finishing the swap or by abandoning it.
6. If I lose a whole site, I can still write. If I lose one more node, I can still recover my readings. A node that I've given up counts as lost until its rebuild is finished.
7. A swap is never finished unless the newcomer has answered since I said `finish`.
8. If I haven't said `finish`, and four old members can be reached, I can abandon the swap and write again, however often the writer has restarted.
9. No node is given up until three members that stay (of each set) have answered since I said `rebuild`.
10. No given-up node's disk or answer counts again, even by filling a hole, or if they all come back together.
11. While three members (of each set) stay sound and reachable, I can rebuild and write again, however often the writer restarts or newcomers die.
12. Each group that `read NODE` prints is just as I wrote it, with all of its readings in order.
13. Reading a node changes nothing: the rest of the script prints what it would without that line.
14. A record that's waiting for its quorum gets to every member that the writer can reach, wherever it is in the log.
15. Starting the writer never stops members from filling each other's holes, and filling one never lets an earlier writer acknowledge more.

## Other rules

### Scripts and the network
- A command that's refused isn't queued, and the script goes on. A line that can't be parsed stops the script before it starts, and a node that doesn't exist stops it at that line.
- A site in a command stands for the nodes that it has then, so a later newcomer starts up and connected. In `rebuild` it stands for its members, destroyed or not.
- A message takes 1 to 5 ms. The first 64 to or from an isolated node are held for it, and the rest are lost.
- A storm leaves each set three nodes that are neither destroyed nor given up, so that its repair can succeed. The repair abandons a finish that's still pending, and rebuilds the destroyed members if a set is down to three.
- The audit goes by the members and their disks as they are at the end of each millisecond. It counts the copies of every acknowledged record again when a cut is final, a swap is confirmed as ended or a rebuild is finished.

### Writing and filling holes
- A destroyed node's receipt counts, in the audit too, for just the writer that got it. Any three surviving members still recover the group, and the next writer needs four copies of its own before its recovery is final.
- Every 20 ms, the writer sends each member what it lacks of the first 256 waiting records. If the first of those has waited a whole turn, a member that answered in that turn gets the later ones too.
- The writer leaves a record that has its quorum to the nodes, even on a newcomer. But until it's acknowledged, or the recovery that found it is final, it's sent again after every 1,280 ms without progress, since its holders may have been lost.
- Every 20 ms, each node asks one peer for what it lacks. It only asks the members that its own manifest names, so one that missed a swap can't catch up from the newcomer alone.
- A node takes a peer's newer manifest, and any record that the newer of their manifests doesn't cut off. Two nodes that both missed a cut may pass on a record that it cut off, but neither a recovery nor `read NODE` gives it.
- A member that has heard of a rebuild, or been fenced since, takes nothing from the given-up nodes. One that hasn't yet may still fill a hole from them, and that copy is then its own. A given-up node may catch up once from a member, like any former member, and offers no records after that.

### Recovery
- Each start of the writer is only given the nodes' addresses, who was given up for whom, and its epoch.
- A recovery also uses, and names, the logs of any nodes that answer but aren't members, unless they were given up. They don't count toward its quorum.
- A whole group that was never acknowledged may be kept by a recovery, which can't tell it from one that was.
- Until a recovery is final, the writer refuses every order but `abandon` and `rebuild`. If it crashes then, the next recovery may decide differently about the unacknowledged groups, even one that three nodes have dropped.
- The positions after a cut are used again.

### Swaps
- A newcomer gets the next number at its site.
- A step of a swap is confirmed, and printed, once four nodes of each set that it leaves in use have stored it. If the writer crashes first, the next recovery may keep that step or forget it. If it's kept, it's printed once, when that recovery is final. That goes for an `abandon` even if its swap was never printed as begun. A recovery that forgets both orders prints neither.
- `finish` is refused until the newcomer has every acknowledged record, and only goes ahead once it again has them all. From then on it needs no quorum of the old set, and can't be abandoned.
- While a finish is pending, groups need both sets' quorums, and `finish` and `replace` are refused. If the writer crashes, the next one has the swap under way, and needs a new `finish`.
- A recovery takes `abandon` once it has found the durable point with a swap under way, unless it finds that a `finish` was taken for that swap. Four old members then make the cut final, and the swap is printed as abandoned after that.

### Rebuilds
- For `rebuild`, the members are the old set during a swap, and the resulting six during an earlier rebuild. It's refused, in this order, if the writer is down, has yet to find the durable point or has a `finish` pending, if a node isn't a member, or if fewer than three would stay. A refused one leaves an earlier one pending.
- While a rebuild is pending, another takes its place, and a crash of the writer forgets it. Its three answers needn't come at the same time. A swap's newcomer counts toward the new set's three. An earlier rebuild's sets are the resulting six, and the six from before any that's unfinished.
- `replace` and `finish` are refused with "a rebuild is under way" from the order until it's finished, and so is `abandon` once it has gone ahead. A writer that's down says that instead, and so does one that's recovering and has yet to find the rebuild, or finds only its last step.
- Going ahead abandons a swap that's under way, even one that was never printed as begun, and a finish that the writer knows to have gone ahead stands. Either is printed just before the nodes that are given up. If the writer crashes before a member hears that the swap was abandoned, the next recovery still needs three of the swap's new set.
- During a rebuild, a group needs four of the resulting six. The rebuild is finished once four of them each have every acknowledged record, any recovery is final, and four have stored that it's over. Rebuilds that overlap print one such line between them.
- `show` says ", rebuilding" and ", given up" even while the writer is down or recovering. With a second order pending, it says ", rebuilding, rebuild pending".

### Reading one node
- `read NODE` is refused with "a1 has been destroyed", or else with "a1 has been given up". Any other node can be read, even one that's down, isolated, new, left out by a swap or named in a pending rebuild. With no group to print, it says "no group to read".
- A late node can't know what was cut off, so the final cuts are kept outside the writer and the nodes. Only `read NODE` is told of them.
