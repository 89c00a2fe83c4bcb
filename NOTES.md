# Notes

## Open questions about the spec
None.

## Rules that must always hold
1. My group is acknowledged only when it and every earlier record are each on four of the six nodes.
2. No crash or recovery loses or changes a group that was acknowledged.
3. Recovery never leaves me with part of a group.
4. A record that recovery cut off never comes back, however late a node or a message turns up.
5. While a node is being replaced, quorums hold in both the old set and the new, so I lose nothing by finishing the swap or by abandoning it.
6. If I lose a whole site, I can still write. If I lose one more node, I can still recover my readings. A node that I've given up counts as lost until its rebuild is finished.
7. A swap is never finished unless the newcomer has answered since I said `finish`.
8. If I haven't said `finish`, and four old members can be reached, I can abandon the swap and write again, however often the writer has restarted.
9. Rules 2 and 4 hold whichever nodes a later recovery hears from, even ones that hold a step of a swap that was never confirmed.
10. No node is given up until three members that stay (of each set) have answered since I said `rebuild`.
11. No given-up node's disk or answer counts again, even if they all come back together.
12. Rules 2 and 4 hold wherever in a rebuild the writer crashes, and whichever nodes then answer.
13. While three members (of each set) stay sound and reachable, I can rebuild and write again, however often the writer restarts or newcomers die.
14. Each group that `read NODE` prints is just as I wrote it, with all of its readings in order.
15. Reading a node changes nothing: the rest of the script prints what it would without that line.
16. A record that's waiting for its quorum gets to every member that the writer can reach, wherever it is in the log.
17. Starting the writer never stops members from filling each other's holes.
18. Filling a hole never lets an earlier writer acknowledge more, brings back a record that was cut off, or makes a given-up node count.

## Other rules
- A cut is final, and writing resumes, only once four nodes have stored it. Three are enough to find the durable point and read every acknowledged group. Until it's final, an unacknowledged group that three nodes have dropped can still come back from the other three.
- The writer remembers nothing after a crash. Each start is only given the nodes' addresses, who was given up for whom, and an epoch, which is a number above that of any earlier start.
- A destroyed node's receipt counts toward acknowledging a group, for the writer that got it. So a group may be acknowledged with fewer than four copies left, or just one if three nodes were destroyed while it waited. Any three surviving members still recover it, and the next writer needs four copies of its own before its recovery is final.
- Fenced or not, a node takes a peer's newer manifest, and any record that the newer of their manifests doesn't cut off. Two nodes that both missed a cut may pass on a record that it cut off, but neither a recovery nor `read NODE` gives it.
- A node only asks the members that its own manifest names. So one that missed a swap can't catch up from the newcomer alone.
- A whole group that was never acknowledged may be kept by a recovery, which can't tell it from one that was.
- Until a recovery is final, the writer refuses every order but `abandon` and `rebuild`. If it crashes then, the next recovery may decide differently about the unacknowledged groups.
- A command that's refused isn't queued, and the script goes on. A line that can't be parsed stops the script before it starts, and a node that doesn't exist stops it at that line.
- The positions after a cut are used again.
- `replace` swaps one node at a time. The newcomer gets the next number at the same site, and a name is never used twice.
- If the writer crashes before a step of a swap is confirmed, the next recovery may keep that step or forget it. If it's kept, it's printed once, when that recovery is final. That goes for an `abandon` even if its swap was never printed as begun. A recovery that forgets both orders prints neither.
- A recovery also uses, and names, the logs of any nodes that answer but aren't members, unless they were given up. They don't count toward its quorum.
- A site in a command stands for the nodes that it has then, so a later newcomer starts up and connected. In `rebuild` it stands for its members, destroyed or not.
- `finish` is refused until the newcomer has every acknowledged record. Once taken, it's pending until four nodes of the new set, the newcomer among them, have answered with the manifest that it made, and the newcomer again has every acknowledged record. Then it goes ahead, needs no quorum of the old set, and can't be abandoned.
- While a finish is pending, groups need both sets' quorums, `abandon` cancels it, and `finish` and `replace` are refused. If the writer crashes, the next one has the swap under way, and needs a new `finish`.
- `abandon` needs only the old set's quorum. A recovery takes it once it has found the durable point with a swap under way, unless it finds that a `finish` was taken for that swap. Four old members then make the cut final, and the swap is printed as abandoned after that, even if it was never printed as begun.
- For `rebuild`, the members are the old set during a swap, and the resulting six during an earlier rebuild. It's refused, in this order, if the writer is down, has yet to find the durable point or has a `finish` pending, if a node isn't a member, or if fewer than three would stay. A refused one leaves an earlier one pending.
- While a rebuild is pending, `abandon` cancels it and does nothing else, another takes its place, and a crash of the writer forgets it. Its three answers needn't come at the same time. A swap's newcomer counts toward the new set's three. An earlier rebuild's sets are the resulting six, and the six from before any that's unfinished.
- `replace` and `finish` are refused with "a rebuild is under way" from the order until it's finished, and so is `abandon` once it has gone ahead. A writer that's down says that instead, and so does one that's recovering and has yet to find the rebuild, or finds only its last step.
- Going ahead abandons a swap that's under way, even one that was never printed as begun, and a finish that the writer knows to have gone ahead stands. Either is printed just before the nodes that are given up.
- During a rebuild, a group needs four of the resulting six. The rebuild is finished once four of them each have every acknowledged record, any recovery is final, and four have stored that it's over. Rebuilds that overlap print one such line between them.
- `show` says ", rebuilding" and ", given up" even while the writer is down or recovering. With a second order pending, it says ", rebuilding, rebuild pending".
- A member that has heard of a rebuild, or been fenced since, takes nothing from the given-up nodes. One that hasn't yet may still fill a hole from them, and that copy is then its own. A given-up node may catch up once from a member, like any former member, and offers no records after that.
- `read NODE` stops at a record that a recovery has cut off, as it does at a hole, even if the node never heard of the cut (rule 4). A cut counts from when it's printed as final. Final cuts are kept outside the writer and the nodes, and only `read NODE` is told of them.
- `read NODE` is refused with "a1 has been destroyed", or else with "a1 has been given up" (rule 11). A node that a swap left out can be read, and so can one whose rebuild is still pending.
- A message takes 1 to 5 ms. Every 20 ms, each node asks one peer for what it lacks, and the writer sends each member what it lacks of the first 256 waiting records. If the first of those has waited a whole turn, a member that answered in that turn gets the later ones too.
- The writer leaves a record that has its quorum to the nodes. But until it's acknowledged, or the recovery that found it is final, it's sent again after every 1,280 ms without progress, since its holders may have been lost.
- A writer needn't mend a hole at or before its own durable point, even on a newcomer.
- The first 64 messages to or from an isolated node are held for it, and the rest are lost.
- A storm leaves each set three nodes that are neither destroyed nor given up, so that its repair can succeed. The repair abandons a finish that's still pending, and rebuilds the destroyed members if a set is down to three.
