# Notes

## Open questions about the spec
- **Can three nodes make a cut final?** Taken as no. Three are enough to find the durable point and read every acknowledged group. But two sets of three need not share a node, so the next recovery could miss a cut that only three had stored, and bring its records back. The cut is final, and writing resumes, once four nodes have stored it.
- **What if three nodes of one set are destroyed?** The readings can still be recovered and read. Nothing more can be written or replaced, since the spec asks for quorums in the old set too.
- **What does the writer remember after a crash?** Taken as nothing, so that losing its site loses no readings. Each start is only given the nodes' addresses and an epoch, which is a number above that of any earlier start.
- **Does a copy on a destroyed node count toward a write quorum?** Taken as yes, but only for a writer that got that node's receipt for it. A writer can't tell a destroyed node from a quiet one, so it may acknowledge a group that has fewer than four copies left. Any three surviving members still recover it. The next writer needs four copies of its own before its recovery is final.

## Rules that must always hold
1. My group is acknowledged only when it and every earlier record are each on four of the six nodes.
2. No crash or recovery loses or changes a group that was acknowledged.
3. Recovery never leaves me with part of a group.
4. A record that recovery cut off never comes back, however late a node or a message turns up.
5. While a node is being replaced, quorums hold in both the old set and the new, so I lose nothing by finishing the swap or by abandoning it.
6. If I lose a whole site, I can still write. If I lose one more node, I can still recover my readings.

## Other rules
- A whole group that was never acknowledged may be kept by a recovery, which can't tell it from one that was.
- Until a recovery is final, the writer refuses writes and replacements. If it crashes then, the next recovery may decide differently about the unacknowledged groups.
- A command that's refused isn't queued, and the script goes on. A line that can't be parsed stops the script before it starts, and a node that doesn't exist stops it at that line.
- The positions after a cut are used again.
- One node is replaced at a time. The newcomer gets the next number at the same site, and a name is never used twice.
- `finish` is refused until the newcomer has every acknowledged record.
- `abandon` needs only the old set's quorum. But a writer that restarts during a swap needs both sets to recover first.
- A message takes 1 to 5 ms. Every 20 ms, the writer sends again what's outstanding, and each node asks one peer for what it lacks.
- The first 64 messages to or from an isolated node are held for it, and the rest are lost.
- A storm never has more than two members destroyed at a time, so that its repair can succeed.
