import ./manifest { Version }
import ./messages { Event }
import ./samples { a1, a2, a3, a4, a5, b1, b2, b3, c1, c2, c3, c4, gave_up, record, swaps_of }

fn Writer.write_groups(edit self, sizes: [Size]) {
  var out = Outbox {}
  for size in sizes {
    @write(List.filled(size, Reading { pile: 1, value: 0 }), edit out)
  }
}

fn having_written(sizes: [Size]) -> Writer {
  var writer = Writer.founding()
  writer.write_groups(sizes)
  writer
}

// Has each of the nodes report that it has the writer's manifest, and these positions.
fn Writer.hear_from(edit self, nodes: [NodeId], positions: [Int]) -> List<Event> {
  var out = Outbox {}
  receipt = Receipt { version: @manifest.version, holdings: Holdings { beyond: Set.of(positions) } }
  for node in nodes { @hear(node, receipt, edit out) }
  out.events
}

test "the fourth different node's receipt acknowledges a group, once" {
  var writer = having_written([2])
  expect writer.hear_from([a1, a2, b1, b1], [1, 2]) == []
  expect writer.hear_from([c2], [1, 2]) == [:acknowledged(1, 2)]
  expect writer.hear_from([c1], [1, 2]) == []
}

test "a group waits for all of its records, which may be on different nodes" {
  var writer = having_written([2])
  expect writer.hear_from([a1, a2, b1, b2], [1]) == []
  expect writer.hear_from([b1, b2, c1, c2], [2]) == [:acknowledged(1, 2)]
}

test "a group waits for every earlier record" {
  var writer = having_written([1, 2])
  expect writer.hear_from([a1, a2, b1, b2, c1, c2], [2, 3]) == []
  expect writer.hear_from([a1, a2, b1, b2], [1]) == [:acknowledged(1, 1), :acknowledged(2, 3)]
}

test "a receipt from another epoch doesn't count" {
  var writer = having_written([1]), out = Outbox {}
  receipt = Receipt {
    version: Version { epoch: 2, revision: 0 },
    holdings: Holdings { complete: 1 },
  }

  for node in [a1, a2, b1, b2] { writer.hear(node, receipt, edit out) }
  expect writer.covered == 0
}

test "before a stall, only a record with no quorum is sent again, to the nodes that lack it" {
  var writer = having_written([1, 1]), out = Outbox {}
  _ = writer.hear_from([a1, a2, b1, b2], [1])
  _ = writer.hear_from([a1, a2, c1], [2])
  writer.resend(edit out)
  var resent = List<(NodeId, Int)>()
  for letter in out.letters {
    :request(node, :store(batch)) = letter else panic("a writer only asks nodes to store")
    for record in batch.records { resent.push((node, record.position)) }
  }

  expect resent == [(b1, 2), (b2, 2), (c2, 2)]
}

// A writer whose recovery found records 1 and 2.
fn recovered() -> Writer {
  var search = recovery.Recovery.new(2, [], gave_up([]))
  whole_log = Batch { manifest: Manifest.founding(), records: [record(1, 1), record(1, 2)] }
  for node in [a1, b1, c1] { search.hear(node, 2, whole_log) }
  Writer.after_recovery(search.finding() else panic("three have answered"))
}

test "writing resumes once four nodes have the cut, and each record that was kept" {
  var writer = recovered()
  expect writer.hear_from([a1, b1, c1], [1, 2]) == []
  expect writer.hear_from([c2], [1]) == []
  expect writer.write_groups([1]) fails :recovering
  expect writer.hear_from([c2], [2]) == [:cut_is_final(2)]
  writer.write_groups([1])
  expect writer.hear_from([a1, b1, c1, c2], [3]) == [:acknowledged(3, 3)]
}

const swap_c2 = Swap { leaving: c2, newcomer: c3 }

// Record 1 was acknowledged on the doubtful node's word, and then the swap was begun.
fn swapping() -> Writer {
  var writer = having_written([1])
  _ = writer.hear_from([a1, a2, b1, c2], [1])
  writer.begin_swap(swap_c2)
  writer
}

fn Writer.hear_complete(edit self, node: NodeId) {
  var out = Outbox {}
  @hear(
    node,
    Receipt { version: @manifest.version, holdings: Holdings { complete: @log.size } },
    edit out,
  )
}

test "during a swap, four nodes of just one set don't acknowledge a group" {
  (first, second) = each((c2, c3), (c3, c2))
  var writer = swapping()
  expect writer.hear_from([a1, a2, b1, b2], [1]) == [:swapped(:begun, swap_c2)]
  writer.write_groups([1])
  expect writer.hear_from([a1, a2, b1, first], [2]) == []
  expect writer.hear_from([second], [2]) == [:acknowledged(2, 2)]
}

test "during a swap, earlier records need a quorum in the new set too" {
  var writer = swapping()
  writer.write_groups([1])
  expect writer.hear_from([a1, a2, b1, b2], [2]) == [:swapped(:begun, swap_c2)]
  expect writer.hear_from([c3], [1]) == [:acknowledged(2, 2)]
}

test "a swap is only finished once it's confirmed, and the newcomer has caught up" {
  var writer = swapping()
  expect writer.finish_swap() fails :unconfirmed
  _ = writer.hear_from([a1, a2, b1, b2], [1])
  expect writer.finish_swap() fails :not_caught_up
  writer.hear_complete(c3)
  writer.finish_swap()
  expect writer.hear_from([a1, a2, b1, c3], []) == []  // That's only three of the old set.
  expect writer.abandon_swap() fails :unconfirmed
  expect writer.hear_from([a1, a2, b1, c2], []) == []
  expect writer.hear_from([c3], []) == [:swapped(:finished, swap_c2)]
}

// Every node has reported the swap and record 1, and the writer can be told to finish.
fn ready_to_finish() -> Writer {
  var writer = swapping()
  for node in [a1, a2, b1, b2, c1, c2, c3] { writer.hear_complete(node) }
  writer
}

test "a finish goes ahead just when four nodes of the new set have answered, the newcomer too" {
  answering = [a1, a2, b1, b2, c1, c2, c3].filter(_ => each(false, true))
  var writer = ready_to_finish()
  writer.finish_swap()
  _ = writer.hear_from(answering, [])
  if answering.has(c3) and answering.count(node => node != c2) >= 4 {
    expect writer.manifest.membership.old_set == [a1, a2, b1, b2, c1, c3]
  } else {
    expect writer.stage == :finishing(swap_c2)
  }
}

test "answers from before a finish don't move it on, though they acknowledge groups" {
  var writer = ready_to_finish(), out = Outbox {}
  writer.write_groups([1])
  late = Receipt { version: writer.manifest.version, holdings: Holdings { complete: 2 } }
  writer.finish_swap()
  for node in [a1, a2, b1, b2, c1, c2, c3] { writer.hear(node, late, edit out) }
  expect out.events == [:acknowledged(2, 2)] and writer.stage == :finishing(swap_c2)
}

test "while a finish is pending, a group needs both sets, and then the newcomer needs the group" {
  var writer = ready_to_finish()
  writer.finish_swap()
  writer.write_groups([1])
  expect writer.hear_from([a1, a2, b1, c2], [2]) == []
  expect writer.hear_from([b2], [2]) == [:acknowledged(2, 2)]
  _ = writer.hear_from([c3], [])
  expect writer.stage == :finishing(swap_c2)
  writer.hear_complete(c3)
  expect writer.stage == :confirming(:finished, swap_c2)
}

test "a finish that's abandoned stays so, whatever answers come late" {
  var writer = ready_to_finish(), out = Outbox {}
  writer.finish_swap()
  late = Receipt { version: writer.manifest.version, holdings: Holdings { complete: 1 } }
  writer.abandon_swap()
  for node in [a1, a2, b1, b2, c1, c2, c3] { writer.hear(node, late, edit out) }
  expect out.events == [] and writer.manifest.membership.value == Membership.founding()
  expect writer.hear_from([a1, a2, b1, c2], []) == [:swapped(:abandoned, swap_c2)]
}

test "a swap whose new set has no quorum can be abandoned, and writing goes on" {
  var writer = swapping()
  writer.write_groups([1])
  expect writer.hear_from([a1, a2, b1, c2], [2]) == []
  writer.abandon_swap()
  expect writer.hear_from([a1, a2, b1, c2], [])
    == [:swapped(:abandoned, swap_c2), :acknowledged(2, 2)]
}

test "steps out of turn are refused" {
  var writer = swapping(), idle = Writer.founding(), recovering = recovered()
  expect writer.begin_swap(swap_c2) fails :unconfirmed
  _ = writer.hear_from([a1, a2, b1, b2], [])
  expect writer.begin_swap(swap_c2) fails :already_swapping
  expect idle.finish_swap() fails :not_swapping
  expect idle.abandon_swap() fails :not_swapping
  expect idle.begin_swap(Swap { leaving: a1, newcomer: c3 }) fails :ineligible
  expect recovering.begin_swap(swap_c2) fails :recovering
  expect recovering.abandon_swap() fails :recovering
}

fn Writer.hear_call(edit self, nodes: [NodeId]) {
  for node in nodes { @hear_present(node, @roll_call()) }
}

test "a rebuild is ready just when three members that stay have answered" {
  answering = [a1, a2, b1, b2, c1, c2, c3].filter(_ => each(false, true))
  var writer = Writer.founding()
  writer.order_rebuild([a1, b1, a1])
  writer.hear_call(answering + answering)
  expect writer.is_ready_to_rebuild() == ([a2, b2, c1, c2].count(node => answering.has(node)) >= 3)
}

test "during a swap, a rebuild needs three answers from each set" {
  (first, second) = each((c2, c3), (c3, c2))
  var writer = ready_to_finish()
  writer.order_rebuild([a1, a2, b1])
  writer.hear_call([b2, c1, first])
  expect not writer.is_ready_to_rebuild()
  writer.hear_call([second])
  expect writer.is_ready_to_rebuild()
}

test "answers to an earlier order, or to another writer, don't move a rebuild on" {
  var writer = Writer.founding()
  writer.order_rebuild([a1])
  earlier = writer.roll_call()
  writer.hear_call([b1, b2])
  if each(false, true) { writer.abandon() }
  writer.order_rebuild([a1])
  for node in [b1, b2, c1, c2] {
    writer.hear_present(node, earlier)
    writer.hear_present(node, RollCall { ..writer.roll_call(), epoch: 2 })
  }

  writer.hear_call([c1, c2])
  expect not writer.is_ready_to_rebuild()
}

test "a rebuild waits for the three that answer to have the writer's manifest" {
  var writer = recovered()
  writer.order_rebuild([a1])
  writer.hear_call([b1, b2, c1])
  _ = writer.hear_from([a1, b1, b2], [])
  expect not writer.is_ready_to_rebuild()
  _ = writer.hear_from([c1], [])
  expect writer.is_ready_to_rebuild()
}

test "a pending rebuild holds up no group and no swap, even on answers from before it" {
  var writer = swapping(), out = Outbox {}
  writer.write_groups([1])
  late = Receipt { version: writer.manifest.version, holdings: Holdings { complete: 2 } }
  writer.order_rebuild([a1])
  for node in [a1, a2, b1, b2] { writer.hear(node, late, edit out) }
  expect out.events == [:swapped(:begun, swap_c2), :acknowledged(2, 2)]
}

test "the roll is only called for the nodes that stay, until they answer" {
  var writer = ready_to_finish(), out = Outbox {}
  writer.order_rebuild([a1, a2])
  writer.hear_call([b1, c1, c2])
  writer.resend(edit out)
  expect out.letters == [b2, c3].map(node => Letter.request(node, :call(writer.roll_call())))
}

// Orders a rebuild, has every member answer, and goes ahead with it.
fn Writer.rebuild(edit self, pairs: [(NodeId, NodeId)]) {
  var out = Outbox {}
  @order_rebuild(pairs.map(pair => pair.0))
  @hear_call(@manifest.membership.nodes())
  _ = @hear_from(@manifest.membership.nodes(), [])
  @give_up(swaps_of(pairs), edit out)
}

// Record 1 is acknowledged and record 2 is waiting. Then a1, a2 and b1 are given up.
fn rebuilding() -> Writer {
  var writer = having_written([1, 1])
  _ = writer.hear_from([a1, a2, b1, b2], [1])
  writer.rebuild([(a1, a3), (a2, a4), (b1, b3)])
  writer
}

test "after going ahead, a group and all before it need four of the resulting six" {
  var writer = rebuilding()
  expect writer.hear_from([a1, a2, b1, b2, c1, c2], [1, 2]) == []
  expect writer.hear_from([a3], [2]) == []
  expect writer.hear_from([a4], [1]) == [:acknowledged(2, 2)]
}

test "a rebuild is over when four nodes each have every acknowledged record, and four know it" {
  var writer = rebuilding()
  _ = writer.hear_from([a3, a4, b3], [1])
  for node in [a1, b2, c1, c2] { writer.hear_complete(node) }
  expect writer.stage == :rebuilding
  writer.hear_complete(a3)
  _ = writer.hear_from([a1, a3, a4, b3], [])
  expect writer.stage is :ending_rebuild(_) and writer.manifest.former_set() is none
  _ = writer.hear_from([c1], [])
  expect writer.stage == :settled
}

test "no step of a swap is taken until a rebuild is over" {
  var writer = rebuilding()
  if each(false, true) {
    for node in [a3, b2, c1, c2] { writer.hear_complete(node) }
  }

  expect writer.begin_swap(swap_c2) fails :rebuilding
  expect writer.finish_swap() fails :rebuilding
  expect writer.abandon() fails :rebuilding
}

test "a second rebuild needs three answers from the former set, and none from the given up" {
  var writer = rebuilding()
  if each(false, true) {
    for node in [a3, b2, c1, c2] { writer.hear_complete(node) }
  }

  writer.order_rebuild([a3])
  writer.hear_call([a1, a2, b1, a4, b3, b2, c1])
  _ = writer.hear_from([a1, a2, b1, b2, c1, c2], [])
  expect not writer.is_ready_to_rebuild()
  writer.hear_call([c2])
  expect writer.is_ready_to_rebuild()
  writer.rebuild([(a3, a5)])
  expect writer.manifest.membership.nodes() == [a5, a4, b3, b2, c1, c2]
}

test "a rebuild during a recovery is only over after the cut is final" {
  var writer = recovered()
  writer.rebuild([(a1, a3), (a2, a4), (b1, b3)])
  for node in [a1, b2, c1, c2] { writer.hear_complete(node) }
  expect writer.write_groups([1]) fails :recovering
  expect writer.hear_from([a3], [1, 2]) == [:cut_is_final(2)]
  expect writer.stage == :rebuilding
  writer.hear_complete(a3)
  expect writer.stage is :ending_rebuild(_)
}

test "a rebuild abandons a swap, unless its finish has gone ahead" {
  (is_finished, sixth) = each((false, c2), (true, c3))
  var writer = ready_to_finish()
  if is_finished {
    writer.finish_swap()
    _ = writer.hear_from([a1, a2, b1, c3], [])
  }

  writer.rebuild([(c1, c4)])
  expect writer.manifest.membership.nodes() == [a1, a2, b1, b2, c4, sixth]
}
