import ../samples { a1, a2, a3, a4, a5, b1, b2, b3, c1, c2, c3, c4, swaps_of }

fn Writer.hear_call(edit self, nodes: [NodeId]) {
  for node in nodes { @hear_present(node, @roll_call()) }
}

test "a rebuild is ready just when three members that stay have answered" {
  answering = [a1, a2, b1, b2, c1, c2, c3].filter(_ => each(false, true))
  var writer = Writer.founding()
  writer.order_rebuild([a1, b1, a1])
  writer.hear_call(answering + answering)
  expect writer.is_ready_to_rebuild() == ([a2, b2, c1, c2].count(node => answering.has(node)) >= 3)
}

test "during a swap, a rebuild needs three answers from each set" {
  (first, second) = each((c2, c3), (c3, c2))
  var writer = ready_to_finish()
  writer.order_rebuild([a1, a2, b1])
  writer.hear_call([b2, c1, first])
  expect not writer.is_ready_to_rebuild()
  writer.hear_call([second])
  expect writer.is_ready_to_rebuild()
}

test "answers to an earlier order, or to another writer, don't move a rebuild on" {
  var writer = Writer.founding()
  writer.order_rebuild([a1])
  earlier = writer.roll_call()
  writer.hear_call([b1, b2])
  if each(false, true) { writer.abandon() }
  writer.order_rebuild([a1])
  for node in [b1, b2, c1, c2] {
    writer.hear_present(node, earlier)
    writer.hear_present(node, RollCall { ..writer.roll_call(), epoch: 2 })
  }

  writer.hear_call([c1, c2])
  expect not writer.is_ready_to_rebuild()
}

test "a rebuild waits for the three that answer to have the writer's manifest" {
  var writer = recovered()
  writer.order_rebuild([a1])
  writer.hear_call([b1, b2, c1])
  _ = writer.hear_from([a1, b1, b2], [])
  expect not writer.is_ready_to_rebuild()
  _ = writer.hear_from([c1], [])
  expect writer.is_ready_to_rebuild()
}

test "a pending rebuild holds up no group and no swap, even on answers from before it" {
  var writer = swapping(), out = Outbox {}
  writer.write_groups([1])
  late = Receipt { version: writer.manifest.version, holdings: Holdings { complete: 2 } }
  writer.order_rebuild([a1])
  for node in [a1, a2, b1, b2] { writer.hear(node, late, edit out) }
  expect out.events == [:swapped(:begun, swap_c2), :acknowledged(2, 2)]
}

test "the roll is only called for the nodes that stay, until they answer" {
  var writer = ready_to_finish(), out = Outbox {}
  writer.order_rebuild([a1, a2])
  writer.hear_call([b1, c1, c2])
  writer.resend(edit out)
  expect out.letters == [b2, c3].map(node => Letter.request(node, :call(writer.roll_call())))
}

// Orders a rebuild, has every member answer, and goes ahead with it.
fn Writer.rebuild(edit self, pairs: [(NodeId, NodeId)]) {
  var out = Outbox {}
  @order_rebuild(pairs.map(pair => pair.0))
  @hear_call(@manifest.membership.nodes())
  _ = @hear_from(@manifest.membership.nodes(), [])
  @give_up(swaps_of(pairs), edit out)
}

// Record 1 is acknowledged and record 2 is waiting. Then a1, a2 and b1 are given up.
fn rebuilding() -> Writer {
  var writer = having_written([1, 1])
  _ = writer.hear_from([a1, a2, b1, b2], [1])
  writer.rebuild([(a1, a3), (a2, a4), (b1, b3)])
  writer
}

test "after going ahead, a group and all before it need four of the resulting six" {
  var writer = rebuilding()
  expect writer.hear_from([a1, a2, b1, b2, c1, c2], [1, 2]) == []
  expect writer.hear_from([a3], [2]) == []
  expect writer.hear_from([a4], [1]) == [:acknowledged(2, 2)]
}

test "a rebuild is over when four nodes each have every acknowledged record, and four know it" {
  var writer = rebuilding()
  _ = writer.hear_from([a3, a4, b3], [1])
  for node in [a1, b2, c1, c2] { writer.hear_complete(node) }
  expect writer.stage == :rebuilding
  writer.hear_complete(a3)
  _ = writer.hear_from([a1, a3, a4, b3], [])
  expect writer.stage is :ending_rebuild(_) and writer.manifest.former_set() is none
  _ = writer.hear_from([c1], [])
  expect writer.stage == :settled
}

test "no step of a swap is taken until a rebuild is over" {
  var writer = rebuilding()
  if each(false, true) {
    for node in [a3, b2, c1, c2] { writer.hear_complete(node) }
  }

  expect writer.begin_swap(swap_c2) fails :rebuilding
  expect writer.finish_swap() fails :rebuilding
  expect writer.abandon() fails :rebuilding
}

test "a second rebuild needs three answers from the former set, and none from the given up" {
  var writer = rebuilding()
  if each(false, true) {
    for node in [a3, b2, c1, c2] { writer.hear_complete(node) }
  }

  writer.order_rebuild([a3])
  writer.hear_call([a1, a2, b1, a4, b3, b2, c1])
  _ = writer.hear_from([a1, a2, b1, b2, c1, c2], [])
  expect not writer.is_ready_to_rebuild()
  writer.hear_call([c2])
  expect writer.is_ready_to_rebuild()
  writer.rebuild([(a3, a5)])
  expect writer.manifest.membership.nodes() == [a5, a4, b3, b2, c1, c2]
}

test "a rebuild during a recovery is only over after the cut is final" {
  var writer = recovered()
  writer.rebuild([(a1, a3), (a2, a4), (b1, b3)])
  for node in [a1, b2, c1, c2] { writer.hear_complete(node) }
  expect writer.write_groups([1]) fails :recovering
  expect writer.hear_from([a3], [1, 2]) == [:cut_is_final(2)]
  expect writer.stage == :rebuilding
  writer.hear_complete(a3)
  expect writer.stage is :ending_rebuild(_)
}

test "a rebuild abandons a swap, unless its finish has gone ahead" {
  (is_finished, sixth) = each((false, c2), (true, c3))
  var writer = ready_to_finish()
  if is_finished {
    writer.finish_swap()
    _ = writer.hear_from([a1, a2, b1, c3], [])
  }

  writer.rebuild([(c1, c4)])
  expect writer.manifest.membership.nodes() == [a1, a2, b1, b2, c4, sixth]
}
