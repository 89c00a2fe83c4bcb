import ../samples { a1, a2, b1, b2, c1, c2, c3 }

test "during a swap, four nodes of just one set don't acknowledge a group" {
  (first, second) = each((c2, c3), (c3, c2))
  var writer = swapping()
  expect writer.hear_from([a1, a2, b1, b2], [1]) == [:swapped(:begun, swap_c2)]
  writer.write_groups([1])
  expect writer.hear_from([a1, a2, b1, first], [2]) == []
  expect writer.hear_from([second], [2]) == [:acknowledged(2, 2)]
}

test "during a swap, earlier records need a quorum in the new set too" {
  var writer = swapping()
  writer.write_groups([1])
  expect writer.hear_from([a1, a2, b1, b2], [2]) == [:swapped(:begun, swap_c2)]
  expect writer.hear_from([c3], [1]) == [:acknowledged(2, 2)]
}

test "a swap is only finished once it's confirmed, and the newcomer has caught up" {
  var writer = swapping()
  expect writer.finish_swap() fails :unconfirmed
  _ = writer.hear_from([a1, a2, b1, b2], [1])
  expect writer.finish_swap() fails :not_caught_up
  writer.hear_complete(c3)
  writer.finish_swap()
  expect writer.hear_from([a1, a2, b1, c3], []) == []  // That's only three of the old set.
  expect writer.abandon_swap() fails :unconfirmed
  expect writer.hear_from([a1, a2, b1, c2], []) == []
  expect writer.hear_from([c3], []) == [:swapped(:finished, swap_c2)]
}

test "a finish goes ahead just when four nodes of the new set have answered, the newcomer too" {
  answering = [a1, a2, b1, b2, c1, c2, c3].filter(_ => each(false, true))
  var writer = ready_to_finish()
  writer.finish_swap()
  _ = writer.hear_from(answering, [])
  if answering.has(c3) and answering.count(node => node != c2) >= 4 {
    expect writer.manifest.membership.old_set == [a1, a2, b1, b2, c1, c3]
  } else {
    expect writer.stage == :finishing(swap_c2)
  }
}

test "answers from before a finish don't move it on, though they acknowledge groups" {
  var writer = ready_to_finish(), out = Outbox {}
  writer.write_groups([1])
  late = Receipt { version: writer.manifest.version, holdings: Holdings { complete: 2 } }
  writer.finish_swap()
  for node in [a1, a2, b1, b2, c1, c2, c3] { writer.hear(node, late, edit out) }
  expect out.events == [:acknowledged(2, 2)] and writer.stage == :finishing(swap_c2)
}

test "while a finish is pending, a group needs both sets, and then the newcomer needs the group" {
  var writer = ready_to_finish()
  writer.finish_swap()
  writer.write_groups([1])
  expect writer.hear_from([a1, a2, b1, c2], [2]) == []
  expect writer.hear_from([b2], [2]) == [:acknowledged(2, 2)]
  _ = writer.hear_from([c3], [])
  expect writer.stage == :finishing(swap_c2)
  writer.hear_complete(c3)
  expect writer.stage == :confirming(:finished, swap_c2)
}

test "a finish that's abandoned stays so, whatever answers come late" {
  var writer = ready_to_finish(), out = Outbox {}
  writer.finish_swap()
  late = Receipt { version: writer.manifest.version, holdings: Holdings { complete: 1 } }
  writer.abandon_swap()
  for node in [a1, a2, b1, b2, c1, c2, c3] { writer.hear(node, late, edit out) }
  expect out.events == [] and writer.manifest.membership.value == Membership.founding()
  expect writer.hear_from([a1, a2, b1, c2], []) == [:swapped(:abandoned, swap_c2)]
}

test "a swap whose new set has no quorum can be abandoned, and writing goes on" {
  var writer = swapping()
  writer.write_groups([1])
  expect writer.hear_from([a1, a2, b1, c2], [2]) == []
  writer.abandon_swap()
  expect writer.hear_from([a1, a2, b1, c2], [])
    == [:swapped(:abandoned, swap_c2), :acknowledged(2, 2)]
}

test "steps out of turn are refused" {
  var writer = swapping(), idle = Writer.founding(), recovering = recovered()
  expect writer.begin_swap(swap_c2) fails :unconfirmed
  _ = writer.hear_from([a1, a2, b1, b2], [])
  expect writer.begin_swap(swap_c2) fails :already_swapping
  expect idle.finish_swap() fails :not_swapping
  expect idle.abandon_swap() fails :not_swapping
  expect idle.begin_swap(Swap { leaving: a1, newcomer: c3 }) fails :ineligible
  expect recovering.begin_swap(swap_c2) fails :recovering
  expect recovering.abandon_swap() fails :recovering
}
