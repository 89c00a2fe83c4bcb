import ./samples { a1, a2, b1, b2, c1, c2, c3 }

fn swapping() -> Membership {
  Membership.founding().begun(Swap { leaving: c2, newcomer: c3 }) else panic("c3 can replace c2")
}

fn quorums(membership: Membership, nodes: [NodeId]) -> List<Quorum> {
  Quorum.all.filter(quorum => membership.has_quorum(quorum, node => nodes.has(node)))
}

test "a write needs four members, and a recovery three" {
  founding = Membership.founding()
  expect quorums(founding, [a1, a2, b1, c2]) == [:write, :recovery]
  expect quorums(founding, [a1, b1, c1]) == [:recovery]
  expect quorums(founding, [a1, a1, b1, c3]) == []
}

test "during a swap, a quorum has to hold in both sets" {
  expect quorums(swapping(), [a1, a2, b1, b2]) == [:write, :recovery]
  expect quorums(swapping(), [a1, a2, b1, c2, c3]) == [:write, :recovery]
  expect quorums(swapping(), [a1, a2, b1, each(c2, c3)]) == [:recovery]
  expect quorums(swapping(), [a1, a2, c2, c3]) == [:recovery]
  expect quorums(swapping(), [a1, a2, each(c2, c3)]) == []
}

test "a swap can be finished or abandoned" {
  expect swapping().swap() == Swap { leaving: c2, newcomer: c3 }
  expect swapping().nodes() == [a1, a2, b1, b2, c1, c2, c3]
  expect swapping().finished().nodes() == [a1, a2, b1, b2, c1, c3]
  expect swapping().finished().swap() is none
  expect swapping().abandoned() == Membership.founding()
}

test "only an outsider at the same site can replace a member" {
  (leaving, newcomer) = each((a1, c3), (c2, c1), (c2, c2), (c3, c3))
  expect Membership.founding().begun(Swap { leaving, newcomer }) is none
}
