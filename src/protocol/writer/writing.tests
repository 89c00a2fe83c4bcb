import ../samples { a1, a2, b1, b2, c1, c2 }

test "the fourth different node's receipt acknowledges a group, once" {
  var writer = having_written([2])
  expect writer.hear_from([a1, a2, b1, b1], [1, 2]) == []
  expect writer.hear_from([c2], [1, 2]) == [:acknowledged(1, 2)]
  expect writer.hear_from([c1], [1, 2]) == []
}

test "a group waits for all of its records, which may be on different nodes" {
  var writer = having_written([2])
  expect writer.hear_from([a1, a2, b1, b2], [1]) == []
  expect writer.hear_from([b1, b2, c1, c2], [2]) == [:acknowledged(1, 2)]
}

test "a group waits for every earlier record" {
  var writer = having_written([1, 2])
  expect writer.hear_from([a1, a2, b1, b2, c1, c2], [2, 3]) == []
  expect writer.hear_from([a1, a2, b1, b2], [1]) == [:acknowledged(1, 1), :acknowledged(2, 3)]
}

test "a receipt from another epoch doesn't count" {
  var writer = having_written([1]), out = Outbox {}
  receipt = Receipt {
    version: Version { epoch: 2, revision: 0 },
    holdings: Holdings { complete: 1 },
  }

  for node in [a1, a2, b1, b2] { writer.hear(node, receipt, edit out) }
  expect writer.covered == 0
}

test "writing resumes once four nodes have the cut, and each record that was kept" {
  var writer = recovered()
  expect writer.hear_from([a1, b1, c1], [1, 2]) == []
  expect writer.hear_from([c2], [1]) == []
  expect writer.write_groups([1]) fails :recovering
  expect writer.hear_from([c2], [2]) == [:cut_is_final(2)]
  writer.write_groups([1])
  expect writer.hear_from([a1, b1, c1, c2], [3]) == [:acknowledged(3, 3)]
}
