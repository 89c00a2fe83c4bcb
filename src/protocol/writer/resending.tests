import ../samples { a1, a2, b1, b2, c1, c2 }

test "before a stall, only a record with no quorum is sent again, to the nodes that lack it" {
  var writer = having_written([1, 1]), out = Outbox {}
  _ = writer.hear_from([a1, a2, b1, b2], [1])
  _ = writer.hear_from([a1, a2, c1], [2])
  writer.resend(edit out)
  var resent = List<(NodeId, Int)>()
  for letter in out.letters {
    :request(node, :store(batch)) = letter else panic("a writer only asks nodes to store")
    for record in batch.records { resent.push((node, record.position)) }
  }

  expect resent == [(b1, 2), (b2, 2), (c2, 2)]
}
