import ./records { Record }
import ./samples { a1, a2, fence, record }

fn first_epoch(held: [Record]) -> Batch { Batch { manifest: Manifest.founding(), records: held } }

// A batch from after a recovery that kept only record 1.
fn second_epoch(held: [Record]) -> Batch {
  Batch { manifest: Manifest.founding().after_recovery(2, 1), records: held }
}

fn Node.told(edit self, request: Request) -> Outbox {
  var out = Outbox {}
  @hear_writer(request, edit out)
  out
}

fn holding(id: NodeId, batch: Batch) -> Node {
  var node = Node.new(id)
  _ = node.told(:store(batch))
  node
}

test "a node stores a record beyond a hole, and says so" {
  var node = holding(a1, first_epoch([record(1, 1)]))
  holdings = Holdings { complete: 1, beyond: Set.of([3]) }
  expect node.told(:store(first_epoch([record(1, 3)]))).letters
    == [:reply(a1, :stored(Receipt { version: Manifest.founding().version, holdings }))]
}

test "a fenced node hands over its log, and ignores older writers" {
  var node = holding(a1, first_epoch([record(1, 2)]))
  expect node.told(fence(3)).letters == [:reply(a1, :fenced(3, first_epoch([record(1, 2)])))]
  expect node.told(:store(first_epoch([record(1, 1)]))) == Outbox {}
  expect node.told(fence(2)) == Outbox {}
  expect node.log.records() == [record(1, 2)]
}

test "a node answers a roll call, unless it has fenced that writer out" {
  var node = holding(a1, second_epoch([]))
  call = messages.RollCall { epoch: 2, number: 7 }
  expect node.told(:call(call)).letters == [:reply(a1, :present(call))]
  expect node.told(:call(messages.RollCall { ..call, epoch: 1 })) == Outbox {}
}

test "a node's whole groups end before the group that has its first hole" {
  // The groups are 1-2, 3-5 and 6.
  written = [1, 2, 3, 4, 5, 6].map(position => record(1, position, position is 2 | 5 | 6))
  (hole, point) = each((1, 0), (2, 0), (3, 2), (4, 2), (5, 2), (6, 5), (7, 6))
  node = holding(a1, first_epoch(written.filter(held => held.position != hole)))
  expect node.whole_groups(Manifest.founding()) == written[..point]
}

test "a node's whole groups leave out what's cut off, and not what was written there since" {
  cut = second_epoch([]).manifest
  late = holding(a1, first_epoch([record(1, 1), record(1, 2), record(1, 3)]))
  expect late.whole_groups(cut) == [record(1, 1)]
  current = holding(a2, second_epoch([record(1, 1), record(2, 2)]))
  expect current.whole_groups(cut) == [record(1, 1), record(2, 2)]
}
