// Helpers for the tests of the writer's parts.
import ./samples { a1, a2, b1, b2, c1, c2, c3, gave_up, record }

fn Writer.write_groups(edit self, sizes: [Size]) {
  var out = Outbox {}
  for size in sizes {
    @write(List.filled(size, Reading { pile: 1, value: 0 }), edit out)
  }
}

fn having_written(sizes: [Size]) -> Writer {
  var writer = Writer.founding()
  writer.write_groups(sizes)
  writer
}

// Has each of the nodes report that it has the writer's manifest, and these positions.
fn Writer.hear_from(edit self, nodes: [NodeId], positions: [Int]) -> List<Event> {
  var out = Outbox {}
  receipt = Receipt { version: @manifest.version, holdings: Holdings { beyond: Set.of(positions) } }
  for node in nodes { @hear(node, receipt, edit out) }
  out.events
}

fn Writer.hear_complete(edit self, node: NodeId) {
  var out = Outbox {}
  @hear(
    node,
    Receipt { version: @manifest.version, holdings: Holdings { complete: @log.size } },
    edit out,
  )
}

// A writer whose recovery found records 1 and 2.
fn recovered() -> Writer {
  var search = recovery.Recovery.new(2, [], gave_up([]))
  whole_log = Batch { manifest: Manifest.founding(), records: [record(1, 1), record(1, 2)] }
  for node in [a1, b1, c1] { search.hear(node, 2, whole_log) }
  Writer.after_recovery(search.finding() else panic("three have answered"))
}

const swap_c2 = Swap { leaving: c2, newcomer: c3 }

// Record 1 was acknowledged on the doubtful node's word, and then the swap was begun.
fn swapping() -> Writer {
  var writer = having_written([1])
  _ = writer.hear_from([a1, a2, b1, c2], [1])
  writer.begin_swap(swap_c2)
  writer
}

// Every node has reported the swap and record 1, and the writer can be told to finish.
fn ready_to_finish() -> Writer {
  var writer = swapping()
  for node in [a1, a2, b1, b2, c1, c2, c3] { writer.hear_complete(node) }
  writer
}
