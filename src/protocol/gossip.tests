import random
import ./samples { a1, a2, a3, b1, b2, c1, c2, c3, gave_up, record }

// Runs one exchange with the peer that this node asks first.
fn Node.ask(edit self, peer: Node) -> List<messages.Event> {
  var out = Outbox {}, own_cache = GapCache.new(), peer_cache = GapCache.new()
  @ask_peer(0, edit own_cache, edit out)
  while out.letters.pop() is some(:gossip(from, to, gossip)) {
    expect to == if gossip is :ask(_, _) { peer.id } else { @id }
    match gossip {
      :ask(version, gaps) => peer.answer_peer(from, version, gaps, edit peer_cache, edit out)
      :offer(batch) => @take_offer(from, batch, edit out)
    }
  }

  out.events
}

test "a member asks each peer in turn, and an outsider asks nobody" {
  var out = Outbox {}
  for id in [b1, c3] {
    var cache = GapCache.new()
    for turn in 0..6 { Node.new(id).ask_peer(turn, edit cache, edit out) }
  }

  asked =
    out.letters.filter_map(letter => if letter is :gossip(_, to, _) { some(to) } else { none })
  expect asked == [b2, c1, c2, a1, a2, b2]
}

test "gossip fills a hole" {
  var node = holding(a1, first_epoch([record(1, 1), record(1, 3)]))
  peer = holding(a2, first_epoch([record(1, 2), record(1, 3)]))
  expect node.ask(peer) == [:filled(a1, a2, [2])]
  expect node.log.complete == 3
}

test "a late node can't hand on a record that was cut off" {
  var node = holding(a1, second_epoch([record(1, 1)]))
  late = holding(a2, first_epoch([record(1, 1), record(1, 2)]))
  expect node.ask(late) == [:refused(a1, [2])]
  expect node.log.records() == [record(1, 1)]
}

test "a late node learns of a cut from a peer, and takes the new record in its place" {
  var late = holding(a1, first_epoch([record(1, 1), record(1, 2)]))
  peer = holding(a2, second_epoch([record(1, 1), record(2, 2)]))
  expect late.ask(peer) == [:dropped(a1, [2])]
  expect late.ask(peer) == [:filled(a1, a2, [2])]
  expect late.log.records() == [record(1, 1), record(2, 2)]
}

test "a node takes nothing from one that either of them knows to have been given up" {
  rebuilding = Manifest.founding().giving_up(gave_up([(a2, a3)])) else panic("a2 is a member")
  (own, offered) = each((rebuilding, Manifest.founding()), (Manifest.founding(), rebuilding))
  var node = holding(a1, Batch { manifest: own, records: [] }), out = Outbox {}
  offer = Batch { manifest: offered, records: [record(1, 1)] }
  node.take_offer(a2, offer, edit out)
  expect out == Outbox {} and node.log.records() == []
  node.take_offer(b1, offer, edit out)
  expect out.events == [:filled(a1, b1, [1])]
}

test "a node that knows it has been given up offers no records" {
  rebuilding = Manifest.founding().giving_up(gave_up([(a2, a3)])) else panic("a2 is a member")
  node = holding(a2, Batch { manifest: rebuilding, records: [record(1, 1)] })
  var cache = GapCache.new(), out = Outbox {}
  node.answer_peer(a1, Manifest.founding().version, SparseLog.new().gaps(), edit cache, edit out)
  expect out.letters == [:gossip(a2, a1, :offer(Batch { manifest: rebuilding, records: [] }))]
}

test "a node offers just what was asked for, however the logs change and the letters come late" (
  seed: Int,
) {
  var nodes = [a1, a2, b1].map(id => Node.new(id)), asks = Outbox {}, rng = random.new(seed)
  var caches = nodes.map(_ => GapCache.new())
  for _ in 0..200 {
    held = [record(1, rng.between(1, 30))]
    batch = if rng.chance(0.02) { second_epoch([]) } else { first_epoch(held) }
    if rng.chance(0.3) { _ = nodes[rng.below(3)].told(:store(batch)) }
    asker = rng.between(1, 2)
    nodes[asker].ask_peer(0, edit caches[asker], edit asks)
    some(:gossip(peer, _, :ask(version, gaps))) =
      rng.choice(asks.letters.last_items(5)) else panic("a member asks every turn")

    var out = Outbox {}
    nodes[0].answer_peer(peer, version, gaps, edit caches[0], edit out)
    lacked = nodes[0].log.records()
      .filter(own => own.position > gaps.highest or gaps.holes.value.has(own.position))
    match out.letters.first() {
      some(:gossip(_, _, :offer(offered))) => expect offered.records == lacked
      else => expect lacked == []
    }
  }
}
