// Runs the rules against a worse world than the simulator's. Old writers never stop, partitions
// keep moving, and a letter may arrive at any later time, more than once. The checks are the spec's
// words.
import random { Rng }
import ./membership { Membership, NodeId, Swap }
import ./messages { Letter, Outbox }
import ./node { Node }
import ./records { Reading, Record }
import ./recovery { Recovery }
import ./session { Session }
import ./writer { Writer }

// Some faults need a long calm and others a storm, so each world draws its own odds.
data Odds { restart: F64, reach: F64, arrival: F64, gossip: F64 }

type World { nodes: Map<NodeId, Node>, sessions: List<Session>, out: Outbox, odds: Odds, rng: Rng }

fn World.new(take rng: Rng) -> World {
  odds = Odds {
    restart: 0.02 + 0.2 * rng.float(),
    reach: 0.6 + 0.4 * rng.float(),
    arrival: 0.5 + 0.5 * rng.float(),
    gossip: 0.3 * rng.float().powi(3),
  }

  nodes = Map.of(Membership.founding().nodes(), id => (id, Node.new(id)))
  World { nodes, sessions: [:writing(Writer.founding())], out: Outbox {}, odds, rng }
}

fn World.next_recovery(self) -> Session {
  :recovering(Recovery.new(@sessions.size + 1, @nodes.keys()))
}

// One of the last two writers does something, or another one starts.
fn World.act(edit self) {
  if @rng.chance(@odds.restart) { @sessions.push(@next_recovery()) }
  at = max(@sessions.size - 1 - @rng.below(3) / 2, 0)
  :writing(active) = edit @sessions[at] else return
  match @rng.below(8) {
    0 | 1 => {
      doubtful = active.manifest.membership.old_set[@rng.below(6)]
      newcomer = NodeId { site: doubtful.site, number: @nodes.size }
      active.begin_swap(Swap { doubtful, newcomer })
      @nodes[newcomer] = Node.new(newcomer)
    }
    2 | 3 => active.finish_swap()
    4 => active.abandon_swap()
    else => {
      // Each reading counts the ones after it, so a check can tell where a group really ends.
      size = @rng.between(1, 3)
      active.write(
        List.filled_by(size, pile => Reading { pile, value: size - pile - 1 }),
        edit @out,
      )
    }
  }
}

fn World.deliver(edit self, letter: Letter) {
  match letter {
    :request(to, request) => @nodes[to].hear_writer(request, edit @out)
    :reply(from, reply) => for edit running in @sessions { running.hear(from, reply, edit @out) }
    :gossip(from, to, gossip) => @nodes[to].hear_peer(from, gossip, edit @out)
  }
}

// Delivers some of the letters within a random part of the network. The rest wait, or are lost.
fn World.exchange(edit self) {
  reached = @nodes.keys().filter(_ => @rng.chance(@odds.reach))
  for running in @sessions.last_items(2) { running.resend(edit @out) }
  for id in reached {
    if @rng.chance(@odds.gossip) { @nodes[id].gossip(@rng.below(30), edit @out) }
  }

  var late = List<Letter>()
  while not @out.letters.is_empty() {
    letter = @out.letters.swap_remove(@rng.below(@out.letters.size))
    can_arrive = match letter {
      :request(id, _) | :reply(id, _) | :gossip(_, id, _) =>
        reached.has(id) and @rng.chance(@odds.arrival)
    }

    if can_arrive { @deliver(letter) }
    if @rng.chance(if can_arrive { 0.1 } else { 0.4 }) { late.push(letter) }
  }

  @out = Outbox { letters: late }
}

// What a recovery would find now, if the nodes answered in a random order.
fn World.trial_recovery(edit self) -> List<Record> {
  var trial = @next_recovery(), order = @nodes.values()
  @rng.shuffle(edit order)
  for edit asked in order {
    var out = Outbox {}
    asked.hear_writer(:fence(@sessions.size + 1), edit out)
    some(:reply(from, reply)) = out.letters.pop() else panic("a node answers a new fence")
    trial.hear(from, reply, edit out)
    if trial is :writing(active) { return active.log }
  }

  panic("all of the nodes are a quorum")
}

fn check_later_log(earlier: Writer, later: [Record]) {
  expect later.first_items(earlier.durable) == earlier.log[..earlier.durable]
  expect later.is_empty() or later[later.size - 1].reading.value == 0
  if earlier.stage is :sealing { return }
  for at, record in later {
    if record.epoch < earlier.manifest.epoch() { expect earlier.log.get(at) == record }
  }
}

fn World.check(edit self) {
  trials = List.filled_by(4, _ => @trial_recovery())
  for at, running in @sessions {
    :writing(earlier) = running else continue
    for found in trials { check_later_log(earlier, found) }
    for next in @sessions[at + 1..] {
      if next is :writing(later) { check_later_log(earlier, later.log) }
    }

    for record in earlier.log[..earlier.durable] {
      expect earlier.manifest.membership.old_set.count(
        id => @nodes[id].log.get(record.position) == record
      ) >= 4
    }
  }
}

test "acknowledged groups stay, and cut records stay gone, whatever the order of letters" (
  seed: u64,
) {
  for index in 0..12 {
    var world = World.new(random.stream(seed, index))
    for _ in 0..50 {
      world.act() catch writer.Refusal(_) {}
      world.exchange()
      world.check()
    }
  }
}
