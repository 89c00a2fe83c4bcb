// Drives a world at random, with rival writers, partitions that keep moving, and letters that come
// late and more than once. The checks are the spec's words, and share nothing with the claims.
import random { Rng }
import ../protocol/membership { Membership }
import ../protocol/records { Reading, Record }

// Some faults need a long calm and others a storm, so each world draws its own odds.
data Odds { restart: F64, reach: F64, arrival: F64, gossip: F64 }

type Adversary {
  world: World,
  in_flight: List<Size> = [],  // These are indexes into the world's letters.
  collected: Size = 0,         // How many of those have been put in flight.
  odds: Odds,
  rng: Rng,
}

fn Adversary.new(take rng: Rng) -> Adversary {
  odds = Odds {
    restart: 0.02 + 0.2 * rng.float(),
    reach: 0.6 + 0.4 * rng.float(),
    arrival: 0.5 + 0.5 * rng.float(),
    gossip: 0.3 * rng.float().powi(3),
  }

  var world = World.new()
  for id in Membership.founding().nodes() { world.add_node(id) }
  Adversary { world, odds, rng }
}

// One of the last two writers does something, or another one starts.
fn Adversary.act(edit self) {
  if @rng.chance(@odds.restart) { @world.start_writer(@world.nodes.keys()) }
  at = max(@world.sessions.size - 1 - @rng.below(3) / 2, 0)
  :writing(active) = @world.sessions[at] else return
  match @rng.below(8) {
    0 | 1 => {
      doubtful = active.manifest.membership.old_set[@rng.below(6)]
      newcomer = NodeId { site: doubtful.site, number: @world.nodes.size }
      @world.order(at, :begin_swap(Swap { doubtful, newcomer }))
      @world.add_node(newcomer)
    }
    2 | 3 => @world.order(at, :finish_swap)
    4 => @world.order(at, :abandon_swap)
    else => {
      // Each reading counts the ones after it, so a check can tell where a group really ends.
      size = @rng.between(1, 3)
      @world.order(at, :write(List.filled_by(size, pile => Reading {
        pile,
        value: size - pile - 1,
      })))
    }
  }
}

// Takes any one of the letters in flight.
fn Adversary.pick_letter(edit self) -> Size? {
  for index in @collected..@world.letters.size { @in_flight.push(index) }
  @collected = @world.letters.size
  if @in_flight.is_empty() { return none }
  @in_flight.swap_remove(@rng.below(@in_flight.size))
}

// Every session hears a reply.
fn Adversary.deliver(edit self, letter: Size) {
  listeners = if @world.letters[letter] is :reply(_, _) { @world.sessions.size } else { 1 }
  for listener in 0..listeners { @world.deliver(letter, listener) }
}

// Delivers some of the letters within a random part of the network. The rest wait, or are lost.
fn Adversary.exchange(edit self) {
  reached = @world.nodes.keys().filter(_ => @rng.chance(@odds.reach))
  starts = @world.sessions.size
  for at in max(starts - 2, 0)..starts { @world.resend(at) }
  for id in reached {
    if @rng.chance(@odds.gossip) { @world.gossip(id, @rng.below(30)) }
  }

  var late = List<Size>()
  while @pick_letter() is some(letter) {
    can_arrive = match @world.letters[letter] {
      :request(id, _) | :reply(id, _) | :gossip(_, id, _) =>
        reached.has(id) and @rng.chance(@odds.arrival)
    }

    if can_arrive { @deliver(letter) }
    if @rng.chance(if can_arrive { 0.1 } else { 0.4 }) { late.push(letter) }
  }

  @in_flight = late
}

// What a recovery would find now, if the nodes answered in a random order.
fn Adversary.trial_recovery(edit self) -> List<Record> {
  epoch = @world.sessions.size + 1
  var trial = Session.recovering(Recovery.new(epoch, [])), order = @world.nodes.values()
  @rng.shuffle(edit order)
  for edit asked in order {
    var out = Outbox {}
    asked.hear_writer(:fence(epoch), edit out)
    some(:reply(from, reply)) = out.letters.pop() else panic("a node answers a new fence")
    trial.hear(from, reply, edit out)
    if trial is :writing(active) { return active.log }
  }

  panic("all of the nodes are a quorum")
}

fn check_later_log(earlier: Writer, later: [Record]) {
  expect later.first_items(earlier.durable) == earlier.log[..earlier.durable]
  expect later.is_empty() or later[later.size - 1].reading.value == 0
  if earlier.stage is :sealing { return }
  for at, record in later {
    if record.epoch < earlier.manifest.epoch() { expect earlier.log.get(at) == record }
  }
}

fn Adversary.check(edit self) {
  trials = List.filled_by(4, _ => @trial_recovery())
  for at, running in @world.sessions {
    :writing(earlier) = running else continue
    for found in trials { check_later_log(earlier, found) }
    for next in @world.sessions[at + 1..] {
      if next is :writing(later) { check_later_log(earlier, later.log) }
    }

    for record in earlier.log[..earlier.durable] {
      expect earlier.manifest.membership.old_set.count(
        id => @world.nodes[id].log.get(record.position) == record
      ) >= 4
    }
  }
}

test "acknowledged groups stay, and cut records stay gone, whatever the order of letters" (
  seed: u64,
) {
  for index in 0..12 {
    var adversary = Adversary.new(random.stream(seed, index))
    for _ in 0..50 {
      adversary.act() catch writer.Refusal(_) {}
      adversary.exchange()
      adversary.check()
    }
  }
}
