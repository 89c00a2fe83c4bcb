// Drives a world at random, with rival writers, partitions that keep moving, and letters that come
// late and more than once. The checks are the spec's words, and share nothing with the claims.
import random { Rng }
import ../protocol/membership { Membership }
import ../protocol/records { Reading, Record }

// Some faults need a long calm and others a storm, so each world draws its own odds.
data Odds { restart: F64, reach: F64, arrival: F64, gossip: F64, rebuild: F64 = 0.0 }

type Adversary {
  world: World,
  in_flight: List<Size> = [],  // These are indexes into the world's letters.
  collected: Size = 0,         // How many of those have been put in flight.
  destroyed: Set<NodeId> = Set(),
  cut_off: List<NodeId> = [],  // These stay out of reach for several turns.
  odds: Odds,
  rng: Rng,
}

fn Adversary.new(take rng: Rng) -> Adversary {
  odds = Odds {
    restart: 0.02 + 0.2 * rng.float(),
    reach: 0.6 + 0.4 * rng.float(),
    arrival: 0.5 + 0.5 * rng.float(),
    gossip: 0.3 * rng.float().powi(3),
  }

  var world = World.new()
  for id in Membership.founding().nodes() { world.add_node(id) }
  Adversary { world, odds, rng }
}

fn Adversary.survivors(self) -> List<Node> {
  @world.nodes.values().filter(node => not @destroyed.has(node.id))
}

// The members, by the newest manifest that has survived.
fn Adversary.members(self) -> Membership {
  survivors = @survivors()
  (survivors.max_by(node => node.manifest.version) else panic("some survive")).manifest.membership
}

// How many nodes are left of the set that has lost more.
fn Adversary.members_left(self) -> Int {
  members = @members()
  min(
    members.old_set.count(id => not @destroyed.has(id)),
    members.new_set.count(id => not @destroyed.has(id)),
  )
}

// Unlike a storm, it doesn't wait for a writer to be settled. So a manifest that's still on its way
// may name fewer survivors than `spared`.
fn Adversary.destroy(edit self, spared: Int) {
  id = @rng.choice(@world.nodes.keys()) else panic("there are nodes")
  if @members_left() > spared or not @members().has(id) { @destroyed.add(id) }
}

// One of the last two writers does something, or another one starts.
fn Adversary.act(edit self) {
  if @rng.chance(@odds.restart) { @world.start_writer(@world.nodes.keys()) }
  at = max(@world.sessions.size - 1 - @rng.below(3) / 2, 0)
  :writing(active) = @world.sessions[at] else return
  if @odds.rebuild > 0.0 and (active.stage is :finalizing_cut or @rng.chance(@odds.rebuild)) {
    members = active.manifest.membership.old_set
    silent = members.filter(id => @cut_off.has(id))
    if active.pending is some(order) and order.leaving.all(id => silent.has(id)) { return }
    named = @rng.sample(
      if silent.is_empty() { members[..] } else { silent[..] },
      @rng.between(1, max(silent.size, 1)),
    )
    @world.order(at, :rebuild(named))
    return
  }

  match @rng.below(8) {
    0 | 1 => {
      set = active.manifest.membership.old_set
      leaving = set.first_where(id => @destroyed.has(id)) else set[@rng.below(6)]
      newcomer = NodeId { site: leaving.site, number: @world.nodes.size }
      @world.order(at, :begin_swap(Swap { leaving, newcomer }))
      @world.add_node(newcomer)
    }
    2 | 3 => @world.order(at, :finish_swap)
    4 => @world.order(at, :abandon)
    else => {
      // Each reading counts the ones after it, so a check can tell where a group really ends.
      size = @rng.between(1, 3)
      @world.order(at, :write(List.filled_by(size, pile => Reading {
        pile,
        value: size - pile - 1,
      })))
    }
  }
}

// Takes any one of the letters in flight.
fn Adversary.pick_letter(edit self) -> Size? {
  for index in @collected..@world.letters.size { @in_flight.push(index) }
  @collected = @world.letters.size
  if @in_flight.is_empty() { return none }
  @in_flight.swap_remove(@rng.below(@in_flight.size))
}

// Every session hears a reply, even if its sender has since been destroyed.
fn Adversary.deliver(edit self, letter: Size) {
  match @world.letters[letter] {
    :reply(_, _) => for listener in 0..@world.sessions.size { @world.deliver(letter, listener) }
    :request(to, _) | :gossip(_, to, _) => if not @destroyed.has(to) { @world.deliver(letter, 0) }
  }
}

fn Adversary.go_ahead(edit self) {
  some(:writing(active)) = @world.sessions.last() else return
  some(order) = active.pending else return
  if not active.is_ready_to_rebuild() { return }
  swaps = List.filled_by(order.leaving.size, at => Swap {
    leaving: order.leaving[at],
    newcomer: NodeId { site: order.leaving[at].site, number: @world.nodes.size + at },
  })

  @world.give_up(swaps)
  for swap in swaps { @world.add_node(swap.newcomer) }
  if @rng.chance(2.0 * @odds.restart) { @world.start_writer(@world.nodes.keys()) }
}

// Delivers some of the letters within a random part of the network. The rest wait, or are lost.
fn Adversary.exchange(edit self) {
  reached = @world.nodes.keys().filter(id => @rng.chance(@odds.reach) and not @cut_off.has(id))
  starts = @world.sessions.size
  for at in max(starts - 2, 0)..starts { @world.resend(at) }
  for id in reached {
    if not @destroyed.has(id) and @rng.chance(@odds.gossip) { @world.gossip(id, @rng.below(30)) }
  }

  var late = List<Size>()
  while @pick_letter() is some(letter) {
    can_arrive = match @world.letters[letter] {
      :request(id, _) | :reply(id, _) | :gossip(_, id, _) =>
        reached.has(id) and @rng.chance(@odds.arrival)
    }

    if @rng.chance(0.03) { @world.lose_record(letter, @rng.between(1, 20)) }
    if can_arrive { @deliver(letter) }
    @go_ahead()
    if @rng.chance(if can_arrive { 0.1 } else { 0.4 }) { late.push(letter) }
  }

  @in_flight = late
}

// What a recovery would find now, if the survivors answered in a random order.
fn Adversary.trial_recovery(edit self) -> List<Record>? {
  epoch = @world.sessions.size + 1
  var trial = Session.recovering(Recovery.new(epoch, [], @world.given_up())), order = @survivors()
  @rng.shuffle(edit order)
  for edit asked in order {
    var out = Outbox {}
    asked.hear_writer(:fence(epoch, @world.given_up()), edit out)
    some(:reply(from, reply)) = out.letters.pop() else panic("a node answers a new fence")
    trial.hear(from, reply, edit out)
    if trial is :writing(active) { return active.log }
  }

  none
}

fn check_later_log(earlier: Writer, later: [Record]) {
  expect later.first_items(earlier.durable) == earlier.log[..earlier.durable]
  expect later.is_empty() or later[later.size - 1].reading.value == 0
  if earlier.stage is :finalizing_cut { return }
  for at, record in later {
    if record.epoch < earlier.manifest.epoch() { expect earlier.log.get(at) == record }
  }
}

// Every later writer keeps to what each earlier one promised, and so would one that started now.
fn Adversary.check_recoveries(edit self) {
  trials = List.filled_by(4, _ => @trial_recovery()).filter_map(found => found)
  expect trials.size == 4 or @members_left() < 3
  for at, running in @world.sessions {
    :writing(earlier) = running else continue
    for found in trials { check_later_log(earlier, found) }
    for next in @world.sessions[at + 1..] {
      :writing(later) = next else continue
      check_later_log(earlier, later.log)
      expect not later.manifest.membership.nodes().any(id => earlier.manifest.given_up.has(id))
    }
  }
}

fn Adversary.check_four_copies(self) {
  for running in @world.sessions {
    :writing(active) = running else continue
    for record in active.log[..active.durable] {
      expect active.manifest.membership.old_set.count(
        id => @world.nodes[id].log.get(record.position) == record
      ) >= 4
    }
  }
}

fn Adversary.take_turn(edit self) {
  @act() catch writer.Refusal(_) {}
  @exchange()
  @check_recoveries()
  @check_four_copies()
}

// Runs a new writer on a network that loses nothing, and says whether it gets a group acknowledged.
fn Adversary.can_write_again(edit self) -> Bool {
  at = @world.sessions.size
  @world.start_writer(@world.nodes.keys())
  @exchange()
  @world.order(at, :write([Reading { pile: 9, value: 0 }])) catch writer.Refusal(_) { return false }
  @exchange()
  @check_recoveries()
  @check_four_copies()
  @world.sessions[at] is :writing(active) and active.log[..active.durable].last()?.reading.pile == 9
}

test "acknowledged groups stay, and cut records stay gone, whatever the order of letters" (
  seed: u64,
) {
  for index in 0..12 {
    var adversary = Adversary.new(random.stream(seed, index))
    for _ in 0..50 { adversary.take_turn() }
  }
}

fn after_destruction(take rng: Rng) -> Adversary {
  var adversary = Adversary.new(rng)
  for turn in 0..50 {
    if adversary.rng.chance(0.15) {
      adversary.destroy(if turn < 45 { 4 } else { 3 })
    }

    adversary.take_turn()
  }

  adversary
}

test "as nodes are destroyed, three survivors of each set recover, and four write again" (
  seed: u64,
) {
  for index in 0..12 {
    var adversary = after_destruction(random.stream(seed, index))
    adversary.odds = Odds { restart: 0.0, reach: 1.0, arrival: 1.0, gossip: 0.0 }
    adversary.exchange()
    if adversary.members_left() >= 4 { expect adversary.can_write_again() }
  }
}

test "those worlds acknowledge, cut and swap, and some lose half of a set" {
  ends = List.filled_by(40, index => after_destruction(random.stream(1, index)))
  expect ends.any(end => end.members_left() == 3)
  expect ends.any(end => {
    some(:writing(last)) = end.world.sessions.last() else return false
    replaced =
      Membership.founding().nodes().count(id => end.destroyed.has(id) and not end.members().has(id))
    was_cut = end.world.sessions.any(
      run => run is :writing(earlier) and last.log.first_items(earlier.log.size) != earlier.log
    )
    replaced >= 2 and was_cut and last.durable > 0
  })
}

// No node is destroyed here, so those that were given up go on answering, gossiping and storing.
fn after_rebuilds(take rng: Rng) -> Adversary {
  var adversary = Adversary.new(rng)
  adversary.odds.rebuild = 0.3 * adversary.rng.float()
  for _ in 0..60 {
    if adversary.rng.chance(0.2) {
      count = if adversary.rng.chance(0.5) { 3 } else { 0 }
      adversary.cut_off = adversary.rng.sample(adversary.members().old_set, count)
    }

    adversary.act() catch writer.Refusal(_) {}
    adversary.exchange()
    adversary.check_recoveries()  // During a rebuild, there needn't be four copies.
  }

  adversary
}

test "rebuilds lose no acknowledged group and bring back no cut record, whoever answers" (
  seed: u64,
) {
  for index in 0..8 {
    var adversary = after_rebuilds(random.stream(seed, index))
    adversary.odds = Odds { restart: 0.0, reach: 1.0, arrival: 1.0, gossip: 1.0 }
    adversary.cut_off = []
    adversary.world.start_writer(adversary.world.nodes.keys())
    for _ in 0..10 { adversary.exchange() }
    expect adversary.can_write_again()
  }
}

test "those worlds rebuild, some before their cut is final" {
  ends = List.filled_by(40, index => after_rebuilds(random.stream(1, index)))
  expect ends.any(end => end.world.given_up().size() >= 6)
  expect ends.any(end => any at in 1..end.world.sessions.size {
    end.world.sessions[at] is :writing(active)
      and active.stage is :finalizing_cut
      and active.manifest.given_up != end.world.sessions[at - 1].given_up()
  })
}
