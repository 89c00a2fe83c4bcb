// Checks what's printed, by reading it as a user would.
import random { Rng }
import ../protocol/manifest { Version }
import ../protocol/membership { Membership, NodeId, NodeSet }
import ../protocol/samples { c1, c2 }
import ./playing { after, groups_on, play, printed_by, told_by, wait_until_given_up }
import ./simulation { Simulation }
import ./storm
import ../transcripts/drawing { follow_script, standing_nodes }
import ../transcripts/reader { Reader }

test "a step of a swap is told even if it's a recovery that settles it" {
  (orders, step) = each(
    ("replace c2", "begun"),
    ("replace c2; wait; finish; wait 20", "finished"),
    ("replace c2; wait; abandon", "abandoned"),
  )

  // The writer crashes just as it sends the step to the nodes.
  var world = Simulation.new(1)
  printed = printed_by(edit world, "{orders}; wait 20; crash writer; wait; start writer; wait")
  expect printed.last_items(2) == [
    "recovery is final: durable point 0, and anything later is cut off",
    "replacement of c2 by c3 is {step}",
  ]
}

test "writing resumes when a finish for a dead newcomer is abandoned" {
  var world = after("write P1=1; wait; replace c2; wait; destroy a c3; finish; wait 1000")
  expect printed_by(edit world, "abandon; write P1=2; wait") == [
    "> abandon",
    "> write P1=2",
    "group 2 is sent",
    "> wait",
    "replacement of c2 by c3 is abandoned",
    "group 2 is acknowledged: durable point 2",
  ]
}

test "a restarted writer can abandon a swap whose newcomer has died, and write again" {
  // In the second case, the swap was never printed as begun.
  begin = each("replace c2; wait", "replace c2; wait 20; crash writer; wait")
  var world = after("write P1=1; wait; {begin}; destroy a c3")
  for _ in 0..each(1, 3) { play(edit world, "crash writer; start writer; wait 1000") }

  expect printed_by(edit world, "abandon; wait; write P1=2; wait") == [
    "> abandon",
    "> wait",
    "recovery is final: durable point 1, and anything later is cut off",
    "replacement of c2 by c3 is abandoned",
    "> write P1=2",
    "group 2 is sent",
    "> wait",
    "group 2 is acknowledged: durable point 2",
  ]
}

test "an abandon during a recovery is told once, and only if it's kept" {
  (time, told) = each((0, "begun"), (20, "abandoned"))
  var world = after("replace c2; wait 20; crash writer; wait; crash a c3; start writer")
  play(edit world, "wait; abandon; wait {time}; crash writer; wait; start a c3")
  printed = printed_by(edit world, "start writer; wait; crash writer; start writer; wait")
  expect printed.filter(line => line.starts_with("replacement"))
    == ["replacement of c2 by c3 is {told}"]
}

// Leaves only these nodes running, and expects a group to be acknowledged after an `abandon`.
fn check_turning_back(take world: Simulation, four: [NodeId], restarts: Int) {
  for id in world.cluster.machines.keys() {
    play(edit world, "{if four.has(id) { "start" } else { "crash" }} {id}")
  }

  play(edit world, "heal")
  for _ in 0..restarts { play(edit world, "crash writer; start writer; wait 30") }

  play(edit world, "wait 60; abandon; wait 60; write P9=9; wait 60")
  expect printed_by(edit world, "read").any(line => line.ends_with(": P9=9"))
}

test "until a finish is taken, any four old members are enough to abandon and write again" (
  seed: Int,
) {
  for index in 0..4 {
    var old_set: NodeSet? = Membership.founding().old_set
    follow_script(seed, index, :without_rebuilds, (step, edit world, edit rng) => {
      if step.took("finish") { old_set = none }
      if step.took("replace") {
        old_set = world.cluster.writer()?.manifest.membership.old_set
      }

      some(set) = old_set else return
      alive = set.filter(id => not world.cluster.is_destroyed(id))
      if step.is_tenth() and alive.size >= 4 {
        check_turning_back(world, rng.sample(alive, 4), rng.below(3))
      }
    })
  }
}

test "three survivors are rebuilt from, and the waiting group is acknowledged" (seed: Int) {
  var world = after("write P1=1; wait; destroy a b1; write P1=2", seed)
  expect told_by(edit world, "rebuild a b1; wait 1000") == [
    "a1 is given up for a3",
    "a2 is given up for a4",
    "b1 is given up for b3",
    "group 2 is acknowledged: durable point 2",
    "rebuild is finished: members a3 a4 b3 b2 c1 c2",
  ]
}

test "nodes are given up in name order, for the next numbers at their sites" {
  var world = Simulation.new(1)
  for number in 2..10 {
    play(edit world, "rebuild a{if number == 2 { 1 } else { number }}; wait")
  }

  expect told_by(edit world, "rebuild b2 a; wait") == [
    "a2 is given up for a11",
    "a10 is given up for a12",
    "b2 is given up for b3",
    "rebuild is finished: members a12 a11 b1 b3 c1 c2",
  ]
}

test "until a rebuild is finished it's shown, and no step of a swap is taken" {
  var world = after("write P1=1; wait; isolate a1; destroy a2; rebuild a b1")
  wait_until_given_up(edit world)
  shown = told_by(edit world, "crash a3 a4 b3; wait; show")
  expect shown[0] == "writer: epoch 1, durable point 1, written to 1, rebuilding"
  expect shown[1] == "members: a3 a4 b3 b2 c1 c2"
  expect shown[3].starts_with("a1    up, isolated, given up  ")
  expect shown[4].starts_with("a2    destroyed  ")
  expect told_by(edit world, "crash writer; show")[0] == "writer: down, rebuilding"
  play(edit world, "start writer; wait")
  expect told_by(edit world, "abandon; finish; replace c1; rebuild a1") == [
    "refused: a rebuild is under way",
    "refused: a rebuild is under way",
    "refused: a rebuild is under way",
    "refused: only a member can be rebuilt",
  ]
  expect told_by(edit world, "rebuild c1; wait; show")[0]
    .ends_with("quorum, rebuilding, rebuild pending")
  expect told_by(edit world, "abandon; start a; wait") == [
    "recovery is final: durable point 1, and anything later is cut off",
    "rebuild is finished: members a3 a4 b3 b2 c1 c2",
  ]
  expect told_by(edit world, "show")[0] == "writer: epoch 2, durable point 1, written to 1"
}

test "a rebuild is taken again when its newcomers die" {
  var world = after("write P1=1; wait; destroy a b1; write P1=2; rebuild a b1")
  wait_until_given_up(edit world)
  expect told_by(edit world, "destroy a b3; wait; rebuild a b3; wait") == [
    "a3 is given up for a5",
    "a4 is given up for a6",
    "b3 is given up for b4",
    "group 2 is acknowledged: durable point 2",
    "rebuild is finished: members a5 a6 b4 b2 c1 c2",
  ]
}

test "a rebuild tells how it leaves a swap, once" {
  (orders, step, sixth) = each(
    ("wait 0; crash c3", "abandoned", "c2"),
    ("wait", "abandoned", "c2"),
    ("wait; crash a b1; abandon", "abandoned", "c2"),
    ("wait; crash a b1; crash writer; start writer; wait; abandon", "abandoned", "c2"),
    ("wait; destroy a c3; finish; wait; crash writer; start writer; wait", "abandoned", "c2"),
    ("wait; finish; wait 39; crash a b1; wait", "finished", "c3"),
    ("wait; finish; wait 39; crash a b1; wait; crash writer; start writer; wait", "finished", "c3"),
  )

  var world = after("write P1=1; wait; replace c2; {orders}; destroy a")
  told = told_by(edit world, "rebuild a; wait; crash writer; start writer; wait")
  expect told.filter(line => not line.starts_with("recovery") and not line.ends_with("begun")) == [
    "replacement of c2 by c3 is {step}",
    "a1 is given up for a3",
    "a2 is given up for a4",
    "rebuild is finished: members a3 a4 b1 b2 c1 {sixth}",
  ]
}

test "given-up nodes that all come back together count for nothing" (seed: Int) {
  // Only they have group 2, and they never hear that they've been given up.
  var world = after("write P1=1; wait; lose 2 b2 c; write P1=2; wait; isolate a b1", seed)
  play(edit world, "wait; rebuild a b1")
  wait_until_given_up(edit world)
  play(edit world, "crash writer; wait; crash b2 c a3 a4 b3; heal; start writer")
  expect told_by(edit world, "wait 1000; show")[0]
    == "writer: epoch 2, waiting for a recovery quorum, rebuilding"
  expect told_by(edit world, "start b2 c; wait; start a b; wait; write P1=3; wait; read") == [
    "recovery reads b2 c1 c2 and finds durable point 1",
    "recovery is final: durable point 1, and anything later is cut off",
    "rebuild is finished: members a3 a4 b3 b2 c1 c2",
    "group 2 is sent",
    "group 2 is acknowledged: durable point 2",
    "group 1: P1=1",
    "group 2: P1=3",
  ]
}

test "a late offer from a given-up node fills no hole" {
  var world = after("lose 1 c2; write P1=1; wait; isolate a b1; wait; rebuild a b1; wait")
  expect not printed_by(edit world, "heal; wait").any(
    line => line.starts_with("c2 fills") and ["a1", "a2", "b1"].any(name => line.ends_with(name))
  )
}

test "no node is given up unless three that stay could have answered since the order" (seed: Int) {
  for index in 0..4 {
    var reached = Set<NodeId>()
    follow_script(seed, index, :with_rebuilds, (step, edit world, edit rng) => {
      reached.extend(step.reached)
      if step.printed.any(line => line.contains("is given up")) {
        sets = step.members_before else panic("only a running writer goes ahead")
        for set in [sets.old_set, sets.new_set] {
          expect set.count(id => reached.has(id) and not world.cluster.given_up.has(id)) >= 3
        }
      }

      // Half of the time, a site is cut off just as the order is taken.
      if step.took("rebuild") {
        reached.clear()
        if rng.chance(0.5) { play(edit world, "isolate {["a", "b", "c"][rng.below(3)]}") }
      }
    })
  }
}

test "wherever in a rebuild the writer crashes, the next one finishes it and loses nothing" {
  loss = each("destroy", "isolate", "crash")
  before = each("wait", "crash writer; start writer; wait", "replace c2; wait")
  for time in 0..160 {
    var world = after("lose 1 c; write P1=1; wait; {before}; {loss} a b1; write P1=2", seed: time)
    var told = told_by(edit world, "heal; isolate a b1; rebuild a b1; wait {time}; crash writer")
    has_gone_ahead = told.has("a1 is given up for a3")
    told += told_by(edit world, "start a b; heal; start writer; wait 1000")
    expect told.count(line => line.starts_with("rebuild is finished"))
      == if has_gone_ahead { 1 } else { 0 }
    expect printed_by(edit world, "read").has("group 1: P1=1")
  }
}

// Orders a rebuild of the members that aren't running, once a writer can take it.
fn rebuild_the_lost(edit world: Simulation) {
  play(edit world, "start writer; wait 60")
  if world.cluster.writer()?.stage is some(:finishing(_)) { play(edit world, "abandon") }
  members = world.cluster.writer()?.manifest.membership.old_set else panic("three can be reached")
  lost = members.filter(id => world.cluster.machines[id].health is not :up)
  if not lost.is_empty() {
    expect printed_by(edit world, "rebuild {lost.map(id => "{id}").join(" ")}").size == 1
  }
}

// Leaves only these nodes running, and expects to write again, whatever befalls the first tries.
fn check_rebuilding(take world: Simulation, survivors: [NodeId], edit rng: Rng) {
  if world.cluster.writer()?.pending is not none { play(edit world, "abandon") }
  for id in world.cluster.machines.keys() {
    is_up = survivors.has(id) or world.cluster.given_up.has(id)
    play(edit world, "{if is_up { "start" } else { "crash" }} {id}")
  }

  play(edit world, "heal")
  for _ in 0..rng.below(4) {
    rebuild_the_lost(edit world)
    play(edit world, "wait {rng.below(100)}{if rng.chance(0.5) { "; crash writer" } else { "" }}")
    for id in world.cluster.machines.keys() {
      if not survivors.has(id) and rng.chance(0.7) { play(edit world, "destroy {id}") }
    }
  }

  rebuild_the_lost(edit world)
  play(edit world, "wait 300; write P9=9; wait 60")
  expect printed_by(edit world, "read").any(line => line.ends_with(": P9=9"))
  expect not world.cluster.is_rebuilding
}

test "any three members of each set are enough to rebuild and write again" (seed: Int) {
  // All since the writer was last settled.
  var sets: List<NodeSet> = [Membership.founding().old_set]
  follow_script(seed, 0, :with_rebuilds, (step, edit world, edit rng) => {
    if world.cluster.writer() is some(active) {
      if active.stage is :settled { sets.clear() }
      sets.push_unique(active.manifest.membership.old_set)
      sets.push_unique(active.manifest.membership.new_set)
    }

    if not step.is_tenth() { return }
    var survivors = standing_nodes(world)
    if not has_three_of_each(sets, survivors) { return }
    for id in rng.sample(survivors, survivors.size) {
      fewer = survivors.filter(other => other != id)
      if has_three_of_each(sets, fewer) { survivors = fewer }
    }

    check_rebuilding(world, survivors, edit rng)
  })
}

fn has_three_of_each(sets: [NodeSet], nodes: [NodeId]) -> Bool {
  sets.all(set => set.count(id => nodes.has(id)) >= 3)
}

test "a late node's group is read until the very millisecond that it's told as cut off" (
  seed: Int,
) {
  var world = Simulation.new(seed), is_final = false
  play(edit world, "write P1=1; wait; lose 3 a b; write P1=2 P2=3; wait; crash c")
  play(edit world, "crash writer; start writer")
  while not is_final {
    expect groups_on(edit world, c1) == ["group 1: P1=1", "group 2-3: P1=2 P2=3"]
    is_final = told_by(edit world, "wait 1").any(line => line.starts_with("recovery is final"))
  }

  for commands in ["wait 0", "crash writer; destroy a b", "wait; start c; start writer; wait"] {
    play(edit world, commands)
    expect world.cluster.machines[c1].node.log.complete == 3
    expect groups_on(edit world, c1) == ["group 1: P1=1"]
  }
}

// Runs the script twice, once with every node read after each step.
fn check_reading_nodes(seed: Int, steps: [Text]) {
  var world = Simulation.new(seed), unread = Simulation.new(seed)
  var reader = Reader {}, epochs = List<Int>()
  for commands in steps {
    printed = printed_by(edit world, commands)
    expect printed == printed_by(edit unread, commands)
    for line in printed { reader.note(commands, line) }
    epochs.truncate(reader.groups.size)
    epochs.grow_to(reader.groups.size, world.cluster.epoch)
    for id, machine in unread.cluster.machines {
      var expected = reader.expected_on(machine.node.log, epochs)
      if expected.is_empty() { expected.push("no group to read") }
      expected.push("(from {id} alone: groups may be missing, or not yet acknowledged)")
      if reader.given_up.has("{id}") { expected = ["refused: {id} has been given up"] }
      if machine.health is :destroyed { expected = ["refused: {id} has been destroyed"] }
      expect printed_by(edit world, "read {id}")[1..] == expected
    }
  }

  expect world.cluster.now == unread.cluster.now and world.verdict() == unread.verdict()
}

test "in any script, reading a node gives its groups as they were sent, and changes nothing" (
  seed: Int,
) {
  var steps = List<Text>()
  follow_script(seed, 0, :with_rebuilds, (step, edit _, edit _) => steps.push(step.commands))
  check_reading_nodes(seed, steps)
}

test "in a storm, reading a node gives its groups as they were sent, and changes nothing" (
  seed: Int,
) {
  var world = Simulation.new(seed), steps = List<Text>()
  storm.run(edit world, seed, 300, text => {
    if text.strip_prefix("> ") is some(command) { steps.push(command) }
  })

  check_reading_nodes(seed, steps)
}

// Those two seldom leave a whole group on a node that then misses its cut.
test "nodes that miss cut after cut never give a group that was cut off" (seed: Int) {
  var rng = random.new(seed), steps = List<Text>()
  for round in 0..12 {
    nodes = rng.sample(Membership.founding().nodes(), 6).map(id => "{id}")
    count = rng.between(1, 3)
    (late, others) = (nodes[..count].join(" "), nodes[count..].join(" "))
    steps += [
      "write P1={round}",
      "wait {rng.below(150)}; crash {others}",
      "write P2={round}{" P3=7".repeat(rng.below(3))}",
      "wait 10; crash writer; wait 10; crash {late}; start {others}; start writer",
      "wait {rng.below(80)}",
      "start {nodes[0]}; wait {rng.below(40)}",
    ]
  }

  check_reading_nodes(seed, steps)
}

test "three members get a lost record wherever it is, so that the next recovery keeps it" {
  var world = after("destroy a b1; lose {each(256, 257, 1000)} b c")
  for group in 1..=500 { play(edit world, "write P1={group} P2={group}; wait 10") }

  expect told_by(edit world, "heal; wait; crash writer; start writer; wait")
    == ["recovery reads b2 c1 c2 and finds durable point 1000"]
}

fn any_nodes(world: Simulation, most: Int, edit rng: Rng) -> Text {
  rng.sample(world.cluster.machines.keys(), rng.between(1, most)).map(id => "{id}").join(" ")
}

fn lose_all(edit world: Simulation, first: Int, last: Int, nodes: Str) {
  for position in first..=last { play(edit world, "lose {position} {nodes}") }
}

// Writes up to 900 records, with holes that stay until a `heal`.
fn write_with_holes(edit world: Simulation, edit rng: Rng) {
  for _ in 0..3 {
    size = rng.between(1, 300)
    for _ in 0..rng.below(3) {
      first = (world.cluster.writer()?.log.size else 0) + rng.between(1, size)
      last = first + if rng.chance(0.3) { rng.below(400) } else { 0 }
      lose_all(edit world, first, last, any_nodes(world, 6, edit rng))
    }

    play(edit world, "write{" P1=7".repeat(size)}; wait {rng.below(30)}")
  }
}

test "a member that the writer can reach gets every record that it has yet to acknowledge" (
  seed: Int,
) {
  var world = Simulation.new(seed), rng = random.new(seed)
  write_with_holes(edit world, edit rng)
  for _ in 0..rng.below(3) {
    step = ["replace a1", "rebuild b1", "crash writer; start writer"][rng.below(3)]
    play(edit world, "start a b c; crash {any_nodes(world, 3, edit rng)}; {step}; wait")
  }

  // However many records still can't get through, they mustn't hold up the others.
  first = rng.between(1, 300)
  last = first + if rng.chance(0.5) { 300 } else { -1 }
  play(edit world, "crash a b c; start {any_nodes(world, 4, edit rng)}; wait 10; heal")
  lose_all(edit world, first, last, "a b c")
  play(edit world, "wait 1500")
  active = world.cluster.writer() else return
  for id in active.manifest.membership.nodes() {
    machine = world.cluster.machines[id]
    if machine.health is not :up { continue }
    for record in active.log[active.durable..] {
      expect machine.node.log.get(record.position) == record or first <= record.position <= last
    }
  }
}

test "the last two nodes fill each other's holes, though a recovery has fenced them" (seed: Int) {
  var world = after("lose 1 c1; lose 2 c2; write P1=412 P2=398; wait; destroy a b", seed)
  play(edit world, "crash writer; start writer; wait; heal")
  expect printed_by(edit world, "wait").sorted()
    == ["> wait", "c1 fills in record 1 from c2", "c2 fills in record 2 from c1"]
  for id in [c1, c2] {
    expect groups_on(edit world, id) == ["group 1-2: P1=412 P2=398"]
  }
}

test "a fenced node that's behind catches up, even if it has missed a recovery" (seed: Int) {
  between = each("wait", "crash writer; start writer; wait")
  var world = after("crash c1; write P1=1; wait; {between}; write P1=2; wait; destroy a b", seed)
  play(edit world, "crash writer; start c1; start writer; wait")
  expect groups_on(edit world, c1) == ["group 1: P1=1", "group 2: P1=2"]
}

test "in any script, two nodes that are left as each other's peers end up with the same log" (
  seed: Int,
) {
  follow_script(seed, 0, :with_rebuilds, (step, edit world, edit rng) => {
    standing = standing_nodes(world)
    if not step.is_tenth() or standing.size < 2 { return }
    [one, other] = rng.sample(standing, 2) else panic("two were drawn")
    var left = copy world
    play(edit left, "crash writer; crash a b c; wait 10; start {one} {other}")
    play(edit left, "start writer; wait {rng.below(60)}; heal; wait 500")
    (first, second) = (left.cluster.machines[one].node, left.cluster.machines[other].node)
    if [first, second].all(node => [one, other].all(id => node.manifest.membership.has(id))) {
      expect first.log.records() == second.log.records()
    }
  })
}

test "a fenced member fills no hole from a given-up node, even if it missed the rebuild" (
  seed: Int,
) {
  // Only the given-up nodes have group 2, and no node gets the rebuild's manifest.
  var world = after("write P1=1; wait; lose 2 b2 c; write P1=2; wait; rebuild a b1", seed)
  wait_until_given_up(edit world)
  play(edit world, "crash writer; crash a b c; wait; start a b c1; start writer; wait")
  expect printed_by(edit world, "heal; wait") == ["> heal", "> wait"]
  expect told_by(edit world, "crash writer; crash a b1 b3; start c2; start writer; wait")
    == ["recovery reads b2 c1 c2 and finds durable point 1"]
}

// The newest manifest among the nodes that a recovery is printed as reading.
fn version_read(printed: [Text], before: Simulation) -> Version? {
  line = try printed.first_where(text => text.starts_with("recovery reads"))
  before.cluster.machines.values()
    .filter(machine => line.words().has("{machine.node.id}"))
    .map(machine => machine.node.manifest.version)
    .max()
}

test "a final recovery has told the last step of a swap that it kept, once, and no later one" (
  seed: Int,
) {
  var world = Simulation.new(seed), rng = random.stream(seed, each(0..8)), told = List<Text>()
  var steps = Map<Version, Text>()  // The last step that each manifest stands for.
  play(edit world, "replace c2")
  steps[Version { epoch: 1, revision: 1 }] = "replacement of c2 by c3 is begun"
  for _ in 0..8 {
    running = rng.sample(world.cluster.machines.keys(), rng.between(1, 5)).map(id => "{id}")
    var printed = printed_by(edit world, "crash a b c; start {running.join(" ")}; wait 400")
    before = copy world
    printed += printed_by(edit world, "start writer; wait")
    if version_read(printed, before) is some(newest) and steps.get(newest) is some(step) {
      steps[Version { epoch: world.cluster.epoch, revision: 0 }] = step
    }

    if rng.chance(0.5) and printed_by(edit world, "abandon") == ["> abandon"] {
      version = world.cluster.writer()?.manifest.version else panic("it has taken an order")
      steps[version] = "replacement of c2 by c3 is abandoned"
      printed += printed_by(edit world, "wait {rng.below(40)}")
    }

    for line in printed.filter(text => text.starts_with("replacement")) {
      expect not told.has(line)
      told.push(line)
    }

    if world.cluster.writer() is some(active) and active.stage is :settled {
      expect told.last() == steps.get(active.manifest.version)
    }

    play(edit world, "crash writer")
  }
}

test "a recovery that forgets both orders tells neither, even if a recovery took the abandon" {
  var world = after("crash a b1; replace c2; wait; crash writer; start writer; wait")
  play(edit world, "abandon; wait; crash writer; crash b c; wait; start a b1")
  expect told_by(edit world, "start writer; wait; start b c; wait") == [
    "recovery reads a1 a2 b1 and finds durable point 0",
    "recovery is final: durable point 0, and anything later is cut off",
  ]
}
