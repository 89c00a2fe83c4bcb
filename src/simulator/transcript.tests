// Checks what's printed, by reading it as a user would.
import random { Rng }
import ../protocol/samples { c1, c2 }
import ./playing { after, groups_on, play, printed_by, told_by }
import ./simulation { Simulation }
import ../transcripts/drawing { follow_script, standing_nodes }

test "three members get a lost record wherever it is, so that the next recovery keeps it" {
  var world = after("destroy a b1; lose {each(256, 257, 1000)} b c")
  for group in 1..=500 { play(edit world, "write P1={group} P2={group}; wait 10") }

  expect told_by(edit world, "heal; wait; crash writer; start writer; wait")
    == ["recovery reads b2 c1 c2 and finds durable point 1000"]
}

fn any_nodes(world: Simulation, most: Int, edit rng: Rng) -> Text {
  rng.sample(world.cluster.machines.keys(), rng.between(1, most)).map(id => "{id}").join(" ")
}

fn lose_all(edit world: Simulation, first: Int, last: Int, nodes: Str) {
  for position in first..=last { play(edit world, "lose {position} {nodes}") }
}

// Writes up to 900 records, with holes that stay until a `heal`.
fn write_with_holes(edit world: Simulation, edit rng: Rng) {
  for _ in 0..3 {
    size = rng.between(1, 300)
    for _ in 0..rng.below(3) {
      first = (world.cluster.writer()?.log.size else 0) + rng.between(1, size)
      last = first + if rng.chance(0.3) { rng.below(400) } else { 0 }
      lose_all(edit world, first, last, any_nodes(world, 6, edit rng))
    }

    play(edit world, "write{" P1=7".repeat(size)}; wait {rng.below(30)}")
  }
}

test "a member that the writer can reach gets every record that it has yet to acknowledge" (
  seed: Int,
) {
  var world = Simulation.new(seed), rng = random.new(seed)
  write_with_holes(edit world, edit rng)
  for _ in 0..rng.below(3) {
    step = ["replace a1", "rebuild b1", "crash writer; start writer"][rng.below(3)]
    play(edit world, "start a b c; crash {any_nodes(world, 3, edit rng)}; {step}; wait")
  }

  // However many records still can't get through, they mustn't hold up the others.
  first = rng.between(1, 300)
  last = first + if rng.chance(0.5) { 300 } else { -1 }
  play(edit world, "crash a b c; start {any_nodes(world, 4, edit rng)}; wait 10; heal")
  lose_all(edit world, first, last, "a b c")
  play(edit world, "wait 1500")
  active = world.cluster.writer() else return
  for id in active.manifest.membership.nodes() {
    machine = world.cluster.machines[id]
    if machine.health is not :up { continue }
    for record in active.log[active.durable..] {
      expect machine.node.log.get(record.position) == record or first <= record.position <= last
    }
  }
}

test "the last two nodes fill each other's holes, though a recovery has fenced them" (seed: Int) {
  var world = after("lose 1 c1; lose 2 c2; write P1=412 P2=398; wait; destroy a b", seed)
  play(edit world, "crash writer; start writer; wait; heal")
  expect printed_by(edit world, "wait").sorted()
    == ["> wait", "c1 fills in record 1 from c2", "c2 fills in record 2 from c1"]
  for id in [c1, c2] {
    expect groups_on(edit world, id) == ["group 1-2: P1=412 P2=398"]
  }
}

test "a fenced node that's behind catches up, even if it has missed a recovery" (seed: Int) {
  between = each("wait", "crash writer; start writer; wait")
  var world = after("crash c1; write P1=1; wait; {between}; write P1=2; wait; destroy a b", seed)
  play(edit world, "crash writer; start c1; start writer; wait")
  expect groups_on(edit world, c1) == ["group 1: P1=1", "group 2: P1=2"]
}

test "in any script, two nodes that are left as each other's peers end up with the same log" (
  seed: Int,
) {
  follow_script(seed, 0, :with_rebuilds, (step, edit world, edit rng) => {
    standing = standing_nodes(world)
    if not step.is_tenth() or standing.size < 2 { return }
    [one, other] = rng.sample(standing, 2) else panic("two were drawn")
    var left = copy world
    play(edit left, "crash writer; crash a b c; wait 10; start {one} {other}")
    play(edit left, "start writer; wait {rng.below(60)}; heal; wait 500")
    (first, second) = (left.cluster.machines[one].node, left.cluster.machines[other].node)
    if [first, second].all(node => [one, other].all(id => node.manifest.membership.has(id))) {
      expect first.log.records() == second.log.records()
    }
  })
}
