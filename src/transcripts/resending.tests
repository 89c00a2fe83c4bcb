// A waiting record gets to every member that the writer can reach, wherever it is in the log.
import random { Rng }
import server/scenarios
import ../main { check_transcript }
import ../simulator/playing { after, play, told_by }
import ../simulator/simulation { Simulation }

const long_group = List.filled_by(258, at => "P{at + 1}={at + 1}").join(" ")

test "a lost record far into a waiting group is sent again to the last member" with scenarios {
  check_transcript("""
    > crash a b c2
    > lose 257 c1
    > write {long_group}
         0 ms  group 1-258 is sent
    > wait
    > heal
    > wait 5000
    > show
    writer: epoch 1, durable point 0, written to 258
    members: a1 a2 b1 b2 c1 c2
    node  state  epoch  complete  holds  holes
    a1    down       1         0  -      -
    a2    down       1         0  -      -
    b1    down       1         0  -      -
    b2    down       1         0  -      -
    c1    up         1       258  1-258  -
    c2    down       1         0  -      -
    audit: no rule was broken in 0 acknowledged groups and 0 recoveries
    """)
}

test "a recovery that can't become final mends the last member's hole" with scenarios {
  check_transcript("""
    > lose 257 c
    > write {long_group}
         0 ms  group 1-258 is sent
    > wait
         7 ms  group 1-258 is acknowledged: durable point 258
    > destroy a b1
    > crash writer
    > start writer
    > wait
       228 ms  recovery reads b2 c1 c2 and finds durable point 258
    > destroy b2 c2
    > wait
    > heal
    > wait 5000
    > crash writer
    > read c1
    group 1-258: {long_group}
    (from c1 alone: groups may be missing, or not yet acknowledged)
    audit: no rule was broken in 1 acknowledged group and 1 recovery
    """)
}

test "a lost record is sent again during a swap that has no quorum" with scenarios {
  check_transcript("""
    > write {long_group}
         0 ms  group 1-258 is sent
    > wait
         7 ms  group 1-258 is acknowledged: durable point 258
    > crash a b c2
    > replace a1
    > crash a3
    > loss 100
    > write P1=0
       200 ms  group 259 is sent
    > heal
    > wait 5000
    > show
    writer: epoch 1, durable point 258, written to 259, waiting to confirm that the replacement is begun
    old set: a1 a2 b1 b2 c1 c2
    new set: a3 a2 b1 b2 c1 c2
    node  state  epoch  complete  holds  holes
    a1    down       1       258  1-258  -
    a2    down       1       258  1-258  -
    a3    down       1         0  -      -
    b1    down       1       258  1-258  -
    b2    down       1       258  1-258  -
    c1    up         1       259  1-259  -
    c2    down       1       258  1-258  -
    audit: no rule was broken in 1 acknowledged group and 0 recoveries
    """)
}

test "three members get a lost record wherever it is, so that the next recovery keeps it" {
  var world = after("destroy a b1; lose {each(256, 257, 1000)} b c")
  for group in 1..=500 { play(edit world, "write P1={group} P2={group}; wait 10") }

  expect told_by(edit world, "heal; wait; crash writer; start writer; wait")
    == ["recovery reads b2 c1 c2 and finds durable point 1000"]
}

fn any_nodes(world: Simulation, most: Int, edit rng: Rng) -> Text {
  rng.sample(world.cluster.machines.keys(), rng.between(1, most)).map(id => "{id}").join(" ")
}

fn lose_all(edit world: Simulation, first: Int, last: Int, nodes: Str) {
  for position in first..=last { play(edit world, "lose {position} {nodes}") }
}

// Writes up to 900 records, with holes that stay until a `heal`.
fn write_with_holes(edit world: Simulation, edit rng: Rng) {
  for _ in 0..3 {
    size = rng.between(1, 300)
    for _ in 0..rng.below(3) {
      first = (world.cluster.writer()?.log.size else 0) + rng.between(1, size)
      last = first + if rng.chance(0.3) { rng.below(400) } else { 0 }
      lose_all(edit world, first, last, any_nodes(world, 6, edit rng))
    }

    play(edit world, "write{" P1=7".repeat(size)}; wait {rng.below(30)}")
  }
}

test "a member that the writer can reach gets every record that it has yet to acknowledge" (
  seed: Int,
) {
  var world = Simulation.new(seed), rng = random.new(seed)
  write_with_holes(edit world, edit rng)
  for _ in 0..rng.below(3) {
    step = ["replace a1", "rebuild b1", "crash writer; start writer"][rng.below(3)]
    play(edit world, "start a b c; crash {any_nodes(world, 3, edit rng)}; {step}; wait")
  }

  // However many records still can't get through, they mustn't hold up the others.
  first = rng.between(1, 300)
  last = first + if rng.chance(0.5) { 300 } else { -1 }
  play(edit world, "crash a b c; start {any_nodes(world, 4, edit rng)}; wait 10; heal")
  lose_all(edit world, first, last, "a b c")
  play(edit world, "wait 1500")
  active = world.cluster.writer() else return
  for id in active.manifest.membership.nodes() {
    machine = world.cluster.machines[id]
    if machine.health is not :up { continue }
    for record in active.log[active.durable..] {
      expect machine.node.log.get(record.position) == record or first <= record.position <= last
    }
  }
}
