// Three members of each set are enough to rebuild, and to write again.
import random { Rng }
import ../protocol/membership { Membership, NodeId, NodeSet }
import ../simulator/playing { after, play, printed_by, told_by, wait_until_given_up }
import ../simulator/simulation { Simulation }
import ./drawing { follow_script, standing_nodes }

test "three survivors are rebuilt from, and the waiting group is acknowledged" (seed: Int) {
  var world = after("write P1=1; wait; destroy a b1; write P1=2", seed)
  expect told_by(edit world, "rebuild a b1; wait 1000") == [
    "a1 is given up for a3",
    "a2 is given up for a4",
    "b1 is given up for b3",
    "group 2 is acknowledged: durable point 2",
    "rebuild is finished: members a3 a4 b3 b2 c1 c2",
  ]
}

test "nodes are given up in name order, for the next numbers at their sites" {
  var world = Simulation.new(1)
  for number in 2..10 {
    play(edit world, "rebuild a{if number == 2 { 1 } else { number }}; wait")
  }

  expect told_by(edit world, "rebuild b2 a; wait") == [
    "a2 is given up for a11",
    "a10 is given up for a12",
    "b2 is given up for b3",
    "rebuild is finished: members a12 a11 b1 b3 c1 c2",
  ]
}

test "until a rebuild is finished it's shown, and no step of a swap is taken" {
  var world = after("write P1=1; wait; isolate a1; destroy a2; rebuild a b1")
  wait_until_given_up(edit world)
  shown = told_by(edit world, "crash a3 a4 b3; wait; show")
  expect shown[0] == "writer: epoch 1, durable point 1, written to 1, rebuilding"
  expect shown[1] == "members: a3 a4 b3 b2 c1 c2"
  expect shown[3].starts_with("a1    up, isolated, given up  ")
  expect shown[4].starts_with("a2    destroyed  ")
  expect told_by(edit world, "crash writer; show")[0] == "writer: down, rebuilding"
  play(edit world, "start writer; wait")
  expect told_by(edit world, "abandon; finish; replace c1; rebuild a1") == [
    "refused: a rebuild is under way",
    "refused: a rebuild is under way",
    "refused: a rebuild is under way",
    "refused: only a member can be rebuilt",
  ]
  expect told_by(edit world, "rebuild c1; wait; show")[0]
    .ends_with("quorum, rebuilding, rebuild pending")
  expect told_by(edit world, "abandon; start a; wait") == [
    "recovery is final: durable point 1, and anything later is cut off",
    "rebuild is finished: members a3 a4 b3 b2 c1 c2",
  ]
  expect told_by(edit world, "show")[0] == "writer: epoch 2, durable point 1, written to 1"
}

test "a rebuild is taken again when its newcomers die" {
  var world = after("write P1=1; wait; destroy a b1; write P1=2; rebuild a b1")
  wait_until_given_up(edit world)
  expect told_by(edit world, "destroy a b3; wait; rebuild a b3; wait") == [
    "a3 is given up for a5",
    "a4 is given up for a6",
    "b3 is given up for b4",
    "group 2 is acknowledged: durable point 2",
    "rebuild is finished: members a5 a6 b4 b2 c1 c2",
  ]
}

test "wherever in a rebuild the writer crashes, the next one finishes it and loses nothing" {
  loss = each("destroy", "isolate", "crash")
  before = each("wait", "crash writer; start writer; wait", "replace c2; wait")
  for time in 0..160 {
    var world = after("lose 1 c; write P1=1; wait; {before}; {loss} a b1; write P1=2", seed: time)
    var told = told_by(edit world, "heal; isolate a b1; rebuild a b1; wait {time}; crash writer")
    has_gone_ahead = told.has("a1 is given up for a3")
    told += told_by(edit world, "start a b; heal; start writer; wait 1000")
    expect told.count(line => line.starts_with("rebuild is finished"))
      == if has_gone_ahead { 1 } else { 0 }
    expect printed_by(edit world, "read").has("group 1: P1=1")
  }
}

// Orders a rebuild of the members that aren't running, once a writer can take it.
fn rebuild_the_lost(edit world: Simulation) {
  play(edit world, "start writer; wait 60")
  if world.cluster.writer()?.stage is some(:finishing(_)) { play(edit world, "abandon") }
  members = world.cluster.writer()?.manifest.membership.old_set else panic("three can be reached")
  lost = members.filter(id => world.cluster.machines[id].health is not :up)
  if not lost.is_empty() {
    expect printed_by(edit world, "rebuild {lost.map(id => "{id}").join(" ")}").size == 1
  }
}

// Leaves only these nodes running, and expects to write again, whatever befalls the first tries.
fn check_rebuilding(take world: Simulation, survivors: [NodeId], edit rng: Rng) {
  if world.cluster.writer()?.pending is not none { play(edit world, "abandon") }
  for id in world.cluster.machines.keys() {
    is_up = survivors.has(id) or world.cluster.given_up.has(id)
    play(edit world, "{if is_up { "start" } else { "crash" }} {id}")
  }

  play(edit world, "heal")
  for _ in 0..rng.below(4) {
    rebuild_the_lost(edit world)
    play(edit world, "wait {rng.below(100)}{if rng.chance(0.5) { "; crash writer" } else { "" }}")
    for id in world.cluster.machines.keys() {
      if not survivors.has(id) and rng.chance(0.7) { play(edit world, "destroy {id}") }
    }
  }

  rebuild_the_lost(edit world)
  play(edit world, "wait 300; write P9=9; wait 60")
  expect printed_by(edit world, "read").any(line => line.ends_with(": P9=9"))
  expect not world.cluster.narrator.is_rebuilding
}

fn has_three_of_each(sets: [NodeSet], nodes: [NodeId]) -> Bool {
  sets.all(set => set.count(id => nodes.has(id)) >= 3)
}

test "any three members of each set are enough to rebuild and write again" (seed: Int) {
  // All since the writer was last settled.
  var sets: List<NodeSet> = [Membership.founding().old_set]
  follow_script(seed, 0, :with_rebuilds, (step, edit world, edit rng) => {
    if world.cluster.writer() is some(active) {
      if active.stage is :settled { sets.clear() }
      sets.push_unique(active.manifest.membership.old_set)
      sets.push_unique(active.manifest.membership.new_set)
    }

    if not step.is_tenth() { return }
    var survivors = standing_nodes(world)
    if not has_three_of_each(sets, survivors) { return }
    for id in rng.sample(survivors, survivors.size) {
      fewer = survivors.filter(other => other != id)
      if has_three_of_each(sets, fewer) { survivors = fewer }
    }

    check_rebuilding(world, survivors, edit rng)
  })
}
