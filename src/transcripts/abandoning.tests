// Four old members are enough to abandon a swap, and to write again.
import server/scenarios
import ../main { check_transcript, swap_is_begun }
import ../protocol/membership { Membership, NodeId, NodeSet }
import ../simulator/playing { after, play, printed_by }
import ../simulator/simulation { Simulation }
import ./drawing { follow_script }

test "a finish can be abandoned at once" with scenarios {
  check_transcript("""
    {swap_is_begun}
    > finish
    > abandon
    > show
    writer: epoch 1, durable point 1, written to 1, waiting to confirm that the replacement is abandoned
    members: a1 a2 b1 b2 c1 c2
    node  state             epoch  complete  holds  holes
    a1    up                    1         1  1      -
    a2    up                    1         1  1      -
    b1    up                    1         1  1      -
    b2    up                    1         1  1      -
    c1    up                    1         1  1      -
    c2    up                    1         1  1      -
    c3    up, not a member      1         1  1      -
    audit: no rule was broken in 1 acknowledged group and 0 recoveries
    """)
}

test "writing resumes when a finish for a dead newcomer is abandoned" {
  var world = after("write P1=1; wait; replace c2; wait; destroy a c3; finish; wait 1000")
  expect printed_by(edit world, "abandon; write P1=2; wait") == [
    "> abandon",
    "> write P1=2",
    "group 2 is sent",
    "> wait",
    "replacement of c2 by c3 is abandoned",
    "group 2 is acknowledged: durable point 2",
  ]
}

test "a recovery that hasn't found the durable point takes no abandon" with scenarios {
  check_transcript("""
    {swap_is_begun}
    > crash a b
    > crash writer
    > start writer
    > wait
    > abandon
    refused: the writer is still recovering
    audit: no rule was broken in 1 acknowledged group and 0 recoveries
    """)
}

test "a recovery that has found the durable point takes an abandon, but no finish or write"
    with scenarios {
  check_transcript("""
    {swap_is_begun}
    > destroy a c3
    > crash writer
    > start writer
    > wait 1000
       427 ms  recovery reads b1 b2 c1 c2 and finds durable point 1
    > finish
    refused: the writer is still recovering
    > abandon
    > write P1=2
    refused: the writer is still recovering
    > show
    writer: epoch 2, found durable point 1, waiting for a write quorum
    members: a1 a2 b1 b2 c1 c2
    node  state      epoch  complete  holds  holes
    a1    destroyed      -         -  -      -
    a2    destroyed      -         -  -      -
    b1    up             2         1  1      -
    b2    up             2         1  1      -
    c1    up             2         1  1      -
    c2    up             2         1  1      -
    c3    destroyed      -         -  -      -
    audit: no rule was broken in 1 acknowledged group and 1 recovery
    """)
}

test "a restarted writer can abandon a swap whose newcomer has died, and write again" {
  // In the second case, the swap was never printed as begun.
  begin = each("replace c2; wait", "replace c2; wait 20; crash writer; wait")
  var world = after("write P1=1; wait; {begin}; destroy a c3")
  for _ in 0..each(1, 3) { play(edit world, "crash writer; start writer; wait 1000") }

  expect printed_by(edit world, "abandon; wait; write P1=2; wait") == [
    "> abandon",
    "> wait",
    "recovery is final: durable point 1, and anything later is cut off",
    "replacement of c2 by c3 is abandoned",
    "> write P1=2",
    "group 2 is sent",
    "> wait",
    "group 2 is acknowledged: durable point 2",
  ]
}

// Leaves only these nodes running, and expects a group to be acknowledged after an `abandon`.
fn check_turning_back(take world: Simulation, four: [NodeId], restarts: Int) {
  for id in world.cluster.machines.keys() {
    play(edit world, "{if four.has(id) { "start" } else { "crash" }} {id}")
  }

  play(edit world, "heal")
  for _ in 0..restarts { play(edit world, "crash writer; start writer; wait 30") }

  play(edit world, "wait 60; abandon; wait 60; write P9=9; wait 60")
  expect printed_by(edit world, "read").any(line => line.ends_with(": P9=9"))
}

test "until a finish is taken, any four old members are enough to abandon and write again" (
  seed: Int,
) {
  for index in 0..4 {
    var old_set: NodeSet? = Membership.founding().old_set
    follow_script(seed, index, :without_rebuilds, (step, edit world, edit rng) => {
      if step.took("finish") { old_set = none }
      if step.took("replace") {
        old_set = world.cluster.writer()?.manifest.membership.old_set
      }

      some(set) = old_set else return
      alive = set.filter(id => not world.cluster.is_destroyed(id))
      if step.is_tenth() and alive.size >= 4 {
        check_turning_back(world, rng.sample(alive, 4), rng.below(3))
      }
    })
  }
}
