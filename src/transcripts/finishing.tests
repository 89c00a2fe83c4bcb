// A swap is only finished once its new set has answered the order.
import server/scenarios
import ../main { check_transcript, swap_is_begun }
import ../protocol/membership { NodeId }
import ../protocol/samples { a1, c3 }
import ../simulator/playing { after, play, printed_by }
import ./drawing { follow_script }

test "a finish waits for four nodes of the new set" with scenarios {
  check_transcript("""
    {swap_is_begun}
    > crash a b1
    > finish
    > wait 1000
    > show
    writer: epoch 1, durable point 1, written to 1, waiting to hear from the new set
    old set: a1 a2 b1 b2 c1 c2
    new set: a1 a2 b1 b2 c1 c3
    node  state  epoch  complete  holds  holes
    a1    down       1         1  1      -
    a2    down       1         1  1      -
    b1    down       1         1  1      -
    b2    up         1         1  1      -
    c1    up         1         1  1      -
    c2    up         1         1  1      -
    c3    up         1         1  1      -
    > abandon
    audit: no rule was broken in 1 acknowledged group and 0 recoveries
    """)
}

test "a finish waits for a dead newcomer, and no other step is taken meanwhile" with scenarios {
  check_transcript("""
    {swap_is_begun}
    > destroy c3
    > wait 5000
    > finish
    > wait 1000
    > finish
    refused: the last step of a replacement has no write quorum yet
    > replace a1
    refused: the last step of a replacement has no write quorum yet
    > show
    writer: epoch 1, durable point 1, written to 1, waiting to hear from the new set
    old set: a1 a2 b1 b2 c1 c2
    new set: a1 a2 b1 b2 c1 c3
    node  state      epoch  complete  holds  holes
    a1    up             1         1  1      -
    a2    up             1         1  1      -
    b1    up             1         1  1      -
    b2    up             1         1  1      -
    c1    up             1         1  1      -
    c2    up             1         1  1      -
    c3    destroyed      -         -  -      -
    audit: no rule was broken in 1 acknowledged group and 0 recoveries
    """)
}

test "a finish waits for a new set that has died, and can be abandoned" with scenarios {
  check_transcript("""
    {swap_is_begun}
    > destroy a c3
    > finish
    > wait 1000
    > show
    writer: epoch 1, durable point 1, written to 1, waiting to hear from the new set
    old set: a1 a2 b1 b2 c1 c2
    new set: a1 a2 b1 b2 c1 c3
    node  state      epoch  complete  holds  holes
    a1    destroyed      -         -  -      -
    a2    destroyed      -         -  -      -
    b1    up             1         1  1      -
    b2    up             1         1  1      -
    c1    up             1         1  1      -
    c2    up             1         1  1      -
    c3    destroyed      -         -  -      -
    > abandon
    > show
    writer: epoch 1, durable point 1, written to 1, waiting to confirm that the replacement is abandoned
    members: a1 a2 b1 b2 c1 c2
    node  state      epoch  complete  holds  holes
    a1    destroyed      -         -  -      -
    a2    destroyed      -         -  -      -
    b1    up             1         1  1      -
    b2    up             1         1  1      -
    c1    up             1         1  1      -
    c2    up             1         1  1      -
    c3    destroyed      -         -  -      -
    audit: no rule was broken in 1 acknowledged group and 0 recoveries
    """)
}

test "a finish goes ahead once an isolated newcomer can answer" with scenarios {
  check_transcript(
    """
      > write P1=1
           0 ms  group 1 is sent
      > wait
           8 ms  group 1 is acknowledged: durable point 1
      > replace c2
      > wait
         225 ms  replacement of c2 by c3 is begun
      > isolate c3
      > finish
      > wait
      > heal
      > wait
         625 ms  replacement of c2 by c3 is finished
      > write P1=2
         800 ms  group 2 is sent
      > wait
         807 ms  group 2 is acknowledged: durable point 2
      > show
      writer: epoch 1, durable point 2, written to 2
      members: a1 a2 b1 b2 c1 c3
      node  state             epoch  complete  holds  holes
      a1    up                    1         2  1-2    -
      a2    up                    1         2  1-2    -
      b1    up                    1         2  1-2    -
      b2    up                    1         2  1-2    -
      c1    up                    1         2  1-2    -
      c2    up, not a member      1         1  1      -
      c3    up                    1         2  1-2    -
      > read c2
      group 1: P1=1
      (from c2 alone: groups may be missing, or not yet acknowledged)
      audit: no rule was broken in 2 acknowledged groups and 0 recoveries
      """,
    arguments: "run --seed 5",
  )
}

test "a finish that's pending when the writer crashes has to be ordered again" {
  var world = after("replace c2; wait; isolate c3; finish; wait; crash writer; heal")
  printed = printed_by(edit world, "start writer; wait 1000; show")
  expect not printed.any(line => line.starts_with("replacement"))
  expect printed.has("writer: epoch 2, durable point 0, written to 0")
  expect printed.has("new set: a1 a2 b1 b2 c1 c3") and printed.has("old set: a1 a2 b1 b2 c1 c2")
  expect printed_by(edit world, "isolate c3; finish; wait").last() == "> wait"
  expect printed_by(edit world, "heal; wait").last() == "replacement of c2 by c3 is finished"
}

test "a finish that was never confirmed can't lose what's written after a recovery" {
  // The finish goes ahead, but only a1, a2 and c3 hear that it has. Then they're out of reach.
  var world = after("write P1=1; wait; replace c2; wait; finish; wait 39; crash b c1 c2")
  play(edit world, "wait 10; crash writer; crash a c3; start b c1 c2")
  expect world.cluster.machines[a1].node.manifest.membership.old_set.has(c3)

  // A later recovery could hear from just those three, so the other four mustn't go on alone.
  for _ in 0..2 {
    expect printed_by(edit world, "crash writer; start writer; wait; abandon").last()
      == "refused: the writer is still recovering"
  }

  play(edit world, "start c3; wait; abandon; wait; write P1=2; wait; crash writer")
  play(edit world, "crash b c1; start a; start writer; wait")
  expect printed_by(edit world, "read").has("group 2: P1=2")
}

test "a swap is never finished unless its newcomer could have answered since the order" (
  seed: Int,
) {
  for index in 0..4 {
    var reached = Set<NodeId>()
    follow_script(seed, index, :without_rebuilds, (step, edit world, edit rng) => {
      reached.extend(step.reached)
      for line in step.printed {
        if line.words().list() is [_, _, _, "by", newcomer, "is", "finished"] {
          expect reached.any(id => "{id}" == newcomer)
        }
      }

      // Half of the time, the newcomer is lost just as the order is taken.
      if step.took("finish") {
        reached.clear()
        newest = world.cluster.machines.keys().last() else panic("there are nodes")
        loss = rng.choice(["crash", "isolate", "destroy"]) else panic("there's a choice")
        if rng.chance(0.5) { play(edit world, "{loss} {newest}") }
      }
    })
  }
}
