// No given-up node's disk or answer counts again.
import server/scenarios
import ../main { check_transcript, group_is_written }
import ../simulator/playing { after, play, printed_by, told_by, wait_until_given_up }

test "given-up nodes that all come back together count for nothing" (seed: Int) {
  // Only they have group 2, and they never hear that they've been given up.
  var world = after("write P1=1; wait; lose 2 b2 c; write P1=2; wait; isolate a b1", seed)
  play(edit world, "wait; rebuild a b1")
  wait_until_given_up(edit world)
  play(edit world, "crash writer; wait; crash b2 c a3 a4 b3; heal; start writer")
  expect told_by(edit world, "wait 1000; show")[0]
    == "writer: epoch 2, waiting for a recovery quorum, rebuilding"
  expect told_by(edit world, "start b2 c; wait; start a b; wait; write P1=3; wait; read") == [
    "recovery reads b2 c1 c2 and finds durable point 1",
    "recovery is final: durable point 1, and anything later is cut off",
    "rebuild is finished: members a3 a4 b3 b2 c1 c2",
    "group 2 is sent",
    "group 2 is acknowledged: durable point 2",
    "group 1: P1=1",
    "group 2: P1=3",
  ]
}

test "a given-up node that was only isolated keeps its disk, but is never read" with scenarios {
  check_transcript("""
    > write P1=1
         0 ms  group 1 is sent
    > wait
         6 ms  group 1 is acknowledged: durable point 1
    > destroy a
    > isolate b1
    > write P1=2
       200 ms  group 2 is sent
    > rebuild a b1
    > wait
       225 ms  a1 is given up for a3
       225 ms  a2 is given up for a4
       225 ms  b1 is given up for b3
       231 ms  group 2 is acknowledged: durable point 2
       247 ms  rebuild is finished: members a3 a4 b3 b2 c1 c2
    > heal
    > wait
    > crash writer
    > start writer
    > wait
       627 ms  recovery reads a3 a4 b2 and finds durable point 2
       633 ms  recovery is final: durable point 2, and anything later is cut off
    > show
    writer: epoch 2, durable point 2, written to 2
    members: a3 a4 b3 b2 c1 c2
    node  state         epoch  complete  holds  holes
    a1    destroyed         -         -  -      -
    a2    destroyed         -         -  -      -
    a3    up                2         2  1-2    -
    a4    up                2         2  1-2    -
    b1    up, given up      1         2  1-2    -
    b2    up                2         2  1-2    -
    b3    up                2         2  1-2    -
    c1    up                2         2  1-2    -
    c2    up                2         2  1-2    -
    > read
    group 1: P1=1
    group 2: P1=2
    > read b1
    refused: b1 has been given up
    audit: no rule was broken in 2 acknowledged groups and 1 recovery
    """)
}

test "a late offer from a given-up node fills no hole" {
  var world = after("lose 1 c2; write P1=1; wait; isolate a b1; wait; rebuild a b1; wait")
  expect not printed_by(edit world, "heal; wait").any(
    line => line.starts_with("c2 fills") and ["a1", "a2", "b1"].any(name => line.ends_with(name))
  )
}

test "a fenced member fills no hole from a given-up node, even if it missed the rebuild" (
  seed: Int,
) {
  // Only the given-up nodes have group 2, and no node gets the rebuild's manifest.
  var world = after("write P1=1; wait; lose 2 b2 c; write P1=2; wait; rebuild a b1", seed)
  wait_until_given_up(edit world)
  play(edit world, "crash writer; crash a b c; wait; start a b c1; start writer; wait")
  expect printed_by(edit world, "heal; wait") == ["> heal", "> wait"]
  expect told_by(edit world, "crash writer; crash a b1 b3; start c2; start writer; wait")
    == ["recovery reads b2 c1 c2 and finds durable point 1"]
}

test "reading a given-up node is refused" with scenarios {
  check_transcript("""
    {group_is_written}
    > rebuild a1
    > wait
       226 ms  a1 is given up for a3
       247 ms  rebuild is finished: members a3 a2 b1 b2 c1 c2
    > read a1
    refused: a1 has been given up
    > read a3
    group 1: P1=1
    (from a3 alone: groups may be missing, or not yet acknowledged)
    audit: no rule was broken in 1 acknowledged group and 0 recoveries
    """)
}
