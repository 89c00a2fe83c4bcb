// No given-up node's disk or answer counts again.
import server/scenarios
import ../main { check_transcript, group_is_written }
import ../simulator/playing { after, play, printed_by, told_by, wait_until_given_up }

test "given-up nodes that all come back together count for nothing" (seed: Int) {
  // Only they have group 2, and they never hear that they've been given up.
  var world = after("write P1=1; wait; lose 2 b2 c; write P1=2; wait; isolate a b1", seed)
  play(edit world, "wait; rebuild a b1")
  wait_until_given_up(edit world)
  play(edit world, "crash writer; wait; crash b2 c a3 a4 b3; heal; start writer")
  expect told_by(edit world, "wait 1000; show")[0]
    == "writer: epoch 2, waiting for a recovery quorum, rebuilding"
  expect told_by(edit world, "start b2 c; wait; start a b; wait; write P1=3; wait; read") == [
    "recovery reads b2 c1 c2 and finds durable point 1",
    "recovery is final: durable point 1, and anything later is cut off",
    "rebuild is finished: members a3 a4 b3 b2 c1 c2",
    "group 2 is sent",
    "group 2 is acknowledged: durable point 2",
    "group 1: P1=1",
    "group 2: P1=3",
  ]
}

test "a late offer from a given-up node fills no hole" {
  var world = after("lose 1 c2; write P1=1; wait; isolate a b1; wait; rebuild a b1; wait")
  expect not printed_by(edit world, "heal; wait").any(
    line => line.starts_with("c2 fills") and ["a1", "a2", "b1"].any(name => line.ends_with(name))
  )
}

test "a fenced member fills no hole from a given-up node, even if it missed the rebuild" (
  seed: Int,
) {
  // Only the given-up nodes have group 2, and no node gets the rebuild's manifest.
  var world = after("write P1=1; wait; lose 2 b2 c; write P1=2; wait; rebuild a b1", seed)
  wait_until_given_up(edit world)
  play(edit world, "crash writer; crash a b c; wait; start a b c1; start writer; wait")
  expect printed_by(edit world, "heal; wait") == ["> heal", "> wait"]
  expect told_by(edit world, "crash writer; crash a b1 b3; start c2; start writer; wait")
    == ["recovery reads b2 c1 c2 and finds durable point 1"]
}

test "reading a given-up node is refused" with scenarios {
  check_transcript("""
    {group_is_written}
    > rebuild a1
    > wait
       226 ms  a1 is given up for a3
       247 ms  rebuild is finished: members a3 a2 b1 b2 c1 c2
    > read a1
    refused: a1 has been given up
    > read a3
    group 1: P1=1
    (from a3 alone: groups may be missing, or not yet acknowledged)
    audit: no rule was broken in 1 acknowledged group and 0 recoveries
    """)
}
