// Members fill each other's holes, whether or not the writer has been started.
import server/scenarios
import ../main { check_transcript }
import ../protocol/samples { c1, c2 }
import ../simulator/playing { after, groups_on, play, printed_by }
import ./drawing { follow_script, standing_nodes }

test "the last two nodes fill each other's holes, though a recovery has fenced them" (seed: Int) {
  var world = after("lose 1 c1; lose 2 c2; write P1=412 P2=398; wait; destroy a b", seed)
  play(edit world, "crash writer; start writer; wait; heal")
  expect printed_by(edit world, "wait").sorted()
    == ["> wait", "c1 fills in record 1 from c2", "c2 fills in record 2 from c1"]
  for id in [c1, c2] {
    expect groups_on(edit world, id) == ["group 1-2: P1=412 P2=398"]
  }
}

test "fenced nodes fill their holes as soon as the records can get through" with scenarios {
  check_transcript("""
    > lose 1 c1
    > lose 2 c2
    > write P1=412 P2=398
         0 ms  group 1-2 is sent
    > wait
         8 ms  group 1-2 is acknowledged: durable point 2
    > destroy a b
    > crash writer
    > start writer
    > wait
    > heal
    > wait
       407 ms  c1 fills in record 1 from c2
       487 ms  c2 fills in record 2 from c1
    > read c1
    group 1-2: P1=412 P2=398
    (from c1 alone: groups may be missing, or not yet acknowledged)
    > read c2
    group 1-2: P1=412 P2=398
    (from c2 alone: groups may be missing, or not yet acknowledged)
    audit: no rule was broken in 1 acknowledged group and 0 recoveries
    """)
}

test "a fenced node that's behind catches up, even if it has missed a recovery" (seed: Int) {
  between = each("wait", "crash writer; start writer; wait")
  var world = after("crash c1; write P1=1; wait; {between}; write P1=2; wait; destroy a b", seed)
  play(edit world, "crash writer; start c1; start writer; wait")
  expect groups_on(edit world, c1) == ["group 1: P1=1", "group 2: P1=2"]
}

test "fenced nodes can't fill holes whose records are still being lost" with scenarios {
  check_transcript("""
    > lose 1 c1
    > lose 2 c2
    > write P1=412 P2=398
         0 ms  group 1-2 is sent
    > wait
         8 ms  group 1-2 is acknowledged: durable point 2
    > destroy a b
    > crash writer
    > start writer
    > wait 5000
    > show
    writer: epoch 2, waiting for a recovery quorum
    node  state      epoch  complete  holds  holes
    a1    destroyed      -         -  -      -
    a2    destroyed      -         -  -      -
    b1    destroyed      -         -  -      -
    b2    destroyed      -         -  -      -
    c1    up             1         0  2      1
    c2    up             1         1  1      -
    > read
    refused: no running writer has found the durable point
    > read c1
    no group to read
    (from c1 alone: groups may be missing, or not yet acknowledged)
    audit: no rule was broken in 1 acknowledged group and 0 recoveries
    """)
}

test "in any script, two nodes that are left as each other's peers end up with the same log" (
  seed: Int,
) {
  follow_script(seed, 0, :with_rebuilds, (step, edit world, edit rng) => {
    standing = standing_nodes(world)
    if not step.is_tenth() or standing.size < 2 { return }
    [one, other] = rng.sample(standing, 2) else panic("two were drawn")
    var left = copy world
    play(edit left, "crash writer; crash a b c; wait 10; start {one} {other}")
    play(edit left, "start writer; wait {rng.below(60)}; heal; wait 500")
    (first, second) = (left.cluster.machines[one].node, left.cluster.machines[other].node)
    if [first, second].all(node => [one, other].all(id => node.manifest.membership.has(id))) {
      expect first.log.records() == second.log.records()
    }
  })
}
