// When a rebuild is refused, and that it's pending until three members that stay have answered.
import server/scenarios { CommandResult, run_command }
import ../main { check_transcript, group_is_written, swap_is_begun, with_tool }
import ../protocol/membership { NodeId }
import ../simulator/playing { play }
import ./drawing { follow_script }

test "rebuilding a node that doesn't exist stops the script" with scenarios {
  with_tool(() => {
    expect run_command("run", input: "write P1=1\nwait\nrebuild a1 a9\nshow\n") == CommandResult {
      exit_code: 2,
      stdout: "{group_is_written}\n> rebuild a1 a9\n",
      stderr: "six-copies: line 3: there's no node a9\n",
    }
  })
}

test "a writer that's down, or has yet to find the durable point, takes no rebuild" with scenarios {
  check_transcript("""
    {group_is_written}
    > crash writer
    > rebuild a
    refused: the writer is down
    > start writer
    > rebuild a b
    refused: the writer is still recovering
    > show
    writer: epoch 2, waiting for a recovery quorum
    node  state  epoch  complete  holds  holes
    a1    up         1         1  1      -
    a2    up         1         1  1      -
    b1    up         1         1  1      -
    b2    up         1         1  1      -
    c1    up         1         1  1      -
    c2    up         1         1  1      -
    audit: no rule was broken in 1 acknowledged group and 0 recoveries
    """)
}

test "a rebuild is refused for an outsider, and while a finish is pending" with scenarios {
  check_transcript("""
    {swap_is_begun}
    > rebuild a b c3
    refused: only a member can be rebuilt
    > finish
    > rebuild c3
    refused: the last step of a replacement has no write quorum yet
    > show
    writer: epoch 1, durable point 1, written to 1, waiting to hear from the new set
    old set: a1 a2 b1 b2 c1 c2
    new set: a1 a2 b1 b2 c1 c3
    node  state  epoch  complete  holds  holes
    a1    up         1         1  1      -
    a2    up         1         1  1      -
    b1    up         1         1  1      -
    b2    up         1         1  1      -
    c1    up         1         1  1      -
    c2    up         1         1  1      -
    c3    up         1         1  1      -
    audit: no rule was broken in 1 acknowledged group and 0 recoveries
    """)
}

test "a rebuild has to leave three members, and a node named twice counts once" with scenarios {
  check_transcript("""
    {group_is_written}
    > destroy a
    > rebuild a b
    refused: at least three members must stay
    > rebuild a1 b c1
    refused: at least three members must stay
    > rebuild a a1 b1
    > show
    writer: epoch 1, durable point 1, written to 1, rebuild pending
    members: a1 a2 b1 b2 c1 c2
    node  state      epoch  complete  holds  holes
    a1    destroyed      -         -  -      -
    a2    destroyed      -         -  -      -
    b1    up             1         1  1      -
    b2    up             1         1  1      -
    c1    up             1         1  1      -
    c2    up             1         1  1      -
    audit: no rule was broken in 1 acknowledged group and 0 recoveries
    """)
}

test "a recovery that has found the durable point takes a rebuild" with scenarios {
  check_transcript("""
    {group_is_written}
    > destroy a b1
    > crash writer
    > start writer
    > wait
       228 ms  recovery reads b2 c1 c2 and finds durable point 1
    > rebuild a b1
    > show
    writer: epoch 2, found durable point 1, waiting for a write quorum, rebuild pending
    members: a1 a2 b1 b2 c1 c2
    node  state      epoch  complete  holds  holes
    a1    destroyed      -         -  -      -
    a2    destroyed      -         -  -      -
    b1    destroyed      -         -  -      -
    b2    up             2         1  1      -
    c1    up             2         1  1      -
    c2    up             2         1  1      -
    > write P1=2
    refused: the writer is still recovering
    > read
    group 1: P1=1
    (recovery isn't final: unacknowledged groups may yet be kept or cut off)
    > abandon
    > show
    writer: epoch 2, found durable point 1, waiting for a write quorum
    members: a1 a2 b1 b2 c1 c2
    node  state      epoch  complete  holds  holes
    a1    destroyed      -         -  -      -
    a2    destroyed      -         -  -      -
    b1    destroyed      -         -  -      -
    b2    up             2         1  1      -
    c1    up             2         1  1      -
    c2    up             2         1  1      -
    audit: no rule was broken in 1 acknowledged group and 1 recovery
    """)
}

test "a rebuild stays pending without three answers, and can be canceled" with scenarios {
  check_transcript("""
    {group_is_written}
    > destroy a b1
    > rebuild c
    > wait 1000
    > show
    writer: epoch 1, durable point 1, written to 1, rebuild pending
    members: a1 a2 b1 b2 c1 c2
    node  state      epoch  complete  holds  holes
    a1    destroyed      -         -  -      -
    a2    destroyed      -         -  -      -
    b1    destroyed      -         -  -      -
    b2    up             1         1  1      -
    c1    up             1         1  1      -
    c2    up             1         1  1      -
    > abandon
    > show
    writer: epoch 1, durable point 1, written to 1
    members: a1 a2 b1 b2 c1 c2
    node  state      epoch  complete  holds  holes
    a1    destroyed      -         -  -      -
    a2    destroyed      -         -  -      -
    b1    destroyed      -         -  -      -
    b2    up             1         1  1      -
    c1    up             1         1  1      -
    c2    up             1         1  1      -
    audit: no rule was broken in 1 acknowledged group and 0 recoveries
    """)
}

test "a pending rebuild holds up swaps but not writes, and a crash forgets it" with scenarios {
  check_transcript("""
    {group_is_written}
    > crash a b1
    > rebuild c2
    > wait 1000
    > replace a1
    refused: a rebuild is under way
    > finish
    refused: a rebuild is under way
    > write P1=2
      1200 ms  group 2 is sent
    > show
    writer: epoch 1, durable point 1, written to 2, rebuild pending
    members: a1 a2 b1 b2 c1 c2
    node  state  epoch  complete  holds  holes
    a1    down       1         1  1      -
    a2    down       1         1  1      -
    b1    down       1         1  1      -
    b2    up         1         1  1      -
    c1    up         1         1  1      -
    c2    up         1         1  1      -
    > crash writer
    > start writer
    > show
    writer: epoch 2, waiting for a recovery quorum
    node  state  epoch  complete  holds  holes
    a1    down       1         1  1      -
    a2    down       1         1  1      -
    b1    down       1         1  1      -
    b2    up         1         1  1      -
    c1    up         1         1  1      -
    c2    up         1         1  1      -
    audit: no rule was broken in 1 acknowledged group and 0 recoveries
    """)
}

test "canceling a rebuild leaves a swap under way" with scenarios {
  check_transcript("""
    {swap_is_begun}
    > rebuild b c
    refused: at least three members must stay
    > rebuild a1 c
    > show
    writer: epoch 1, durable point 1, written to 1, rebuild pending
    old set: a1 a2 b1 b2 c1 c2
    new set: a1 a2 b1 b2 c1 c3
    node  state  epoch  complete  holds  holes
    a1    up         1         1  1      -
    a2    up         1         1  1      -
    b1    up         1         1  1      -
    b2    up         1         1  1      -
    c1    up         1         1  1      -
    c2    up         1         1  1      -
    c3    up         1         1  1      -
    > abandon
    > show
    writer: epoch 1, durable point 1, written to 1
    old set: a1 a2 b1 b2 c1 c2
    new set: a1 a2 b1 b2 c1 c3
    node  state  epoch  complete  holds  holes
    a1    up         1         1  1      -
    a2    up         1         1  1      -
    b1    up         1         1  1      -
    b2    up         1         1  1      -
    c1    up         1         1  1      -
    c2    up         1         1  1      -
    c3    up         1         1  1      -
    audit: no rule was broken in 1 acknowledged group and 0 recoveries
    """)
}

test "a late answer to an earlier roll call doesn't count for the latest" with scenarios {
  check_transcript("""
    > crash c1
    > rebuild a b1
    > wait 22
    > isolate c2
    > wait
    > destroy c2
    > start c1
    > rebuild a b1
    > heal
    > wait
    > show
    writer: epoch 1, durable point 0, written to 0, rebuild pending
    members: a1 a2 b1 b2 c1 c2
    node  state      epoch  complete  holds  holes
    a1    up             1         0  -      -
    a2    up             1         0  -      -
    b1    up             1         0  -      -
    b2    up             1         0  -      -
    c1    up             1         0  -      -
    c2    destroyed      -         -  -      -
    audit: no rule was broken in 0 acknowledged groups and 0 recoveries
    """)
}

test "no node is given up unless three that stay could have answered since the order" (seed: Int) {
  for index in 0..4 {
    var reached = Set<NodeId>()
    follow_script(seed, index, :with_rebuilds, (step, edit world, edit rng) => {
      reached.extend(step.reached)
      if step.printed.any(line => line.contains("is given up")) {
        sets = step.members_before else panic("only a running writer goes ahead")
        for set in [sets.old_set, sets.new_set] {
          expect set.count(id => reached.has(id) and not world.cluster.given_up.has(id)) >= 3
        }
      }

      // Half of the time, a site is cut off just as the order is taken.
      if step.took("rebuild") {
        reached.clear()
        if rng.chance(0.5) { play(edit world, "isolate {["a", "b", "c"][rng.below(3)]}") }
      }
    })
  }
}
