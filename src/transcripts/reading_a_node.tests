// `read NODE` prints whole groups as they were written, and changes nothing.
import random
import server/scenarios { CommandResult, run_command }
import ../main { check_transcript, group_is_written, with_tool }
import ../protocol/membership { Membership }
import ../protocol/samples { c1 }
import ../simulator/playing { groups_on, play, printed_by, told_by }
import ../simulator/simulation { Simulation }
import ../simulator/storm
import ./drawing { follow_script }
import ./reader { Reader }

test "the last two nodes can be read with no writer, and a destroyed one can't" with scenarios {
  check_transcript("""
    > write P1=412 P2=398
         0 ms  group 1-2 is sent
    > wait
         7 ms  group 1-2 is acknowledged: durable point 2
    > destroy a b
    > crash writer
    > read c1
    group 1-2: P1=412 P2=398
    (from c1 alone: groups may be missing, or not yet acknowledged)
    > read a1
    refused: a1 has been destroyed
    > start writer
    > wait
    > read
    refused: no running writer has found the durable point
    > read c2
    group 1-2: P1=412 P2=398
    (from c2 alone: groups may be missing, or not yet acknowledged)
    audit: no rule was broken in 1 acknowledged group and 0 recoveries
    """)
}

test "a node is read up to its first hole, in whole groups" with scenarios {
  check_transcript("""
    > lose 4 c2
    > lose 1 c1
    > write P1=412 P2=398
         0 ms  group 1-2 is sent
    > write P1=415 P2=-3
         0 ms  group 3-4 is sent
    > write P3=7
         0 ms  group 5 is sent
    > wait
         7 ms  group 1-2 is acknowledged: durable point 2
         8 ms  group 3-4 is acknowledged: durable point 4
         8 ms  group 5 is acknowledged: durable point 5
    > read c2
    group 1-2: P1=412 P2=398
    (from c2 alone: groups may be missing, or not yet acknowledged)
    > read c1
    no group to read
    (from c1 alone: groups may be missing, or not yet acknowledged)
    > read a1
    group 1-2: P1=412 P2=398
    group 3-4: P1=415 P2=-3
    group 5: P3=7
    (from a1 alone: groups may be missing, or not yet acknowledged)
    > heal
    > wait
       208 ms  c1 fills in record 1 from c2
       209 ms  c2 fills in record 4 from a1
    > read c2
    group 1-2: P1=412 P2=398
    group 3-4: P1=415 P2=-3
    group 5: P3=7
    (from c2 alone: groups may be missing, or not yet acknowledged)
    audit: no rule was broken in 3 acknowledged groups and 0 recoveries
    """)
}

test "a node can be read while it's empty, down or isolated" with scenarios {
  check_transcript("""
    > read a1
    no group to read
    (from a1 alone: groups may be missing, or not yet acknowledged)
    > write P1=1
         0 ms  group 1 is sent
    > read a1
    no group to read
    (from a1 alone: groups may be missing, or not yet acknowledged)
    > wait
         6 ms  group 1 is acknowledged: durable point 1
    > crash a1
    > isolate b1
    > write P1=2
       200 ms  group 2 is sent
    > wait
       206 ms  group 2 is acknowledged: durable point 2
    > read a1
    group 1: P1=1
    (from a1 alone: groups may be missing, or not yet acknowledged)
    > read b1
    group 1: P1=1
    (from b1 alone: groups may be missing, or not yet acknowledged)
    > read b2
    group 1: P1=1
    group 2: P1=2
    (from b2 alone: groups may be missing, or not yet acknowledged)
    audit: no rule was broken in 2 acknowledged groups and 0 recoveries
    """)
}

test "a node's groups needn't have been acknowledged" with scenarios {
  check_transcript("""
    {group_is_written}
    > crash a b1
    > write P1=2 P2=3
       200 ms  group 2-3 is sent
    > wait
    > read
    group 1: P1=1
    > read c1
    group 1: P1=1
    group 2-3: P1=2 P2=3
    (from c1 alone: groups may be missing, or not yet acknowledged)
    > crash writer
    > read c1
    group 1: P1=1
    group 2-3: P1=2 P2=3
    (from c1 alone: groups may be missing, or not yet acknowledged)
    audit: no rule was broken in 1 acknowledged group and 0 recoveries
    """)
}

test "a newcomer can be read, and so can the node that it's replacing" with scenarios {
  check_transcript("""
    {group_is_written}
    > replace c2
    > read c3
    no group to read
    (from c3 alone: groups may be missing, or not yet acknowledged)
    > wait
       227 ms  replacement of c2 by c3 is begun
    > read c3
    group 1: P1=1
    (from c3 alone: groups may be missing, or not yet acknowledged)
    > read c2
    group 1: P1=1
    (from c2 alone: groups may be missing, or not yet acknowledged)
    audit: no rule was broken in 1 acknowledged group and 0 recoveries
    """)
}

test "a node that missed a recovery can be read when it's the last one left" with scenarios {
  check_transcript("""
    {group_is_written}
    > crash c2
    > crash writer
    > start writer
    > wait
       226 ms  recovery reads a1 b1 b2 and finds durable point 1
       234 ms  recovery is final: durable point 1, and anything later is cut off
    > write P1=2
       400 ms  group 2 is sent
    > wait
       405 ms  group 2 is acknowledged: durable point 2
    > destroy a b c1
    > crash writer
    > read c2
    group 1: P1=1
    (from c2 alone: groups may be missing, or not yet acknowledged)
    audit: no rule was broken in 2 acknowledged groups and 1 recovery
    """)
}

test "a late node gives no group that was cut off, and then gives the one in its place"
    with scenarios {
  check_transcript("""
    > write P1=1
         0 ms  group 1 is sent
    > wait
         6 ms  group 1 is acknowledged: durable point 1
    > lose 2 a b c1
    > write P1=2
       200 ms  group 2 is sent
    > wait
    > crash c2
    > crash writer
    > wait
    > heal
    > read c2
    group 1: P1=1
    group 2: P1=2
    (from c2 alone: groups may be missing, or not yet acknowledged)
    > start writer
    > wait
       626 ms  recovery reads a1 b1 b2 and finds durable point 1
       634 ms  recovery is final: durable point 1, and anything later is cut off
    > read c2
    group 1: P1=1
    (from c2 alone: groups may be missing, or not yet acknowledged)
    > write P1=3
       800 ms  group 2 is sent
    > wait
       806 ms  group 2 is acknowledged: durable point 2
    > start c2
    > wait
      1005 ms  c2 drops stale record 2
      1025 ms  c2 fills in record 2 from a2
    > read c2
    group 1: P1=1
    group 2: P1=3
    (from c2 alone: groups may be missing, or not yet acknowledged)
    audit: no rule was broken in 2 acknowledged groups and 1 recovery
    """)
}

test "reading a node that doesn't exist stops the script, and a site can't be read" with scenarios {
  with_tool(() => {
    expect run_command("run", input: "write P1=1\nwait\nread a9\nshow\n") == CommandResult {
      exit_code: 2,
      stdout: "{group_is_written}\n> read a9\n",
      stderr: "six-copies: line 3: there's no node a9\n",
    }

    expect run_command("run", input: "write P1=1\nwait\nread c\n")
      == CommandResult { exit_code: 2, stderr: "six-copies: line 3: expected a node such as a1\n" }
  })
}

test "a late node's group is read until the very millisecond that it's told as cut off" (
  seed: Int,
) {
  var world = Simulation.new(seed), is_final = false
  play(edit world, "write P1=1; wait; lose 3 a b; write P1=2 P2=3; wait; crash c")
  play(edit world, "crash writer; start writer")
  while not is_final {
    expect groups_on(edit world, c1) == ["group 1: P1=1", "group 2-3: P1=2 P2=3"]
    is_final = told_by(edit world, "wait 1").any(line => line.starts_with("recovery is final"))
  }

  for commands in ["wait 0", "crash writer; destroy a b", "wait; start c; start writer; wait"] {
    play(edit world, commands)
    expect world.cluster.machines[c1].node.log.complete == 3
    expect groups_on(edit world, c1) == ["group 1: P1=1"]
  }
}

// Runs the script twice, once with every node read after each step.
fn check_reading_nodes(seed: Int, steps: [Text]) {
  var world = Simulation.new(seed), unread = Simulation.new(seed)
  var reader = Reader {}, epochs = List<Int>()
  for commands in steps {
    printed = printed_by(edit world, commands)
    expect printed == printed_by(edit unread, commands)
    for line in printed { reader.note(commands, line) }
    epochs.truncate(reader.groups.size)
    epochs.grow_to(reader.groups.size, world.cluster.epoch)
    for id, machine in unread.cluster.machines {
      var expected = reader.expected_on(machine.node.log, epochs)
      if expected.is_empty() { expected.push("no group to read") }
      expected.push("(from {id} alone: groups may be missing, or not yet acknowledged)")
      if reader.given_up.has("{id}") { expected = ["refused: {id} has been given up"] }
      if machine.health is :destroyed { expected = ["refused: {id} has been destroyed"] }
      expect printed_by(edit world, "read {id}")[1..] == expected
    }
  }

  expect world.cluster.now == unread.cluster.now and world.verdict() == unread.verdict()
}

test "in any script, reading a node gives its groups as they were sent, and changes nothing" (
  seed: Int,
) {
  var steps = List<Text>()
  follow_script(seed, 0, :with_rebuilds, (step, edit _, edit _) => steps.push(step.commands))
  check_reading_nodes(seed, steps)
}

test "in a storm, reading a node gives its groups as they were sent, and changes nothing" (
  seed: Int,
) {
  var world = Simulation.new(seed), steps = List<Text>()
  storm.run(edit world, seed, 300, text => {
    if text.strip_prefix("> ") is some(command) { steps.push(command) }
  })

  check_reading_nodes(seed, steps)
}

// Those two seldom leave a whole group on a node that then misses its cut.
test "nodes that miss cut after cut never give a group that was cut off" (seed: Int) {
  var rng = random.new(seed), steps = List<Text>()
  for round in 0..12 {
    nodes = rng.sample(Membership.founding().nodes(), 6).map(id => "{id}")
    count = rng.between(1, 3)
    (late, others) = (nodes[..count].join(" "), nodes[count..].join(" "))
    steps += [
      "write P1={round}",
      "wait {rng.below(150)}; crash {others}",
      "write P2={round}{" P3=7".repeat(rng.below(3))}",
      "wait 10; crash writer; wait 10; crash {late}; start {others}; start writer",
      "wait {rng.below(80)}",
      "start {nodes[0]}; wait {rng.below(40)}",
    ]
  }

  check_reading_nodes(seed, steps)
}
