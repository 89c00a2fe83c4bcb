import random
import server/scenarios { CommandResult, run_command, write_file }
import ./protocol/records { Reading }
import ./simulator/cluster { Cluster }

pub fn with_tool(scene: fn()) { scenarios.run(main, autostart: false, scene) }

// Runs the commands that the transcript shows, and expects it to be printed.
pub fn check_transcript(transcript: Str) {
  input = transcript.lines().filter_map(line => line.strip_prefix("> ")).join("\n")
  with_tool(() => {
    expect run_command("run", input: input) == CommandResult { stdout: "{transcript}\n" }
  })
}

pub const group_is_written = """
  > write P1=1
       0 ms  group 1 is sent
  > wait
       6 ms  group 1 is acknowledged: durable point 1
  """

pub const swap_is_begun = """
  > write P1=1
       0 ms  group 1 is sent
  > wait
       6 ms  group 1 is acknowledged: durable point 1
  > replace c2
  > wait
     227 ms  replacement of c2 by c3 is begun
  """

const examples = embed "../examples/"

fn example(name: Str) -> Text {
  (_, contents) = examples.first_where(file => file.0 == name) else panic("there's such an example")
  contents.utf8_lossy()
}

test "each example prints its transcript" with scenarios {
  name = each("holes", "late-node", "replacement", "rebuild", "one-node")
  with_tool(() => {
    write_file("script", example("{name}.txt"))
    expect run_command("run script") == CommandResult { stdout: example("{name}.out") }
  })
}

test "what can't be done is refused, and the script goes on" with scenarios {
  with_tool(() => {
    input = "read\nfinish\ndestroy a1\nstart a1\nstart a\ncrash writer\nwrite P1=1\nread\n"
    stdout = """
      > read
      no group is durable
      > finish
      refused: no replacement is under way
      > destroy a1
      > start a1
      refused: a1 has been destroyed
      > start a
      > crash writer
      > write P1=1
      refused: the writer is down
      > read
      refused: no running writer has found the durable point
      audit: no rule was broken in 0 acknowledged groups and 0 recoveries

      """
    expect run_command("run", input: input) == CommandResult { stdout }
  })
}

test "a mistake in a script is reported with its line" with scenarios {
  with_tool(() => {
    expect run_command("run", input: "show\n\nwrite 12\n") == CommandResult {
      exit_code: 2,
      stderr: "six-copies: line 3: expected readings such as P3=412\n",
    }

    expect run_command("run -", input: "crash a7\nshow\n") == CommandResult {
      exit_code: 2,
      stdout: "> crash a7\n",
      stderr: "six-copies: line 1: there's no node a7\n",
    }

    expect run_command("run missing")
      == CommandResult { exit_code: 2, stderr: "six-copies: \"missing\": no such file or folder\n" }
  })
}

test "replacing a node that doesn't exist stops the script" with scenarios {
  with_tool(() => {
    expect run_command("run", input: "replace a7\nshow\n") == CommandResult {
      exit_code: 2,
      stdout: "> replace a7\n",
      stderr: "six-copies: line 1: there's no node a7\n",
    }
  })
}

test "the commands that a storm prints replay it exactly" with scenarios {
  with_tool(() => {
    stdout = run_command("storm --seed 7 --steps 300").stdout
    commands = stdout.lines().filter_map(line => line.strip_prefix("> "))
    expect commands.size == 306
    expect run_command("run --seed 7", input: commands.join("\n")) == CommandResult { stdout }
  })
}

// Its writer has sent a group that the audit never saw.
fn tampered_main() -> u8 {
  run_tool(seed => {
    var tampered = Cluster.new(random.new(seed))
    tampered.order(:write([Reading { pile: 1, value: 1 }])) catch _ { panic("a new writer writes") }
    Simulation.watching(tampered)
  })
}

test "a broken rule stops a script or a storm there, and it exits with 1" with scenarios {
  (mode, last_event, breach) = each(
    ("run", "is acknowledged: durable point 1", "the durable point is partway through a group"),
    (
      "storm",
      "finds durable point 2",
      "recovery found a record that had been cut off, or was never written",
    ),
  )

  scenarios.run(tampered_main, autostart: false, () => {
    ended = run_command(mode, input: "wait\nshow\n")
    expect ended.exit_code == 1
    expect ended.stderr == "six-copies: a rule was broken: {breach}\n"
    expect ended.stdout.ends_with("{last_event}\n")
  })
}

test "starting a writer that's running does nothing" with scenarios {
  check_transcript("""
    > write P1=1
         0 ms  group 1 is sent
    > wait
         6 ms  group 1 is acknowledged: durable point 1
    > start writer
    > wait
    > show
    writer: epoch 1, durable point 1, written to 1
    members: a1 a2 b1 b2 c1 c2
    node  state  epoch  complete  holds  holes
    a1    up         1         1  1      -
    a2    up         1         1  1      -
    b1    up         1         1  1      -
    b2    up         1         1  1      -
    c1    up         1         1  1      -
    c2    up         1         1  1      -
    audit: no rule was broken in 1 acknowledged group and 0 recoveries
    """)
}

const long_group = List.filled_by(258, at => "P{at + 1}={at + 1}").join(" ")

test "a lost record far into a waiting group is sent again to the last member" with scenarios {
  check_transcript("""
    > crash a b c2
    > lose 257 c1
    > write {long_group}
         0 ms  group 1-258 is sent
    > wait
    > heal
    > wait 5000
    > show
    writer: epoch 1, durable point 0, written to 258
    members: a1 a2 b1 b2 c1 c2
    node  state  epoch  complete  holds  holes
    a1    down       1         0  -      -
    a2    down       1         0  -      -
    b1    down       1         0  -      -
    b2    down       1         0  -      -
    c1    up         1       258  1-258  -
    c2    down       1         0  -      -
    audit: no rule was broken in 0 acknowledged groups and 0 recoveries
    """)
}

test "a recovery that can't become final mends the last member's hole" with scenarios {
  check_transcript("""
    > lose 257 c
    > write {long_group}
         0 ms  group 1-258 is sent
    > wait
         7 ms  group 1-258 is acknowledged: durable point 258
    > destroy a b1
    > crash writer
    > start writer
    > wait
       228 ms  recovery reads b2 c1 c2 and finds durable point 258
    > destroy b2 c2
    > wait
    > heal
    > wait 5000
    > crash writer
    > read c1
    group 1-258: {long_group}
    (from c1 alone: groups may be missing, or not yet acknowledged)
    audit: no rule was broken in 1 acknowledged group and 1 recovery
    """)
}

test "a lost record is sent again during a swap that has no quorum" with scenarios {
  check_transcript("""
    > write {long_group}
         0 ms  group 1-258 is sent
    > wait
         7 ms  group 1-258 is acknowledged: durable point 258
    > crash a b c2
    > replace a1
    > crash a3
    > loss 100
    > write P1=0
       200 ms  group 259 is sent
    > heal
    > wait 5000
    > show
    writer: epoch 1, durable point 258, written to 259, waiting to confirm that the replacement is begun
    old set: a1 a2 b1 b2 c1 c2
    new set: a3 a2 b1 b2 c1 c2
    node  state  epoch  complete  holds  holes
    a1    down       1       258  1-258  -
    a2    down       1       258  1-258  -
    a3    down       1         0  -      -
    b1    down       1       258  1-258  -
    b2    down       1       258  1-258  -
    c1    up         1       259  1-259  -
    c2    down       1       258  1-258  -
    audit: no rule was broken in 1 acknowledged group and 0 recoveries
    """)
}

test "fenced nodes can't fill holes whose records are still being lost" with scenarios {
  check_transcript("""
    > lose 1 c1
    > lose 2 c2
    > write P1=412 P2=398
         0 ms  group 1-2 is sent
    > wait
         8 ms  group 1-2 is acknowledged: durable point 2
    > destroy a b
    > crash writer
    > start writer
    > wait 5000
    > show
    writer: epoch 2, waiting for a recovery quorum
    node  state      epoch  complete  holds  holes
    a1    destroyed      -         -  -      -
    a2    destroyed      -         -  -      -
    b1    destroyed      -         -  -      -
    b2    destroyed      -         -  -      -
    c1    up             1         0  2      1
    c2    up             1         1  1      -
    > read
    refused: no running writer has found the durable point
    > read c1
    no group to read
    (from c1 alone: groups may be missing, or not yet acknowledged)
    audit: no rule was broken in 1 acknowledged group and 0 recoveries
    """)
}
