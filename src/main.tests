import random
import server/scenarios { CommandResult, run_command, write_file }
import ./protocol/records { Reading }
import ./simulator/cluster { Cluster }

pub fn with_tool(scene: fn()) { scenarios.run(main, autostart: false, scene) }

// Runs the commands that the transcript shows, and expects it to be printed.
pub fn check_transcript(transcript: Str, arguments: Str = "run") {
  input = transcript.lines().filter_map(line => line.strip_prefix("> ")).join("\n")
  with_tool(() => {
    expect run_command(arguments, input: input) == CommandResult { stdout: "{transcript}\n" }
  })
}

pub const group_is_written = """
  > write P1=1
       0 ms  group 1 is sent
  > wait
       6 ms  group 1 is acknowledged: durable point 1
  """

pub const swap_is_begun = """
  > write P1=1
       0 ms  group 1 is sent
  > wait
       6 ms  group 1 is acknowledged: durable point 1
  > replace c2
  > wait
     227 ms  replacement of c2 by c3 is begun
  """

const examples = embed "../examples/"

fn example(name: Str) -> Text {
  (_, contents) = examples.first_where(file => file.0 == name) else panic("there's such an example")
  contents.utf8_lossy()
}

test "each example prints its transcript" with scenarios {
  name = each("holes", "late-node", "replacement", "rebuild", "one-node")
  with_tool(() => {
    write_file("script", example("{name}.txt"))
    expect run_command("run script") == CommandResult { stdout: example("{name}.out") }
  })
}

const readme: [u8] = embed "../README.md"

fn between(text: Str, opening: Str, closing: Str) -> Text {
  (text.cut_text(opening).1 else panic("the text has such a part")).cut_text(closing).0
}

test "the script in README.md prints what's shown there" with scenarios {
  page = readme.utf8_lossy()
  input = between(page, "<<'END'\n", "END\n")
  stdout = between(page, "```text\n", "```")
  with_tool(() => {
    expect run_command("run", input: input) == CommandResult { stdout }
  })
}

test "what can't be done is refused, and the script goes on" with scenarios {
  with_tool(() => {
    input = "read\nfinish\ndestroy a1\nstart a1\nstart a\ncrash writer\nwrite P1=1\nread\n"
    stdout = """
      > read
      no group is durable
      > finish
      refused: no replacement is under way
      > destroy a1
      > start a1
      refused: a1 has been destroyed
      > start a
      > crash writer
      > write P1=1
      refused: the writer is down
      > read
      refused: no running writer has found the durable point
      audit: no rule was broken in 0 acknowledged groups and 0 recoveries

      """
    expect run_command("run", input: input) == CommandResult { stdout }
  })
}

test "a mistake in a script is reported with its line" with scenarios {
  with_tool(() => {
    expect run_command("run", input: "show\n\nwrite 12\n") == CommandResult {
      exit_code: 2,
      stderr: "six-copies: line 3: expected readings such as P3=412\n",
    }

    expect run_command("run -", input: "crash a7\nshow\n") == CommandResult {
      exit_code: 2,
      stdout: "> crash a7\n",
      stderr: "six-copies: line 1: there's no node a7\n",
    }

    expect run_command("run missing")
      == CommandResult { exit_code: 2, stderr: "six-copies: \"missing\": no such file or folder\n" }
  })
}

test "replacing a node that doesn't exist stops the script" with scenarios {
  with_tool(() => {
    expect run_command("run", input: "replace a7\nshow\n") == CommandResult {
      exit_code: 2,
      stdout: "> replace a7\n",
      stderr: "six-copies: line 1: there's no node a7\n",
    }
  })
}

test "a seed always gives the same storm" with scenarios {
  stdout = """
    > isolate b2
    > wait 79
    > crash b2
    > wait 79
    > wait 65
    > wait 29
    > wait 52
    > wait 46
    > write P1=406 P2=397
       350 ms  group 1-2 is sent
    > replace a2
    > crash a
    > write P1=419 P2=422 P3=405 P4=403
       350 ms  group 3-6 is sent
    > write P1=443 P2=400 P3=382
       350 ms  group 7-9 is sent
    > wait 65
    > start b
    > wait 24
    > wait 1
    > start b
    > wait 3
    > finish
    refused: the last step of a replacement has no write quorum yet
    > show
    writer: epoch 1, durable point 0, written to 9, waiting to confirm that the replacement is begun
    old set: a1 a2 b1 b2 c1 c2
    new set: a1 a3 b1 b2 c1 c2
    node  state         epoch  complete  holds  holes
    a1    down              1         0  -      -
    a2    down              1         0  -      -
    a3    down              1         0  -      -
    b1    up                1         9  1-9    -
    b2    up, isolated      1         0  -      -
    c1    up                1         9  1-9    -
    c2    up                1         9  1-9    -
    > heal
    > start a b c
    > start writer
    > wait 1000
       446 ms  replacement of a2 by a3 is begun
       446 ms  group 1-2 is acknowledged: durable point 2
       446 ms  group 3-6 is acknowledged: durable point 6
       446 ms  group 7-9 is acknowledged: durable point 9
       446 ms  a2 fills in records 1-9 from b2
       448 ms  a1 fills in records 1-9 from b2
       484 ms  a3 fills in records 1-9 from b1
    > show
    writer: epoch 1, durable point 9, written to 9
    old set: a1 a2 b1 b2 c1 c2
    new set: a1 a3 b1 b2 c1 c2
    node  state  epoch  complete  holds  holes
    a1    up         1         9  1-9    -
    a2    up         1         9  1-9    -
    a3    up         1         9  1-9    -
    b1    up         1         9  1-9    -
    b2    up         1         9  1-9    -
    c1    up         1         9  1-9    -
    c2    up         1         9  1-9    -
    audit: no rule was broken in 3 acknowledged groups and 0 recoveries

    """
  with_tool(() => {
    expect run_command("storm --seed 7 --steps 20") == CommandResult { stdout }
  })
}

test "the commands that a storm prints replay it exactly" with scenarios {
  with_tool(() => {
    stdout = run_command("storm --seed 7 --steps 300").stdout
    commands = stdout.lines().filter_map(line => line.strip_prefix("> "))
    expect commands.size == 306
    expect run_command("run --seed 7", input: commands.join("\n")) == CommandResult { stdout }
  })
}

// Its writer has sent a group that the audit never saw.
fn tampered_main() -> u8 {
  run_tool(seed => {
    var tampered = Cluster.new(random.new(seed))
    tampered.order(:write([Reading { pile: 1, value: 1 }])) catch _ { panic("a new writer writes") }
    Simulation.watching(tampered)
  })
}

test "a broken rule stops a script or a storm there, and it exits with 1" with scenarios {
  (mode, last_event, breach) = each(
    ("run", "is acknowledged: durable point 1", "the durable point is partway through a group"),
    (
      "storm",
      "finds durable point 2",
      "recovery found a record that had been cut off, or was never written",
    ),
  )

  scenarios.run(tampered_main, autostart: false, () => {
    ended = run_command(mode, input: "wait\nshow\n")
    expect ended.exit_code == 1
    expect ended.stderr == "six-copies: a rule was broken: {breach}\n"
    expect ended.stdout.ends_with("{last_event}\n")
  })
}

test "starting a writer that's running does nothing" with scenarios {
  check_transcript("""
    > write P1=1
         0 ms  group 1 is sent
    > wait
         6 ms  group 1 is acknowledged: durable point 1
    > start writer
    > wait
    > show
    writer: epoch 1, durable point 1, written to 1
    members: a1 a2 b1 b2 c1 c2
    node  state  epoch  complete  holds  holes
    a1    up         1         1  1      -
    a2    up         1         1  1      -
    b1    up         1         1  1      -
    b2    up         1         1  1      -
    c1    up         1         1  1      -
    c2    up         1         1  1      -
    audit: no rule was broken in 1 acknowledged group and 0 recoveries
    """)
}
