import cli
import io
import ./simulator/audit { Breach }
import ./simulator/script { Command, Problem }
import ./simulator/simulation { NoSuchNode, Simulation }
import ./simulator/storm

// Simulates failures in a store that keeps six copies of each reading, at three sites.
type Mode =
  | run(Scripted)  // carry out a script of writes and failures
  | storm(Stormy)  // make up a script at random, and carry it out

data Scripted {
  file: cli.FileOrDash?,  // the script, or else standard input
  seed: Int = 1,          // chooses the network's delays and losses
}

data Stormy {
  seed: Int = 1,      // chooses the commands, and the network's delays and losses
  steps: Size = 100,  // how many commands to make up
}

Mode is cli.Cli
Stormy is cli.Cli
Scripted is cli.Cli { file as "FILE" }

data Line { number: Int, command: Command }
data BadLine { number: Int, problem: Problem }

fn read_script(file: cli.FileOrDash?) -> List<Line> {
  var lines = List<Line>(), number = 0
  io.reader_or_stdin(file?.path()).each_line(text => {
    number += 1
    parsed = script.parse_line(text.utf8_lossy()) catch problem { fail BadLine { number, problem } }
    if parsed is some(command) { lines.push(Line { number, command }) }
  })

  lines
}

fn report_breach(breach: Breach) -> u8 {
  io.report(1, "six-copies: a rule was broken: {breach.message}")
}

fn run_script(options: Scripted, take world: Simulation) -> u8 {
  lines = read_script(options.file) catch failure {
    return match failure {
      BadLine(bad) => io.report(2, "six-copies: line {bad.number}: {bad.problem.message}")
      io.Error(reason) => io.report(2, "six-copies: {reason}")
    }
  }

  for line in lines {
    world.run(line.command, text => Console.print(text)) catch failure {
      return match failure {
        NoSuchNode(missing) =>
          io.report(2, "six-copies: line {line.number}: there's no node {missing.node}")
        Breach(breach) => report_breach(breach)
      }
    }
  }

  Console.print(world.verdict())
  0
}

fn run_storm(options: Stormy, take world: Simulation) -> u8 {
  storm.run(edit world, options.seed, options.steps, text => Console.print(text)) catch breach {
    return report_breach(breach)
  }

  Console.print(world.verdict())
  0
}

// No script should be able to break a rule, so a test passes in a world where one is broken.
fn run_tool(new_world: fn(Int) -> Simulation) -> u8 {
  mode = cli.read<Mode>("six-copies") catch e { return cli.report(e) }
  match mode {
    :run(options) => run_script(options, new_world(options.seed))
    :storm(options) => run_storm(options, new_world(options.seed))
  }
}

fn main() -> u8 { run_tool(Simulation.new) }
