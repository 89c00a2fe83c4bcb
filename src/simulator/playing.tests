// Helpers that run commands on a simulation. Semicolons separate the commands.
import ../protocol/membership { NodeId }
import ./script
import ./simulation { Simulation }

// The lines that the commands print, without their times.
pub fn printed_by(edit world: Simulation, commands: Str) -> List<Text> {
  var printed = List<Text>()
  for command in commands.split(';') {
    world.run(script.parse_line(command) else panic("no command is blank"), text => {
      for line in text.lines() { printed.push(line.cut_text(" ms  ").1 else line) }
    })
  }

  printed
}

pub fn play(edit world: Simulation, commands: Str) { _ = printed_by(edit world, commands) }

pub fn after(commands: Str, seed: Int = 1) -> Simulation {
  var world = Simulation.new(seed)
  play(edit world, commands)
  world
}

// Leaves out the commands, and what the nodes do among themselves.
pub fn told_by(edit world: Simulation, commands: Str) -> List<Text> {
  printed_by(edit world, commands)
    .filter(line => not [">", " fills ", " stale "].any(words => line.contains(words)))
}

pub fn groups_on(edit world: Simulation, id: NodeId) -> List<Text> {
  printed_by(edit world, "read {id}").filter(line => line.starts_with("group "))
}

// Waits until the pending rebuild goes ahead, and no longer.
pub fn wait_until_given_up(edit world: Simulation) {
  for _ in 0..1000 {
    if printed_by(edit world, "wait 1").any(line => line.contains("is given up")) { return }
  }

  panic("the rebuild is still pending")
}
