// Checks what's printed, by reading it as a user would.
import ./script
import ./simulation { Simulation }

// The lines that the commands print, without their times. Semicolons separate the commands.
fn printed_by(edit world: Simulation, commands: Str) -> List<Text> {
  var printed = List<Text>()
  for command in commands.split(';') {
    world.run(script.parse_line(command) else panic("no command is blank"), text => {
      for line in text.lines() { printed.push(line.cut_text(" ms  ").1 else line) }
    })
  }

  printed
}

test "a step of a swap is told even if it's a recovery that settles it" {
  (orders, step) = each(
    ("replace c2", "begun"),
    ("replace c2; wait; finish", "finished"),
    ("replace c2; wait; abandon", "abandoned"),
  )

  // The writer crashes just as it sends the step to the nodes.
  var world = Simulation.new(1)
  printed = printed_by(edit world, "{orders}; wait 20; crash writer; wait; start writer; wait")
  expect printed.last_items(2) == [
    "recovery is final: durable point 0, and anything later is cut off",
    "replacement of c2 by c3 is {step}",
  ]
}
