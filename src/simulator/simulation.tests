// The real rules never give the audit anything to find. So these tests announce what isn't so, or
// put another cluster in the place of the one that it has been watching.
import ../protocol/membership { Swap, SwapStep }
import ../protocol/samples { c2, c3 }
import ./audit { Breach }

// The commands are separated by semicolons.
fn Simulation.play(edit self, commands: Str) {
  for line in commands.split(';') {
    @run(script.parse_line(line) else panic("no command is blank"), _ => {})
  }
}

fn after(commands: Str) -> Simulation {
  var world = Simulation.new(1)
  world.play(commands)
  world
}

test "an acknowledgment is checked against what was written" {
  var world = after("write P1=1")
  world.cluster = after("write P1=2").cluster
  expect world.play("wait") fails Breach.too_few_copies
}

test "an acknowledgment or a final cut is caught if only three disks have a record" {
  var world = after("lose 1 a b1; write P1=1 P2=2; wait")
  expect world.check(each(Event.acknowledged(1, 2), Event.sealed(2))) fails Breach.too_few_copies
}

test "an acknowledgment during a swap is caught if either set has only three copies" {
  var world = after("replace c2; wait; lose 1 a {each("c2", "c3")}; write P1=1; wait")
  expect world.check(:acknowledged(1, 1)) fails Breach.too_few_copies
}

test "the end of a swap is caught if it leaves an acknowledged record on three disks" {
  var world = after("lose 1 a; write P1=1; wait; replace c2; lose 1 c3; wait")
  step = each(SwapStep.finished, SwapStep.abandoned)
  expect world.check(:swapped(step, Swap {
    doubtful: c2,
    newcomer: c3,
  })) fails Breach.too_few_copies
}

test "a recovery is caught as soon as it loses or changes a group" {
  (instead, expected) = each(
    ("wait", Breach.lost),
    ("write P1=1; wait", Breach.lost),
    ("write P1=1; write P1=2; wait", Breach.unexpected),
    ("write P1=1; write P1=2 P2=4; wait", Breach.unexpected),
  )

  var world = after("write P1=1; write P1=2 P2=3; wait")
  world.cluster = after(instead).cluster

  // With three nodes the cut is never final, so only the check of the recovery can see it.
  world.play("crash writer; crash a b1; start writer; wait") catch Breach(breach) {
    expect breach == expected
    return
  }

  panic("the audit saw nothing wrong")
}

test "a recovery is caught if it brings back a group that was cut off" {
  written = "lose 1 a b; write P1=1; wait; crash writer"
  var world = after("{written}; crash c; start writer; wait")
  world.cluster = after(written).cluster
  expect world.play("crash a b1; start writer; wait") fails Breach.unexpected
}
