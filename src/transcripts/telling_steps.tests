// A step of a swap that no writer confirmed is told once, and just if it's kept.
import random
import server/scenarios
import ../main { check_transcript }
import ../protocol/manifest { Version }
import ../simulator/playing { after, play, printed_by, told_by }
import ../simulator/simulation { Simulation }

test "a step of a swap is told even if it's a recovery that settles it" {
  (orders, step) = each(
    ("replace c2", "begun"),
    ("replace c2; wait; finish; wait 20", "finished"),
    ("replace c2; wait; abandon", "abandoned"),
  )

  // The writer crashes just as it sends the step to the nodes.
  var world = Simulation.new(1)
  printed = printed_by(edit world, "{orders}; wait 20; crash writer; wait; start writer; wait")
  expect printed.last_items(2) == [
    "recovery is final: durable point 0, and anything later is cut off",
    "replacement of c2 by c3 is {step}",
  ]
}

test "an abandon during a recovery is told once, and only if it's kept" {
  (time, told) = each((0, "begun"), (20, "abandoned"))
  var world = after("replace c2; wait 20; crash writer; wait; crash a c3; start writer")
  play(edit world, "wait; abandon; wait {time}; crash writer; wait; start a c3")
  printed = printed_by(edit world, "start writer; wait; crash writer; start writer; wait")
  expect printed.filter(line => line.starts_with("replacement"))
    == ["replacement of c2 by c3 is {told}"]
}

test "an abandon that a recovery keeps is told, though the swap never was" with scenarios {
  check_transcript("""
    > crash a b1
    > replace c2
    > wait
    > abandon
    > wait
    > crash writer
    > start writer
    > wait
       425 ms  recovery reads b2 c1 c2 c3 and finds durable point 0
    > start a b1
    > wait
       605 ms  recovery is final: durable point 0, and anything later is cut off
       605 ms  replacement of c2 by c3 is abandoned
    audit: no rule was broken in 0 acknowledged groups and 1 recovery
    """)
}

test "an abandon that one recovery takes is told once, by the first that's final" with scenarios {
  check_transcript("""
    > crash a b1
    > replace c2
    > wait
    > crash writer
    > start writer
    > wait
       228 ms  recovery reads b2 c1 c2 c3 and finds durable point 0
    > abandon
    > wait
    > crash writer
    > start writer
    > wait
       628 ms  recovery reads b2 c1 c2 c3 and finds durable point 0
    > start a b1
    > wait
       804 ms  recovery is final: durable point 0, and anything later is cut off
       804 ms  replacement of c2 by c3 is abandoned
    > crash writer
    > start writer
    > wait
      1025 ms  recovery reads b2 c1 c2 and finds durable point 0
      1029 ms  recovery is final: durable point 0, and anything later is cut off
    audit: no rule was broken in 0 acknowledged groups and 3 recoveries
    """)
}

test "a recovery that forgets a swap and its abandon tells of neither" with scenarios {
  check_transcript("""
    > loss 100
    > replace c2
    > wait
    > abandon
    > wait
    > crash writer
    > heal
    > start writer
    > wait
       425 ms  recovery reads a2 c1 c2 c3 and finds durable point 0
       431 ms  recovery is final: durable point 0, and anything later is cut off
    audit: no rule was broken in 0 acknowledged groups and 1 recovery
    """)
}

test "a recovery that forgets both orders tells neither, even if a recovery took the abandon" {
  var world = after("crash a b1; replace c2; wait; crash writer; start writer; wait")
  play(edit world, "abandon; wait; crash writer; crash b c; wait; start a b1")
  expect told_by(edit world, "start writer; wait; start b c; wait") == [
    "recovery reads a1 a2 b1 and finds durable point 0",
    "recovery is final: durable point 0, and anything later is cut off",
  ]
}

test "a rebuild tells how it leaves a swap, once" {
  (orders, step, sixth) = each(
    ("wait 0; crash c3", "abandoned", "c2"),
    ("wait", "abandoned", "c2"),
    ("wait; crash a b1; abandon", "abandoned", "c2"),
    ("wait; crash a b1; crash writer; start writer; wait; abandon", "abandoned", "c2"),
    ("wait; destroy a c3; finish; wait; crash writer; start writer; wait", "abandoned", "c2"),
    ("wait; finish; wait 39; crash a b1; wait", "finished", "c3"),
    ("wait; finish; wait 39; crash a b1; wait; crash writer; start writer; wait", "finished", "c3"),
  )

  var world = after("write P1=1; wait; replace c2; {orders}; destroy a")
  told = told_by(edit world, "rebuild a; wait; crash writer; start writer; wait")
  expect told.filter(line => not line.starts_with("recovery") and not line.ends_with("begun")) == [
    "replacement of c2 by c3 is {step}",
    "a1 is given up for a3",
    "a2 is given up for a4",
    "rebuild is finished: members a3 a4 b1 b2 c1 {sixth}",
  ]
}

// The newest manifest among the nodes that a recovery is printed as reading.
fn version_read(printed: [Text], before: Simulation) -> Version? {
  line = try printed.first_where(text => text.starts_with("recovery reads"))
  before.cluster.machines.values()
    .filter(machine => line.words().has("{machine.node.id}"))
    .map(machine => machine.node.manifest.version)
    .max()
}

test "a final recovery has told the last step of a swap that it kept, once, and no later one" (
  seed: Int,
) {
  var world = Simulation.new(seed), rng = random.stream(seed, each(0..8)), told = List<Text>()
  var steps = Map<Version, Text>()  // The last step that each manifest stands for.
  play(edit world, "replace c2")
  steps[Version { epoch: 1, revision: 1 }] = "replacement of c2 by c3 is begun"
  for _ in 0..8 {
    running = rng.sample(world.cluster.machines.keys(), rng.between(1, 5)).map(id => "{id}")
    var printed = printed_by(edit world, "crash a b c; start {running.join(" ")}; wait 400")
    before = copy world
    printed += printed_by(edit world, "start writer; wait")
    if version_read(printed, before) is some(newest) and steps.get(newest) is some(step) {
      steps[Version { epoch: world.cluster.epoch, revision: 0 }] = step
    }

    if rng.chance(0.5) and printed_by(edit world, "abandon") == ["> abandon"] {
      version = world.cluster.writer()?.manifest.version else panic("it has taken an order")
      steps[version] = "replacement of c2 by c3 is abandoned"
      printed += printed_by(edit world, "wait {rng.below(40)}")
    }

    for line in printed.filter(text => text.starts_with("replacement")) {
      expect not told.has(line)
      told.push(line)
    }

    if world.cluster.writer() is some(active) and active.stage is :settled {
      expect told.last() == steps.get(active.manifest.version)
    }

    play(edit world, "crash writer")
  }
}
