test "a storm breaks no rule, and after the repair every member has the whole log" (seed: Int) {
  var world = Simulation.new(seed)
  run(edit world, seed, 500, _ => {})
  active = world.cluster.writer() else panic("the repair lets the writer recover")
  expect active.stage is :settled and active.durable == active.log.size
  for id in active.manifest.membership.nodes() {
    expect world.cluster.is_destroyed(id)
      or world.cluster.machines[id].node.log.records() == active.log
  }
}

test "a long storm has every kind of event" {
  var world = Simulation.new(1), transcript = ""
  run(edit world, 1, 3000, text => transcript.add("{text}\n"))
  for words in [
    "is acknowledged", "is final", "is finished", "is abandoned", "fills in", "drops", "refuses",
  ] {
    expect transcript.contains(words)
  }
}

test "the repair abandons a finish whose newcomer was destroyed" {
  var world = Simulation.new(429), commands = List<Text>()
  run(edit world, 429, 200, text => if text.starts_with("> ") { commands.push(text) })
  expect commands.last_items(3) == ["> abandon", "> wait 1000", "> show"]
  expect world.cluster.writer()?.stage == :settled
}
