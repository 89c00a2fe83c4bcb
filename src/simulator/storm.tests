test "a storm breaks no rule, and after the repair every member has the whole log" (seed: Int) {
  var world = Simulation.new(seed)
  run(edit world, seed, 500, _ => {})
  active = world.cluster.writer() else panic("the repair lets the writer recover")
  expect active.stage is :settled and active.durable == active.log.size
  for id in active.manifest.membership.nodes() {
    expect world.cluster.is_destroyed(id)
      or world.cluster.machines[id].node.log.records() == active.log
  }
}

test "a long storm has every kind of event" {
  var world = Simulation.new(2), transcript = ""
  run(edit world, 2, 3000, text => transcript.add("{text}\n"))
  for words in [
    "is acknowledged",
    "is final",
    "is finished",
    "is abandoned",
    "fills in",
    "drops",
    "refuses",
    "is given up",
    "rebuild is finished",
  ] {
    expect transcript.contains(words)
  }
}

test "the repair abandons a finish whose newcomer was destroyed" {
  var world = Simulation.new(2081), commands = List<Text>()
  run(edit world, 2081, 200, text => if text.starts_with("> ") { commands.push(text) })
  expect commands.last_items(3) == ["> abandon", "> wait 1000", "> show"]
  expect world.cluster.writer()?.stage == :settled
}

test "the repair rebuilds a set that's down to three, and writing goes on" {
  var repairs = 0
  for seed in 0..100 {
    var world = Simulation.new(seed), commands = List<Text>()
    run(edit world, seed, 60, text => if text.starts_with("> ") { commands.push(text) })
    if commands[commands.size - 3].starts_with("> rebuild") { repairs += 1 }
    world.run(:order(:write([Reading { pile: 9, value: 9 }])), _ => {})
    world.run(:wait(100), _ => {})
    active = world.cluster.writer() else panic("the repair lets the writer recover")
    expect active.log[..active.durable].last()?.reading.pile == 9
  }

  expect repairs > 0
}

test "a storm destroys up to three members at a time, and rebuilds some that are only cut off" {
  var world = Simulation.new(1), rng = random.stream(1, 1), most = 0, rebuilds_isolated = false
  for _ in 0..3000 {
    before = world.cluster.given_up.size()
    carry_out(edit world, next_command(world.cluster, edit rng), _ => {})
    cluster = world.cluster
    members = cluster.writer()?.manifest.membership.nodes() else continue
    most = max(most, members.count(id => cluster.is_destroyed(id)))
    for swap in cluster.given_up.swaps.value[before..] {
      if cluster.network.is_isolated(swap.leaving) and not cluster.is_destroyed(swap.leaving) {
        rebuilds_isolated = true
      }
    }
  }

  expect most == 3 and rebuilds_isolated
}
