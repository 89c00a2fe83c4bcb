// Draws scripts at random, for the tests of rules that have to hold in any script.
import random { Rng }
import ../protocol/membership { Membership, NodeId }
import ../simulator/playing { printed_by }
import ../simulator/simulation { Simulation }

pub type Mix = without_rebuilds | with_rebuilds

// A step of a drawn script, which has just been played.
pub data Step {
  number: Size,
  commands: Text,
  printed: List<Text>,
  members_before: Frozen<Membership>?,
  reached: List<NodeId>,  // The nodes that could have answered the writer during it.
}

pub fn Step.took(self, order: Str) -> Bool { @commands.starts_with(order) and @printed.size == 1 }

// A check that plays a long script of its own is only made after these.
pub fn Step.is_tenth(self) -> Bool { @number % 10 == 0 }

// Plays a script of 300 steps, and calls `check` after each. A seed has a script for each index.
pub fn follow_script<E>(
  seed: Int,
  index: Size,
  mix: Mix,
  check: fn(Step, edit Simulation, edit Rng) fails E,
) {
  var world = Simulation.new(seed), rng = random.stream(seed, index)
  for number in 0..300 {
    commands = match mix {
      :without_rebuilds => any_commands(world, edit rng)
      :with_rebuilds => any_commands_or_rebuild(world, edit rng)
    }

    members_before = world.cluster.writer()?.manifest.membership
    reached = if commands.starts_with("wait") { reachable_nodes(world) } else { [] }
    printed = printed_by(edit world, commands)
    check(Step { number, commands, printed, members_before, reached }, edit world, edit rng)
  }
}

fn reachable_nodes(world: Simulation) -> List<NodeId> {
  cluster = world.cluster
  cluster.machines.keys()
    .filter(id => cluster.machines[id].health is :up and not cluster.network.is_isolated(id))
}

// Those that have been neither destroyed nor given up.
pub fn standing_nodes(world: Simulation) -> List<NodeId> {
  cluster = world.cluster
  cluster.machines.keys()
    .filter(id => not cluster.is_destroyed(id) and not cluster.given_up.has(id))
}

// Unlike a storm, it takes no care to ask for what can be done, or to leave a way to repair it.
fn any_commands(world: Simulation, edit rng: Rng) -> Text {
  node = rng.choice(world.cluster.machines.keys()) else panic("there are nodes")
  match rng.below(40) {
    0..=5 => "write P1={rng.below(1000)}{" P2=7".repeat(rng.below(3))}"
    6..=8 => "replace {node}"
    9 | 10 => "finish"
    11 => "abandon"
    12 | 13 => "crash writer; start writer"
    14 => "crash {node}"
    15..=17 => "start {node.site.name}"
    18 => "{if rng.chance(0.3) { "destroy" } else { "isolate" }} {node}"
    19 => "lose {(world.cluster.writer()?.log.size else 0) + rng.between(1, 3)} a {node.site.name}"
    20 => "loss {rng.between(0, 100)}"
    21..=23 => "heal"
    else => "wait {rng.between(1, 30)}"
  }
}

fn any_commands_or_rebuild(world: Simulation, edit rng: Rng) -> Text {
  if rng.chance(0.93) { return any_commands(world, edit rng) }
  nodes = world.cluster.writer()?.manifest.membership.nodes() else world.cluster.machines.keys()
  "rebuild {rng.sample(nodes, rng.between(1, 3)).map(id => "{id}").join(" ")}"
}
