// Makes up a script as it goes: writes and failures at random, and then a repair.
import random { Rng }
import ../protocol/membership { NodeId, Site }
import ../protocol/records { Reading }
import ../protocol/writer { Writer }
import ./cluster { Cluster, Order, Target }
import ./script { Command }
import ./simulation { NoSuchNode, Simulation }

table Move     | weight: F64 {
  write        | 24.0
  wait         | 36.0
  crash_node   | 4.0
  crash_site   | 1.0
  start_site   | 14.0
  isolate      | 2.0
  lose         | 3.0
  loss         | 2.0
  heal         | 9.0
  crash_writer | 1.0
  swap         | 6.0
  destroy      | 2.0
}

// The choices have a generator of their own, so the script that's printed replays exactly.
pub fn run(edit world: Simulation, seed: Int, steps: Size, say: fn(Str)) {
  var rng = random.stream(seed, 1)
  for _ in 0..steps {
    carry_out(edit world, next_command(world.cluster, edit rng), say)
  }

  everywhere = Site.all.map(site => Target.site(site))
  repair: List<Command> = [:show, :heal, :act(:start, everywhere), :start_writer, :wait(1000)]
  for command in repair { carry_out(edit world, command, say) }

  // A finish that's still pending has lost its newcomer.
  if world.cluster.writer()?.stage is some(:finishing(_)) {
    carry_out(edit world, :order(:abandon), say)
    carry_out(edit world, :wait(1000), say)
  }

  carry_out(edit world, :show, say)
}

fn carry_out(edit world: Simulation, command: Command, say: fn(Str)) {
  world.run(command, say) catch NoSuchNode(_) { panic("a storm only names nodes that exist") }
}

fn next_command(cluster: Cluster, edit rng: Rng) -> Command {
  if cluster.session is none and rng.chance(0.5) { return :start_writer }

  // A crash while a group is waiting is the only kind that leaves anything to cut off.
  is_waiting = cluster.writer() is some(active) and active.durable < active.log.size
  if is_waiting and rng.chance(0.08) { return :crash_writer }
  weights = Move.all.map(move => move.weight)
  loop {
    move = Move.all[rng.weighted(weights) else panic("the weights are positive")]
    if command_for(move, cluster, edit rng) is some(command) { return command }
  }
}

// Returns none if the move makes no sense just now.
fn command_for(move: Move, cluster: Cluster, edit rng: Rng) -> Command? {
  node = try rng.choice(cluster.machines.keys().filter(id => not cluster.is_destroyed(id)))
  match move {
    :write => {
      if (try cluster.writer()).stage is :sealing { return none }
      size = rng.between(1, 4)
      :order(:write(List.filled_by(size, at => Reading {
        pile: at + 1,
        value: rng.between(380, 450),
      })))
    }
    :wait => :wait(if rng.chance(0.3) { rng.between(1, 6) } else { rng.between(10, 80) })
    :crash_node => :act(:crash, [:node(node)])
    :crash_site => :act(:crash, [:site(node.site)])
    :start_site => :act(:start, [:site(node.site)])
    :isolate => :act(:isolate, [:node(node)])
    :lose => {
      position = (try cluster.writer()).log.size + rng.between(1, 4)
      count = rng.between(1, 3)
      :act(:lose(position), rng.sample(Site.all, count).map(site => Target.site(site)))
    }
    :loss => :loss(rng.between(5, 50))
    :heal => :heal
    :crash_writer => :crash_writer
    :swap => :order(swap_step(cluster, try cluster.writer(), edit rng))
    :destroy => if can_spare(cluster, try cluster.writer(), node) {
      :act(:destroy, [:node(node)])
    } else {
      none
    }
  }
}

// Replaces a destroyed member first, if there is one.
fn swap_step(cluster: Cluster, active: Writer, edit rng: Rng) -> Order {
  membership = active.manifest.membership
  if membership.swap() is not none {
    return if rng.chance(0.7) { :finish } else { :abandon }
  }

  dead = membership.old_set.first_where(id => cluster.is_destroyed(id))
  :replace(dead else membership.old_set[rng.below(6)])
}

// No more than two members are destroyed at a time, so that the repair can always succeed.
fn can_spare(cluster: Cluster, active: Writer, node: NodeId) -> Bool {
  members = active.manifest.membership.nodes()
  active.stage is :settled
    and (not members.has(node) or members.count(id => cluster.is_destroyed(id)) < 2)
}
