// Makes up a script as it goes: writes and failures at random, and then a repair.
import random { Rng }
import ../protocol/membership { NodeId, Site }
import ../protocol/records { Reading }
import ../protocol/writer { Writer }
import ./cluster { Cluster, Order, Target, Targets }
import ./script { Command }
import ./simulation { NoSuchNode, Simulation }

table Move     | weight: F64 {
  write        | 24.0
  wait         | 36.0
  crash_node   | 4.0
  crash_site   | 1.0
  start_site   | 14.0
  isolate      | 2.0
  lose         | 3.0
  loss         | 2.0
  heal         | 9.0
  crash_writer | 1.0
  swap         | 6.0
  destroy      | 2.0
  disaster     | 1.0
  rebuild      | 4.0
}

// The choices have a generator of their own, so the script that's printed replays exactly.
pub fn run(edit world: Simulation, seed: Int, steps: Size, say: fn(Str)) {
  var rng = random.stream(seed, 1)
  for _ in 0..steps {
    carry_out(edit world, next_command(world.cluster, edit rng), say)
  }

  everywhere = Site.all.map(site => Target.site(site))
  repair: List<Command> = [:show, :heal, :act(:start, everywhere), :start_writer, :wait(1000)]
  for command in repair { carry_out(edit world, command, say) }

  // A finish that's still pending has lost its newcomer.
  if world.cluster.writer()?.stage is some(:finishing(_)) {
    carry_out(edit world, :order(:abandon), say)
    carry_out(edit world, :wait(1000), say)
  }

  if world.cluster.writer() is some(active) and has_lost_write_quorum(world.cluster, active) {
    order = rebuild_order(world.cluster, active) else panic("the sets differ in one node at most")
    carry_out(edit world, :order(order), say)
    carry_out(edit world, :wait(1000), say)
  }

  carry_out(edit world, :show, say)
}

fn has_lost_write_quorum(cluster: Cluster, active: Writer) -> Bool {
  not active.manifest.membership.has_quorum(:write, id => not cluster.is_destroyed(id))
}

fn carry_out(edit world: Simulation, command: Command, say: fn(Str)) {
  world.run(command, say) catch NoSuchNode(_) { panic("a storm only names nodes that exist") }
}

fn next_command(cluster: Cluster, edit rng: Rng) -> Command {
  if cluster.session is none and rng.chance(0.5) { return :start_writer }

  // A crash while a group is waiting is the only kind that leaves anything to cut off.
  is_waiting = cluster.writer() is some(active) and active.durable < active.log.size
  if is_waiting and rng.chance(0.08) { return :crash_writer }
  weights = Move.all.map(move => move.weight)
  loop {
    move = Move.all[rng.weighted(weights) else panic("the weights are positive")]
    if command_for(move, cluster, edit rng) is some(command) { return command }
  }
}

// Returns none if the move makes no sense just now.
fn command_for(move: Move, cluster: Cluster, edit rng: Rng) -> Command? {
  node = try rng.choice(cluster.machines.keys().filter(id => not cluster.is_destroyed(id)))
  match move {
    :write => {
      if (try cluster.writer()).stage is :finalizing_cut { return none }
      size = rng.between(1, 4)
      :order(:write(List.filled_by(size, at => Reading {
        pile: at + 1,
        value: rng.between(380, 450),
      })))
    }
    :wait => :wait(if rng.chance(0.3) { rng.between(1, 6) } else { rng.between(10, 80) })
    :crash_node => :act(:crash, [:node(node)])
    :crash_site => :act(:crash, [:site(node.site)])
    :start_site => :act(:start, [:site(node.site)])
    :isolate => :act(:isolate, [:node(node)])
    :lose => {
      position = (try cluster.writer()).log.size + rng.between(1, 4)
      count = rng.between(1, 3)
      :act(:lose(position), rng.sample(Site.all, count).map(site => Target.site(site)))
    }
    :loss => :loss(rng.between(5, 50))
    :heal => :heal
    :crash_writer => :crash_writer
    :swap => :order(swap_step(cluster, try cluster.writer(), edit rng))
    :destroy => destruction(cluster, try cluster.writer(), [node])
    :disaster => {
      active = try cluster.writer()
      standing = active.manifest.membership.nodes().filter(id => not cluster.is_destroyed(id))
      destruction(cluster, active, rng.sample(standing, rng.between(1, 3)))
    }
    :rebuild => :order(try rebuild_order(cluster, try cluster.writer()))
  }
}

// Replaces a destroyed member first, if there is one.
fn swap_step(cluster: Cluster, active: Writer, edit rng: Rng) -> Order {
  membership = active.manifest.membership
  if membership.swap() is not none {
    return if rng.chance(0.7) { :finish } else { :abandon }
  }

  dead = membership.old_set.first_where(id => cluster.is_destroyed(id))
  :replace(dead else membership.old_set[rng.below(6)])
}

// Names the members that are destroyed, and as many as can be spared of those that are only silent.
fn rebuild_order(cluster: Cluster, active: Writer) -> Order? {
  members = active.manifest.membership.old_set
  var leaving = members.filter(id => cluster.is_destroyed(id))
  for id in members {
    is_silent = cluster.machines[id].health is :down or cluster.network.is_isolated(id)
    if not is_silent or leaving.has(id) { continue }
    leaving.push(id)
    if not leaves_three(cluster, active, leaving) { _ = leaving.pop() }
  }

  :rebuild(try Targets.of(leaving.map(id => Target.node(id))))
}

// The repair can always succeed if each set has three nodes left that haven't been given up.
fn leaves_three(cluster: Cluster, active: Writer, lost: [NodeId]) -> Bool {
  members = active.manifest.membership
  sets = [members.old_set, members.new_set, active.former_set() else members.old_set]
  sets.all(
    set => set.count(
      id => not (lost.has(id) or cluster.is_destroyed(id) or cluster.given_up.has(id))
    ) >= 3
  )
}

// Returns none if the nodes can't be spared. While a step is unconfirmed a recovery may need sets
// that the writer has left, so the only nodes that are destroyed then are a rebuild's newcomers.
fn destruction(cluster: Cluster, active: Writer, nodes: [NodeId]) -> Command? {
  members = active.manifest.membership.nodes()
  are_newcomers = active.manifest.former_set() is some(former)
    and nodes.all(id => members.has(id) and not former.has(id))
  if active.stage is not :settled and not are_newcomers { return none }
  if members.count(id => cluster.is_destroyed(id) or nodes.has(id)) > 3 { return none }
  if not leaves_three(cluster, active, nodes + (active.pending?.leaving else [])) { return none }
  :act(:destroy, try Targets.of(nodes.map(id => Target.node(id))))
}
