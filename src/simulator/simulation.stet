// Carries out a script's commands on a cluster, tells what happens, and has the audit check it.
import random
import ../protocol/membership { Membership, NodeId }
import ../protocol/messages { Event }
import ../protocol/writer { Refusal }
import ./audit { Audit }
import ./cluster { Cluster, Order, Target, WriterIsDown }
import ./report
import ./script { Action, Command }

pub data NoSuchNode { node: NodeId }

pub type Simulation {
  pub readonly cluster: Cluster,
  audit: Audit,
  acknowledged: Size = 0,
  recoveries: Size = 0,
}

pub fn Simulation.new(seed: Int) -> Simulation {
  Simulation.watching(Cluster.new(random.new(seed)))
}

// The audit takes it that nothing has been written to the cluster yet.
pub fn Simulation.watching(take cluster: Cluster) -> Simulation {
  Simulation { cluster, audit: Audit.new() }
}

// `say` gets one or more lines at a time, without the last line break.
pub fn Simulation.run(edit self, command: Command, say: fn(Str)) {
  // Reading a node changes nothing, down to the clock and the network's random numbers.
  claim if command is :read_node(_) { identical(self, old self) }

  say("> {command.line()}")
  match command {
    :order(order) => @order(order, say)
    :act(action, targets) => for target in targets {
      for node in @nodes_of(target) { @act(action, node, say) }
    }
    :crash_writer => @cluster.crash_writer()
    :start_writer => @cluster.start_writer()
    :loss(percent) => @cluster.network.loss = percent
    :heal => @cluster.network.heal()
    :wait(milliseconds) => @wait(milliseconds, say)
    :show => say(report.describe_cluster(@cluster).trim_end())
    :read => match @cluster.writer() {
      some(active) => say(report.describe_readings(active).trim_end())
      none => say("refused: no running writer has found the durable point")
    }
    :read_node(node) => say(@read_node(node))
  }
}

fn Simulation.read_node(self, node: NodeId) -> Text {
  @check_exists(node)
  groups = @cluster.read_disk(node) catch refusal { return "refused: {node} {refusal.reason}" }
  report.describe_disk(node, groups)
}

fn Simulation.order(edit self, order: Order, say: fn(Str)) {
  if order is :replace(leaving) { @check_exists(leaving) }
  if order is :rebuild(targets) {
    for target in targets {
      if target is :node(node) { @check_exists(node) }
    }
  }

  @cluster.order(order) catch failure {
    match failure {
      Refusal(refusal) => say("refused: {refusal.reason}")
      WriterIsDown(_) => say("refused: the writer is down")
    }

    return
  }

  if order is :write(group) {
    active = @cluster.writer() else panic("the writer has just taken an order")
    @audit.note_group(active.log.last_items(group.size))
    positions = report.span(active.log.size - group.size + 1, active.log.size)
    say(@timed("group {positions} is sent"))
  }
}

fn Simulation.check_exists(self, node: NodeId) {
  if not @cluster.machines.has(node) { fail NoSuchNode { node } }
}

// A site stands for those of its nodes that haven't been destroyed.
fn Simulation.nodes_of(self, target: Target) -> List<NodeId> {
  match target {
    :node(node) => {
      @check_exists(node)
      [node]
    }
    :site(site) =>
      @cluster.machines.keys().filter(node => node.site == site and not @cluster.is_destroyed(node))
  }
}

fn Simulation.act(edit self, action: Action, node: NodeId, say: fn(Str)) {
  if @cluster.is_destroyed(node) {
    say("refused: {node} has been destroyed")
    return
  }

  match action {
    :crash => @cluster.set_health(node, :down)
    :start => @cluster.set_health(node, :up)
    :destroy => @cluster.set_health(node, :destroyed)
    :isolate => @cluster.network.isolate(node)
    :lose(position) => @cluster.network.block(node, position)
  }
}

fn Simulation.wait(edit self, milliseconds: Size, say: fn(Str)) {
  for _ in 0..milliseconds {
    for event in @cluster.advance() { @tell(event, say) }

    // This comes last, so that the millisecond's promises are checked against the members they were
    // made for.
    if @cluster.is_ready_to_rebuild() {
      for event in @cluster.give_up() { @tell(event, say) }
    }
  }
}

fn Simulation.tell(edit self, event: Event, say: fn(Str)) {
  say(@timed(report.describe_event(event)))
  @check(event)
}

fn Simulation.members(self) -> Membership {
  (@cluster.writer() else panic("only a running writer makes promises")).manifest.membership
}

fn Simulation.timed(self, text: Str) -> Text { "{"{@cluster.now}".pad_start(6)} ms  {text}" }

fn Simulation.check(edit self, event: Event) {
  match event {
    :acknowledged(_, last) => {
      @check_promise(last)
      @acknowledged += 1
    }
    :found(_, sources) => {
      active = @cluster.writer() else panic("only a running writer recovers")
      @audit.check_sources(sources)
      @audit.check_recovery(active.log)
      @recoveries += 1
    }
    :cut_is_final(point) => {
      @audit.forget_counts()
      @check_promise(point)
      @audit.note_cut()
    }
    :given_up(swap) => @audit.note_given_up(swap.leaving)
    :swapped(:finished | :abandoned, _) | :rebuilt(_) => {
      @audit.forget_counts()
      @check_promise(@audit.promised)
    }
    :swap_decided(_, _) => {}  // The copies are counted as its recovery or its rebuild ends.
    :swapped(:begun, _) | :filled(_, _, _) | :dropped(_, _) | :refused(_, _) => {}
  }
}

fn Simulation.check_promise(edit self, point: Size) {
  members = @members()
  sets = [members.old_set, members.new_set]
  machines = @cluster.machines
  @audit.check_promise(point, sets, (id, record) => machines[id].counts_as_copy(record))
}

pub fn Simulation.verdict(self) -> Text {
  groups = @acknowledged.with_noun("acknowledged group", "acknowledged groups")
  "audit: no rule was broken in {groups} and {@recoveries.with_noun("recovery", "recoveries")}"
}
