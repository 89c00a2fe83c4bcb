// The nodes and the writer, on machines that can fail, joined by the simulated network.
import random { Rng }
import ../protocol/gap_cache { GapCache }
import ../protocol/given_up { GivenUp }
import ../protocol/manifest { Manifest }
import ../protocol/membership { NodeId, NodeSet, Site, Swap, by_name }
import ../protocol/messages { Event, Letter, Outbox }
import ../protocol/node { Node }
import ../protocol/records { Epoch, Holdings, Record }
import ../protocol/recovery { Recovery }
import ../protocol/session { Session }
import ../protocol/writer { Group, Refusal, Writer }
import ./narrator { Narrator }
import ./network { Network }

// The milliseconds between the writer's resends, and between a node's turns at gossip.
const turn_length = 20

// A node that's down keeps its disk. One that's destroyed never runs again.
pub type Health = up | down | destroyed

pub type Machine {
  pub readonly node: Node,
  pub readonly health: Health = :up,
  cache: GapCache = GapCache.new(),  // A crash needn't clear this, since it changes no letter.
  reported: Holdings = Holdings {},  // What its receipts have told the latest writer.
}
  claim @cache.agrees_with(@node.log)

// A writer can't know that a node was destroyed after it sent a receipt, so the audit still counts
// that copy. It counts nothing else on a destroyed node's disk.
pub fn Machine.counts_as_copy(self, record: Record) -> Bool {
  @node.log.get(record.position) == record
    and (@health is not :destroyed or @reported.has(record.position))
}

fn Machine.note_receipt(edit self, holdings: Holdings) {
  @reported.complete = max(@reported.complete, holdings.complete)
  for position in holdings.beyond {
    if position > @reported.complete { @reported.beyond.add(position) }
  }
}

pub type Target = site(Site) | node(NodeId)
pub type Targets = List<Target> where not it.is_empty()

// In an order, a site stands for its members, destroyed or not.
fn Target.among(self, members: NodeSet) -> List<NodeId> {
  match self {
    :site(site) => members.filter(node => node.site == site)
    :node(node) => [node]
  }
}

// What the writer can be asked to do.
pub type Order = write(Group) | replace(NodeId) | finish | abandon | rebuild(Targets)

pub type WriterIsDown {}

pub table Unreadable | reason: Str {
  destroyed          | "has been destroyed"
  given_up           | "has been given up"
}

pub type Cluster {
  pub readonly now: Size = 0,
  pub readonly machines: Map<NodeId, Machine>,
  pub readonly session: Session?,  // This is none while the writer is down.
  pub readonly epoch: Epoch,
  pub readonly given_up: GivenUp,  // Like the addresses, this outlasts the writer.
  // The manifest that the latest final cut was made with. It's only for reading a disk, whose node
  // may have missed that cut and outlived all who knew of it.
  final_manifest: Manifest,
  pub readonly narrator: Narrator = Narrator.new(),
  pub network: Network,
}
  // It has all the cuts of a writer whose own is final.
  claim if @session is some(:writing(active)) and active.is_final() {
    active.manifest.revises(@final_manifest)
  }
  // Nothing but a final cut changes it, so it outlasts the writer and the nodes.
  claim every method {
    @final_manifest == old @final_manifest
      or (@session is some(:writing(active)) and active.is_final())
  }

pub fn Cluster.new(take rng: Rng) -> Cluster {
  first = Writer.founding()
  Cluster {
    machines: Map.of(first.manifest.membership.nodes(), id => (id, Machine { node: Node.new(id) })),
    epoch: first.manifest.epoch(),
    given_up: GivenUp.nobody(),
    final_manifest: first.manifest,
    session: Session.writing(first),
    network: Network.new(rng),
  }
}

// The writer, if it's up and has found the durable point.
pub fn Cluster.writer(self) -> read Writer? {
  if @session is some(:writing(active)) { active } else { none }
}

pub fn Cluster.order(edit self, order: Order) {
  some(running) = edit @session else fail WriterIsDown {}
  :writing(active) = edit running else fail Refusal.recovering
  var out = Outbox {}
  match order {
    :write(group) => active.write(group, edit out)
    :replace(leaving) => {
      newcomer = next_name(@machines, leaving.site)
      active.begin_swap(Swap { leaving, newcomer })
      @machines[newcomer] = Machine { node: Node.new(newcomer) }
    }
    :finish => active.finish_swap()
    :abandon => active.abandon()
    :rebuild(targets) => {
      named = targets.flat_map(target => target.among(active.manifest.membership.old_set))
      active.order_rebuild(named)
    }
  }

  for letter in take out.letters { @network.send(letter) }
}

fn next_name(machines: Map<NodeId, Machine>, site: Site) -> NodeId {
  NodeId { site, number: machines.count((id, _) => id.site == site) + 1 }
}

pub fn Cluster.is_ready_to_rebuild(self) -> Bool {
  @writer() is some(active) and active.is_ready_to_rebuild()
}

// Makes the newcomers for a rebuild that's ready, and has the writer go ahead with it.
pub fn Cluster.give_up(edit self) -> List<Event> {
  some(:writing(active)) = edit @session else panic("only a running writer is ready to rebuild")
  order = active.pending else panic("a rebuild is pending until it goes ahead")
  var swaps = List<Swap>(), out = Outbox {}
  for leaving in by_name(order.leaving) {
    newcomer = next_name(@machines, leaving.site)
    @machines[newcomer] = Machine { node: Node.new(newcomer) }
    swaps.push(Swap { leaving, newcomer })
  }

  stage = active.stage
  before = active.manifest
  active.give_up(swaps, edit out)  // allow(slow-guard): it checks three swaps at most.
  @given_up = active.manifest.given_up
  for letter in take out.letters { @network.send(letter) }
  @narrator.tell_going_ahead(stage, before, active.manifest)
}

// The node's whole groups. It needs no writer, and the node needn't be running.
pub fn Cluster.read_disk(self, id: NodeId) -> List<Record> {
  require @machines.has(id)

  claim fails == (@machines[id].health is :destroyed or @given_up.has(id))
  claim if succeeds { result == @machines[id].node.whole_groups(@final_manifest) }

  if @is_destroyed(id) { fail Unreadable.destroyed }
  if @given_up.has(id) { fail Unreadable.given_up }
  @machines[id].node.whole_groups(@final_manifest)
}

// Does nothing to a node that has been destroyed.
pub fn Cluster.set_health(edit self, id: NodeId, health: Health) {
  if not @is_destroyed(id) { @machines[id].health = health }
}

// The letters that it has already sent still arrive.
pub fn Cluster.crash_writer(edit self) { @session = none }

pub fn Cluster.start_writer(edit self) {
  // It does nothing to a writer that's running, even one that's still recovering.
  claim if old @session is not none { identical(self, old self) }

  if @session is not none { return }
  @epoch += 1
  for _, edit machine in @machines { machine.reported = Holdings {} }
  @session = Session.recovering(Recovery.new(@epoch, @machines.keys(), @given_up))
}

// Runs for a millisecond.
pub fn Cluster.advance(edit self) -> List<Event> {
  @now += 1
  var out = Outbox {}
  for letter in take @network.advance() { @deliver(letter, edit out) }
  if @now % turn_length == 0 {
    if edit @session is some(running) { running.resend(edit out) }
    for _, edit machine in @machines {
      if machine.health is :up {
        machine.node.ask_peer(@now / turn_length, edit machine.cache, edit out)
      }
    }
  }

  if @session is some(:writing(active)) { @narrator.complete(edit out.events, active) }
  for letter in take out.letters { @network.send(letter) }
  out.events
}

fn Cluster.deliver(edit self, take letter: Letter, edit out: Outbox) {
  match take letter {
    :request(to, request) => if @is_up(to) { @machines[to].node.hear_writer(request, edit out) }
    :gossip(from, to, :ask(version, gaps)) => if @is_up(to) {
      edit machine = @machines[to]
      machine.node.answer_peer(from, version, gaps, edit machine.cache, edit out)
    }
    :gossip(from, to, :offer(batch)) => if @is_up(to) {
      @machines[to].node.take_offer(from, batch, edit out)
    }
    :reply(from, reply) => if edit @session is some(running) {
      if reply is :stored(receipt) and receipt.version.epoch == @epoch {
        @machines[from].note_receipt(receipt.holdings)
      }

      was_final = running.final_manifest() is not none
      running.hear(from, reply, edit out)
      if not was_final and running.final_manifest() is some(latest) { @final_manifest = latest }
    }
  }
}

fn Cluster.is_up(self, id: NodeId) -> Bool { @machines[id].health is :up }
pub fn Cluster.is_destroyed(self, id: NodeId) -> Bool { @machines[id].health is :destroyed }
