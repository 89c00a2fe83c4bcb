// Which nodes hold the copies, and which groups of them make a quorum.

pub type Site = a | b | c

// A name is never given to a second node, so a node can't come back with an empty disk.
pub data NodeId { site: Site, number: Size }

pub NodeId is Shown {
  fn text(self) -> Text { "{@site.name}{@number}" }
}

pub fn by_name(nodes: [NodeId]) -> List<NodeId> { nodes.sorted_by(id => (Int(id.site), id.number)) }

pub type NodeSet = [NodeId; 6]

pub table Quorum | needed: Int {
  write          | 4
  recovery       | 3
}

pub fn Quorum.is_met(self, set: NodeSet, agrees: fn(NodeId) -> Bool) -> Bool {
  set.count(node => agrees(node)) >= @needed
}

// One node in the place of another, whether a replacement swaps it out or a rebuild gives it up.
pub data Swap { leaving: NodeId, newcomer: NodeId }
pub type SwapStep = begun | finished | abandoned

// Six different nodes, two at each site.
spec fn is_spread(set: NodeSet) -> Bool {
  (every seat in 0..6 { Int(set[seat].site) == seat / 2 })
    and set[0] != set[1]
    and set[2] != set[3]
    and set[4] != set[5]
}

// The two sets are the same unless a node is being replaced.
pub type Membership { pub readonly old_set: NodeSet, pub readonly new_set: NodeSet }
  claim is_spread(@old_set) and is_spread(@new_set)
  // They differ in one seat at most.
  claim every seat in 0..6 {
    every other in 0..seat {
      @old_set[seat] == @new_set[seat] or @old_set[other] == @new_set[other]
    }
  }

pub fn Membership.founding() -> Membership {
  set: NodeSet = [
    NodeId { site: :a, number: 1 },
    NodeId { site: :a, number: 2 },
    NodeId { site: :b, number: 1 },
    NodeId { site: :b, number: 2 },
    NodeId { site: :c, number: 1 },
    NodeId { site: :c, number: 2 },
  ]
  Membership { old_set: set, new_set: set }
}

// Returns none unless the set has two different nodes at each site.
pub fn Membership.of(set: NodeSet) -> Membership? {
  claim if result is some(only) { only.old_set == set and only.new_set == set }

  for seat in 0..6 {
    if Int(set[seat].site) != seat / 2 { return none }
  }

  if set[0] == set[1] or set[2] == set[3] or set[4] == set[5] { return none }
  Membership { old_set: set, new_set: set }
}

pub fn Membership.has_quorum(self, quorum: Quorum, agrees: fn(NodeId) -> Bool) -> Bool {
  quorum.is_met(@old_set, agrees) and quorum.is_met(@new_set, agrees)
}

pub fn Membership.has(self, node: NodeId) -> Bool { @old_set.has(node) or @new_set.has(node) }

// The nodes of both sets, by site.
pub fn Membership.nodes(self) -> List<NodeId> {
  var nodes = List<NodeId>()
  for seat in 0..6 {
    nodes.push(@old_set[seat])
    if @new_set[seat] != @old_set[seat] { nodes.push(@new_set[seat]) }
  }

  nodes
}

// The replacement that's under way, if any.
pub fn Membership.swap(self) -> Swap? {
  for seat in 0..6 {
    if @old_set[seat] != @new_set[seat] {
      return Swap { leaving: @old_set[seat], newcomer: @new_set[seat] }
    }
  }

  none
}

// Returns none unless the leaving node is a member, and the newcomer is an outsider at its site.
pub fn Membership.begun(self, swap: Swap) -> Membership? {
  claim if result is some(next) {
    next.old_set == @old_set
      and next.new_set.has(swap.newcomer)
      and not next.new_set.has(swap.leaving)
  }

  seat = try @old_set.find(swap.leaving)
  if @has(swap.newcomer) or swap.newcomer.site != swap.leaving.site { return none }
  var new_set = @old_set
  new_set[seat] = swap.newcomer
  Membership { old_set: @old_set, new_set }
}

pub fn Membership.finished(self) -> Membership {
  Membership { old_set: @new_set, new_set: @new_set }
}

pub fn Membership.abandoned(self) -> Membership {
  Membership { old_set: @old_set, new_set: @old_set }
}

// A recovery hears from a node that took part in each write, even if a swap was begun, finished or
// abandoned between the two, since each of those steps keeps one of the sets.
pub proof fn quorums_meet(
  written: Membership,
  holders: [NodeId],
  asked: Membership,
  heard: [NodeId],
) {
  require written.old_set == asked.old_set or written.new_set == asked.new_set
  require written.has_quorum(:write, node => holders.has(node))
  require asked.has_quorum(:recovery, node => heard.has(node))

  claim any node in holders { heard.has(node) }
}

// Losing a site leaves a write quorum, and losing one more node leaves a recovery quorum.
pub proof fn survives_a_site(membership: Membership, site: Site, other: NodeId) {
  claim membership.has_quorum(:write, node => node.site != site)
  claim membership.has_quorum(:recovery, node => node.site != site and node != other)
}
