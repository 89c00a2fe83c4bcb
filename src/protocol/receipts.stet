// What the nodes have told one writer that they hold.
//
// Within an epoch a node only gains records, so its receipts can be added up in any order.
import ./given_up { GivenUp }
import ./manifest { Manifest, Version, is_left_in }
import ./membership { Membership, NodeId, NodeSet }
import ./messages { Receipt }

pub type Receipts { by_node: Map<NodeId, Receipt> }

pub fn Receipts.new() -> Receipts { Receipts { by_node: Map() } }

// A node is credited with exactly what it has reported.
pub spec fn Receipts.are_sum_of(self, before: Receipts, node: NodeId, receipt: Receipt) -> Bool {
  of_records = every other: NodeId {
    every position: Int {
      @holds(other, position)
        == (before.holds(other, position) or (other == node and receipt.holdings.has(position)))
    }
  }

  of_versions = every other: NodeId {
    every version: Version {
      @has_reached(other, version)
        == (before.has_reached(other, version) or (other == node and receipt.version >= version))
    }
  }

  of_records and of_versions
}

pub fn Receipts.add(edit self, node: NodeId, receipt: Receipt) {
  claim @are_sum_of(old self, node, receipt)
  claim @has_every_quorum_of(old self)
  claim @is_as_recoverable_as(old self)

  edit known = @by_node.get(node) else {
    @by_node[node] = receipt
    return
  }

  if receipt.version > known.version { known.version = receipt.version }
  known.holdings.add_all(receipt.holdings)
}

pub fn Receipts.holds(self, node: NodeId, position: Int) -> Bool {
  @by_node.get(node) is some(known) and known.holdings.has(position)
}

pub fn Receipts.follows(self, node: NodeId, version: Version) -> Bool {
  @by_node.get(node) is some(known) and known.version == version
}

// The node has reported this version of the manifest, or a later one.
pub spec fn Receipts.has_reached(self, node: NodeId, version: Version) -> Bool {
  @by_node.get(node) is some(known) and known.version >= version
}

pub spec fn Receipts.four_have_reached(self, set: NodeSet, version: Version) -> Bool {
  opaque
  set.count(node => @has_reached(node, version)) >= 4
}

pub spec fn Receipts.has_manifest_quorum(self, manifest: Manifest) -> Bool {
  @four_have_reached(manifest.membership.old_set, manifest.version)
    and @four_have_reached(manifest.membership.new_set, manifest.version)
}

pub spec fn Receipts.has_every_quorum_of(self, before: Receipts) -> Bool {
  every set: NodeSet {
    every version: Version {
      if before.four_have_reached(set, version) { @four_have_reached(set, version) }
    }
  }
}

// Any three of the set that haven't been given up include one that has reported the version.
pub spec fn Receipts.is_recoverable(
  self,
  set: NodeSet,
  given_up: GivenUp,
  version: Version,
) -> Bool {
  opaque

  claim if @four_have_reached(set, version) { result }

  set.count(node => @has_reached(node, version) or given_up.has(node)) >= 4
}

// The same goes for each record up to the point.
pub spec fn Receipts.is_log_recoverable(self, set: NodeSet, given_up: GivenUp, point: Int) -> Bool {
  opaque
  every position in 1..=point {
    set.count(node => @holds(node, position) or given_up.has(node)) >= 4
  }
}

pub spec fn Receipts.is_as_recoverable_as(self, before: Receipts) -> Bool {
  every set: NodeSet {
    every given_up: GivenUp {
      (every version: Version {
        if before.is_recoverable(set, given_up, version) { @is_recoverable(set, given_up, version) }
      })
        and every point: Int {
          if before.is_log_recoverable(set, given_up, point) {
            @is_log_recoverable(set, given_up, point)
          }
        }
    }
  }
}

pub proof fn position_is_recoverable(
  receipts: Receipts,
  set: NodeSet,
  given_up: GivenUp,
  point: Int,
  position: Int,
) {
  require receipts.is_log_recoverable(set, given_up, point), 1 <= position <= point
  claim set.count(node => receipts.holds(node, position) or given_up.has(node)) >= 4
}

// What's recoverable from a set is so from an earlier one, and stays so as more nodes are given up.
pub proof fn stays_recoverable(
  receipts: Receipts,
  set: NodeSet,
  fewer: GivenUp,
  earlier: NodeSet,
  more: GivenUp,
) {
  require more.includes(fewer), is_left_in(earlier, set, more)
  claim every version: Version {
    if receipts.is_recoverable(set, fewer, version) {
      receipts.is_recoverable(earlier, more, version)
    }
  }

  claim every point: Int {
    if receipts.is_log_recoverable(set, fewer, point) {
      receipts.is_log_recoverable(earlier, more, point)
    }
  }

  prove every position: Int {
    earlier.count(node => receipts.holds(node, position) or more.has(node))
      >= set.count(node => receipts.holds(node, position) or fewer.has(node))
  }
}

pub fn Receipts.is_complete_to(self, node: NodeId, point: Size) -> Bool {
  @by_node.get(node) is some(known) and known.holdings.complete >= point
}

pub fn Receipts.has_quorum(self, membership: Membership, position: Int) -> Bool {
  membership.has_quorum(:write, node => @holds(node, position))
}
