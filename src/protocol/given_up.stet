// Who has been given up for whom, in order. Each start of the writer is told this, since the nodes
// that were given up may not know it, and three of them would make a recovery quorum.
import ./membership { NodeId, Swap }

pub type GivenUp { pub readonly swaps: Frozen<List<Swap>> }

pub fn GivenUp.nobody() -> GivenUp { GivenUp { swaps: Frozen.of(List<Swap>()) } }

pub fn GivenUp.followed_by(self, more: [Swap]) -> GivenUp {
  claim result.swaps.value == @swaps.value + more

  var swaps = copy @swaps.value
  swaps.extend(more)
  GivenUp { swaps: Frozen.of(swaps) }
}

pub fn GivenUp.size(self) -> Size { @swaps.value.size }

pub fn GivenUp.has(self, node: NodeId) -> Bool { @swaps.value.any(swap => swap.leaving == node) }

// The newcomer that took the node's place, or else the node itself.
pub fn GivenUp.heir(self, node: NodeId) -> NodeId {
  claim result == node or @has(node)

  @swaps.value.first_where(swap => swap.leaving == node)?.newcomer else node
}

pub spec fn GivenUp.includes(self, other: GivenUp) -> Bool {
  every node: NodeId {
    if other.has(node) { @has(node) }
  }
}

// It's the earlier list, with or without more at the end.
pub fn GivenUp.extends(self, earlier: GivenUp) -> Bool {
  claim if result { @includes(earlier) }

  earlier.size() <= @size() and @swaps.value[..earlier.size()] == earlier.swaps.value
}
