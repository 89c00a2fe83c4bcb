// Values that several modules' tests use.
import ./given_up { GivenUp }
import ./membership { NodeId, Swap }
import ./messages { Request }
import ./records { Epoch, Position, Reading, Record }

pub const a1 = NodeId { site: :a, number: 1 }
pub const a2 = NodeId { site: :a, number: 2 }
pub const a3 = NodeId { site: :a, number: 3 }
pub const a4 = NodeId { site: :a, number: 4 }
pub const a5 = NodeId { site: :a, number: 5 }
pub const b1 = NodeId { site: :b, number: 1 }
pub const b2 = NodeId { site: :b, number: 2 }
pub const b3 = NodeId { site: :b, number: 3 }
pub const c1 = NodeId { site: :c, number: 1 }
pub const c2 = NodeId { site: :c, number: 2 }
pub const c3 = NodeId { site: :c, number: 3 }
pub const c4 = NodeId { site: :c, number: 4 }

// Each pair is a node and the newcomer that it's given up for.
pub fn swaps_of(pairs: [(NodeId, NodeId)]) -> List<Swap> {
  pairs.map(((leaving, newcomer)) => Swap { leaving, newcomer })
}

pub fn gave_up(pairs: [(NodeId, NodeId)]) -> GivenUp {
  GivenUp.nobody().followed_by(swaps_of(pairs))
}

pub fn fence(epoch: Epoch) -> Request { :fence(epoch, GivenUp.nobody()) }

// Its reading tells it apart from every other record.
pub fn record(epoch: Epoch, position: Position, ends_group: Bool = true) -> Record {
  Record { epoch, position, reading: Reading { pile: epoch, value: position }, ends_group }
}
