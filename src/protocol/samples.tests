// Values that several modules' tests use.
import ./membership { NodeId }
import ./records { Epoch, Position, Reading, Record }

pub const a1 = NodeId { site: :a, number: 1 }
pub const a2 = NodeId { site: :a, number: 2 }
pub const b1 = NodeId { site: :b, number: 1 }
pub const b2 = NodeId { site: :b, number: 2 }
pub const c1 = NodeId { site: :c, number: 1 }
pub const c2 = NodeId { site: :c, number: 2 }
pub const c3 = NodeId { site: :c, number: 3 }

// Its reading tells it apart from every other record.
pub fn record(epoch: Epoch, position: Position, ends_group: Bool = true) -> Record {
  Record { epoch, position, reading: Reading { pile: epoch, value: position }, ends_group }
}
