// Values that several modules' tests use.
import ./membership { NodeId }

pub const a1 = NodeId { site: :a, number: 1 }
pub const a2 = NodeId { site: :a, number: 2 }
pub const b1 = NodeId { site: :b, number: 1 }
pub const b2 = NodeId { site: :b, number: 2 }
pub const c1 = NodeId { site: :c, number: 1 }
pub const c2 = NodeId { site: :c, number: 2 }
pub const c3 = NodeId { site: :c, number: 3 }
