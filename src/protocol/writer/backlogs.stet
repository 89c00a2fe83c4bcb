// Which unacknowledged records each node has yet to report. The receipts say that too, but a writer
// that's stalled would have to go through its whole log every turn.
import ../membership { NodeId }
import ../receipts { Receipts }

// The positions after `listed_to` have yet to be looked at.
data Backlog { positions: List<Int> = [], listed_to: Size = 0 }

pub type Backlogs { by_node: Map<NodeId, Backlog> }

pub fn Backlogs.new() -> Backlogs { Backlogs { by_node: Map() } }

pub spec fn Backlogs.crossed_off(self, node: NodeId, position: Int) -> Bool {
  @by_node.get(node) is some(backlog)
    and position <= backlog.listed_to
    and not backlog.positions.has(position)
}

pub spec fn Backlogs.agree_with(self, receipts: Receipts, durable: Int) -> Bool {
  every node: NodeId {
    every position: Int {
      if @crossed_off(node, position) { position <= durable or receipts.holds(node, position) }
    }
  }
}

// The positions after `durable` that the node hasn't reported, in a log that ends at `last`.
pub fn Backlogs.unreported(
  edit self,
  node: NodeId,
  receipts: Receipts,
  durable: Size,
  last: Size,
) -> List<Int> {
  proved require @agree_with(receipts, durable)

  claim @agree_with(receipts, durable)
  claim every position in durable + 1..=last {
    result.has(position) == not receipts.holds(node, position)
  }

  edit backlog = @by_node.get_or_insert(node, Backlog {})
  for at in max(backlog.listed_to, durable)..last { backlog.positions.push(at + 1) }
  backlog.listed_to = last
  backlog.positions.retain(position => position > durable and not receipts.holds(node, position))
  backlog.positions
}
