// An onlooker who remembers what was written, and checks each promise as the writer makes it. It
// looks at the nodes' disks and not at the writer's tally, and uses none of the protocol's rules.
import ../protocol/membership { NodeId, NodeSet }
import ../protocol/records { Record }

pub table Breach | message: LogLine {
  too_few_copies | "a record was promised without being on four nodes of each set"
  lost           | "an acknowledged group was lost"
  split          | "the durable point is partway through a group"
  unexpected     | "recovery found a record that had been cut off, or was never written"
  given_up       | "recovery read a node that had been given up"
}

pub type Audit {
  history: List<Record> = [],  // Everything written that hasn't been cut off.
  group_ends: Set<Int> = Set(),
  pub readonly promised: Size = 0,
  counted: Map<NodeSet, Size> = Map(),  // How far each set's copies have already been counted.
  given_up: Set<NodeId> = Set(),
}

pub fn Audit.new() -> Audit { Audit {} }

pub fn Audit.note_group(edit self, group: [Record]) {
  @history.extend(group)
  @group_ends.add(@history.size)
}

pub fn Audit.note_given_up(edit self, node: NodeId) { @given_up.add(node) }

// The writer says that everything up to `point` is durable.
pub fn Audit.check_promise(
  edit self,
  point: Size,
  sets: [NodeSet],
  has_copy: fn(NodeId, Record) -> Bool,
) {
  @check_point(point)
  for set in sets {
    edit counted = @counted.get_or_insert(set, 0)
    for record in @history[counted..point] {
      if set.count(node => has_copy(node, record) and not @given_up.has(node)) < 4 {
        fail Breach.too_few_copies
      }
    }

    counted = point
  }

  @promised = point
}

// Has the next check count the copies of every record again, and not just those of the new ones.
pub fn Audit.forget_counts(edit self) { @counted.clear() }

pub fn Audit.check_sources(self, sources: [NodeId]) {
  if sources.any(node => @given_up.has(node)) { fail Breach.given_up }
}

pub fn Audit.check_recovery(self, found: [Record]) {
  if found != @history.first_items(found.size) { fail Breach.unexpected }
  @check_point(found.size)
}

fn Audit.check_point(self, point: Size) {
  if point < @promised { fail Breach.lost }
  if point > 0 and not @group_ends.has(point) { fail Breach.split }
}

// A recovery is final, so nothing that it didn't promise may be seen again.
pub fn Audit.note_cut(edit self) {
  for position in @promised + 1..=@history.size { _ = @group_ends.swap_remove(position) }
  @history.truncate(@promised)
}
