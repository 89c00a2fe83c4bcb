// What all of the machines together promise, in any world that any steps can lead to.
//
// A world keeps each writer as it last was, and a writer never takes back a record, its durable
// point or its cut. So what's said here of `earlier` covers all that it has ever announced.
import ../protocol/manifest { Manifest, Version }
import ../protocol/membership { NodeId, NodeSet }
import ../protocol/receipts { position_is_recoverable }
import ../protocol/records { Record }
import ./agreement { follows_as_written, holds_nothing_cut, last_final_epoch, was_kept }
import ./durability { acknowledged_stays, four_reported, node_agrees, reported_stays }
import ./history { log_was_written, recovery_was_told, version_was_issued, writer_is_borne_out }
import ./world { World }

// A receipt that a writer has counted stands for its own record at that position. The node still
// has that record, unless it's unacknowledged and the node has gone on to a later writer.
pub proof fn a_receipt_stands_for_the_record(world: World, epoch: Int, id: NodeId, at: Size) {
  spec runs = world.history().runs

  require runs.has_writer(epoch)

  spec writer = runs.writer(epoch)

  require at < writer.log.size, writer.receipts.holds(id, at + 1)

  claim world.nodes.get(id) is some(node)
    and (node.log.get(at + 1) == writer.log[at]
      or (at >= writer.durable and node.manifest.epoch() > epoch))

  reported_stays(world.history(), epoch, id, writer.log[at])
}

spec fn has_copy(world: World, id: NodeId, record: Record) -> Bool {
  opaque
  world.nodes.get(id) is some(node) and node.log.get(record.position) == record
}

spec fn copies(world: World, set: NodeSet, record: Record) -> Int {
  set.count(id => has_copy(world, id, record))
}

// Each acknowledged record is on four disks of the set in use, and stays there. It's on four of the
// new set too, unless a swap has begun since and the writer has yet to cover it again. During a
// rebuild, that goes for the resulting six.
pub proof fn acknowledged_records_have_four_copies(world: World, epoch: Int, at: Size) {
  spec runs = world.history().runs

  require runs.has_writer(epoch)

  spec writer = runs.writer(epoch)

  require at < writer.durable

  claim if writer.manifest.former_set() is none {
    copies(world, writer.manifest.membership.old_set, writer.log[at]) >= 4
  }

  claim if at < writer.covered {
    copies(world, writer.manifest.membership.new_set, writer.log[at]) >= 4
  }

  four_reported(writer, at + 1)
  has_a_copy_for_each_receipt(world, epoch, at, writer.manifest.membership.old_set)

  // During a swap, the same goes for the other set.
  has_a_copy_for_each_receipt(world, epoch, at, writer.manifest.membership.new_set)
}

proof fn has_a_copy_for_each_receipt(world: World, epoch: Int, at: Size, set: NodeSet) {
  spec runs = world.history().runs

  require runs.has_writer(epoch)

  spec writer = runs.writer(epoch)

  require at < writer.durable

  claim copies(world, set, writer.log[at]) >= set.count(id => writer.receipts.holds(id, at + 1))

  prove every seat in 0..6 {
    if writer.receipts.holds(set[seat], at + 1) { has_copy(world, set[seat], writer.log[at]) }
  } by {
    a_receipt_stands_for_the_record(world, epoch, set[seat], at)
  }
}

// Whatever has been given up, three nodes are left of the set in use, or during a rebuild of the
// former set. Each acknowledged record is on one of any three of those.
pub proof fn no_rebuild_takes_the_last_copies(world: World, epoch: Int, at: Size) {
  spec runs = world.history().runs

  require runs.has_writer(epoch)

  spec writer = runs.writer(epoch)
  spec keepers = writer.manifest.keepers()
  spec given_up = writer.manifest.given_up

  require at < writer.durable

  claim keepers.count(id => not given_up.has(id)) >= 3
  claim keepers.count(id => not has_copy(world, id, writer.log[at]) and not given_up.has(id)) <= 2

  position_is_recoverable(writer.receipts, keepers, given_up, writer.durable, at + 1)
  prove every seat in 0..6 {
    if writer.receipts.holds(keepers[seat], at + 1) {
      has_copy(world, keepers[seat], writer.log[at])
    }
  } by {
    a_receipt_stands_for_the_record(world, epoch, keepers[seat], at)
  }
}

// A node that was given up is in no quorum of that writer or a later one, and no later recovery
// reads it.
pub proof fn no_given_up_node_counts_again(world: World, earlier: Int, later: Int, id: NodeId) {
  spec runs = world.history().runs

  require earlier <= later, runs.has_writer(earlier), runs.has_writer(later)
  require runs.writer(earlier).manifest.given_up.has(id)

  claim not runs.writer(later).manifest.membership.has(id)
  claim if earlier < later {
    runs.has_finding(later) and not runs.finding(later).sources.has(id)
  }

  if earlier == later { return }
  writer_is_borne_out(world.history(), later)
  recovery_was_told(world.history(), earlier, later)
}

// Every later recovery finds all that a writer has acknowledged, unchanged. That's so even if the
// writer acknowledges it after that recovery, or if the recovery never becomes final.
pub proof fn no_acknowledged_group_is_lost(world: World, earlier: Int, later: Int) {
  spec runs = world.history().runs

  require earlier < later, runs.has_writer(earlier), runs.has_writer(later)

  claim every at in 0..runs.writer(earlier).durable {
    runs.writer(later).log.get(at) == runs.writer(earlier).log[at]
  } by {
    acknowledged_stays(world.history(), earlier, later, runs.writer(earlier).log[at])
  }
}

// Once a cut is final, no later writer has a record from before it, except those that it kept.
pub proof fn no_cut_record_returns(world: World, earlier: Int, later: Int) {
  spec runs = world.history().runs

  require earlier < later, runs.is_final(earlier), runs.has_writer(later)

  claim every at, record in runs.writer(later).log {
    if record.epoch < earlier { runs.writer(earlier).log.get(at) == record }
  } by {
    log_was_written(world.history(), later)
    was_kept(world.history(), earlier, later, record)
  }
}

// Nor does a node that has the manifest of that cut, or a later one.
pub proof fn no_cut_record_returns_to_a_node(
  world: World,
  earlier: Int,
  id: NodeId,
  record: Record,
) {
  spec runs = world.history().runs

  require runs.is_final(earlier), world.nodes.has(id), world.nodes[id].manifest.epoch() >= earlier
  require world.nodes[id].log.get(record.position) == record, record.epoch < earlier

  claim runs.writer(earlier).log.get(record.position - 1) == record

  node = world.nodes[id]
  node_agrees(world.history(), node, record)
  if node.manifest.epoch() > earlier {
    no_cut_record_returns(world, earlier, node.manifest.epoch())
  }
}

// Up to any record, a log is just as that record's writer had it. A log also ends where a group
// does, so no recovery makes up a group from parts of two.
pub proof fn no_group_is_spliced(world: World, epoch: Int, first: Size, last: Size) {
  spec runs = world.history().runs

  require runs.has_writer(epoch), first <= last < runs.writer(epoch).log.size

  spec log = runs.writer(epoch).log
  claim runs.has_writer(log[last].epoch)
    and runs.writer(log[last].epoch).log.get(first) == log[first]

  follows_as_written(world.history(), epoch, log[first], log[last])
}

// The manifest has the cuts of the latest writer whose own is final.
spec fn has_the_final_cuts(world: World, manifest: Manifest) -> Bool {
  runs = world.history().runs
  manifest.epoch() == last_final_epoch(runs, runs.sessions.size)
    and runs.has_writer(manifest.epoch())
    and runs.writer(manifest.epoch()).manifest.revises(manifest)
}

// What's read from any node, however late, is the start of that writer's log. So its groups are as
// they were written, and no final cut has taken any of them.
pub proof fn a_node_is_read_as_written(world: World, id: NodeId, cuts: Manifest, at: Size) {
  require world.nodes.has(id), has_the_final_cuts(world, cuts)

  claim if world.nodes[id].whole_groups(cuts).get(at) is some(record) {
    world.history().runs.writer(cuts.epoch()).log.get(at) == record
  }

  record = world.nodes[id].log.get(at + 1) else return
  if cuts.is_cut(record) { return }
  prove world.history().runs.explain_node(world.nodes[id])
  prove world.history().runs.wrote(record)
  was_kept(world.history(), cuts.epoch(), cuts.epoch(), record)
}

// Going by those cuts never hides a record that any writer has acknowledged.
pub proof fn no_read_hides_what_was_acknowledged(
  world: World,
  cuts: Manifest,
  epoch: Int,
  at: Size,
) {
  spec runs = world.history().runs

  require has_the_final_cuts(world, cuts), runs.has_writer(epoch), at < runs.writer(epoch).durable

  claim not cuts.is_cut(runs.writer(epoch).log[at])

  acknowledged_stays(world.history(), epoch, cuts.epoch(), runs.writer(epoch).log[at])
  holds_nothing_cut(world.history(), cuts.epoch(), runs.writer(epoch).log[at])
}

// No node has answered with a manifest that its writer has yet to make. The order to finish makes a
// new one, so the answers that let a finish go ahead were all given after that order.
pub proof fn no_answer_comes_early(world: World, id: NodeId, version: Version) {
  spec runs = world.history().runs

  require runs.has_writer(version.epoch)

  spec writer = runs.writer(version.epoch)
  claim if writer.receipts.has_reached(id, version) { version <= writer.manifest.version }

  if writer.receipts.has_reached(id, version) { version_was_issued(world.history(), id, version) }
}
