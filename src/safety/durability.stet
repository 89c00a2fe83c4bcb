// Why an acknowledged record is never lost. If each writer so far has kept it, no manifest has cut
// it off, so it's still on the four nodes that reported it. One of those answers the next recovery.
import ../protocol/manifest { Manifest }
import ../protocol/membership { NodeId, NodeSet }
import ../protocol/node { Node }
import ../protocol/receipts { Receipts, position_is_recoverable }
import ../protocol/records { Record }
import ../protocol/recovery { ends_whole_group, has_answered, is_filled }
import ../protocol/writer { Writer, four_copies_are_recoverable, is_on_four }
import ./agreement {
  misses_no_final_cut, holds_nothing_cut, holds_what_is_not_cut, last_final_epoch,
}
import ./history {
  History, answers_were_given, log_was_written, recovery_was_told, writer_is_borne_out,
}
import ./lineage { descends_from_parent, goes_by_nothing_superseded, parent }
import ./lives { answer_shows_record, has_held, is_safe_in, is_safe_with, still_holds }
import ./runs { Runs, is_being_finished, is_current }

pub spec fn is_acknowledged(all: Runs, epoch: Int, record: Record) -> Bool {
  all.has_writer(epoch)
    and all.writer(epoch).holds(record)
    and record.position <= all.writer(epoch).durable
}

spec fn is_kept(all: Runs, record: Record, first: Int, last: Int) -> Bool {
  every epoch in first..=last {
    if all.has_writer(epoch) { all.writer(epoch).holds(record) }
  }
}

// A node's log is part of the log of the writer whose manifest it follows.
pub proof fn node_agrees(past: History, state: Node, record: Record) {
  require past.is_sound(), past.runs.explain_node(state)

  spec epoch = state.manifest.epoch()
  claim past.runs.has_writer(epoch)
  claim if state.log.holds(record) { past.runs.writer(epoch).holds(record) }
  claim if past.runs.writer(epoch).holds(record) { not state.manifest.is_cut(record) }

  prove past.runs.issued(state.manifest)
  if state.log.holds(record) { holds_what_is_not_cut(past, epoch, record) }
}

proof fn is_safe_on_disk(past: History, id: NodeId, record: Record, first: Int, last: Int) {
  require past.is_sound(), past.runs.has_writer(first), past.runs.writer(first).holds(record)
  require is_kept(past.runs, record, first, last)

  claim is_safe_with(past.lives.of(id), record, first, last)

  prove every state in past.lives.of(id) { is_safe_in(state, record, first, last) } by {
    node_agrees(past, state, record)
    if state.log.get(record.position) is some(held) { node_agrees(past, state, held) }
  }
}

pub proof fn four_reported(writer: Writer, position: Size) {
  require 1 <= position <= writer.durable

  spec members = writer.manifest.membership
  claim if writer.manifest.former_set() is none or position <= writer.covered {
    members.old_set.count(node => writer.receipts.holds(node, position)) >= 4
  }

  claim if position <= writer.covered {
    members.new_set.count(node => writer.receipts.holds(node, position)) >= 4
  }

  if position <= writer.covered { prove writer.receipts.has_quorum(members, position) }
  if writer.manifest.former_set() is none {
    // Among all of the writer's claims, the prover only finds this by a long search.
    position_is_on_four(writer.receipts, members.old_set, writer.durable, position)
  }
}

proof fn position_is_on_four(receipts: Receipts, set: NodeSet, point: Int, position: Int) {
  require is_on_four(receipts, set, point), 1 <= position <= point
  claim set.count(node => receipts.holds(node, position)) >= 4
}

proof fn receipt_was_true(past: History, epoch: Int, id: NodeId, position: Size) {
  require past.is_sound(),
    past.runs.has_writer(epoch),
    past.runs.writer(epoch).receipts.holds(id, position)
  claim has_held(past.lives.of(id), epoch, position)
}

proof fn keepers_have_the_log(manifest: Manifest, writer: Writer) {
  require is_current(manifest, writer)
  claim writer.receipts.is_log_recoverable(
    manifest.keepers(),
    writer.manifest.given_up,
    writer.durable,
  )

  if manifest == writer.manifest or writer.manifest.rebuilds(manifest) { return }
  if not is_being_finished(manifest, writer) {
    four_copies_are_recoverable(writer.receipts, manifest, writer.durable)
  }
}

// A writer whose cut isn't final hands down the keepers that it found.
proof fn asks_the_keepers(past: History, epoch: Int) {
  spec last = last_final_epoch(past.runs, epoch - 1)

  require past.is_sound(), past.runs.has_finding(epoch), last >= 1
  decreases epoch

  spec writer = past.runs.writer(last)
  spec keepers = past.runs.finding(epoch).newest.keepers()
  claim writer.receipts.is_log_recoverable(keepers, writer.manifest.given_up, writer.durable)

  earlier = parent(past.runs, epoch)
  descends_from_parent(past, epoch)
  misses_no_final_cut(past, epoch)
  goes_by_nothing_superseded(past, epoch)
  if earlier == last {
    keepers_have_the_log(past.runs.finding(epoch).newest, writer)
  } else {
    asks_the_keepers(past, earlier)
  }
}

proof fn is_in_an_answer(past: History, last: Int, epoch: Int, record: Record) {
  require past.is_sound(), past.runs.has_finding(epoch), is_acknowledged(past.runs, last, record)
  require last == last_final_epoch(past.runs, epoch - 1),
    is_kept(past.runs, record, last, epoch - 1)

  spec found = past.runs.finding(epoch)
  claim is_filled(found.newest, found.answers, record.position)

  descends_from_parent(past, epoch)
  misses_no_final_cut(past, epoch)
  receipts = past.runs.writer(last).receipts
  given_up = past.runs.writer(last).manifest.given_up
  set = found.newest.keepers()
  asks_the_keepers(past, epoch)
  recovery_was_told(past, last, epoch)

  // The quorums meet: of the same six nodes, four reported the record or were given up, and three
  // answered.
  position_is_recoverable(receipts, set, given_up, past.runs.writer(last).durable, record.position)
  prove set.count(node => has_answered(found.answers, node)) >= 3
  witness = set.first_where(
    node => (receipts.holds(node, record.position) or given_up.has(node))
      and has_answered(found.answers, node)
  ) else never
  answer = found.answers.first_where(given => given.node == witness) else never
  prove not given_up.has(witness)  // A recovery hears from no such node.
  receipt_was_true(past, last, witness, record.position)
  answers_were_given(past, epoch)
  is_safe_on_disk(past, witness, record, last, answer.manifest.epoch())
  answer_shows_record(past.lives.of(witness), last, record, epoch, answer)
  holds_nothing_cut(past, parent(past.runs, epoch), record)
}

proof fn finds_the_durable_point(past: History, last: Int, epoch: Int) {
  require past.is_sound(), past.runs.has_finding(epoch), past.runs.has_writer(last)
  require last == last_final_epoch(past.runs, epoch - 1)
  require every record: Record {
    if is_acknowledged(past.runs, last, record) { is_kept(past.runs, record, last, epoch - 1) }
  }

  spec earlier = past.runs.writer(last)
  spec found = past.runs.finding(epoch)
  claim earlier.durable <= found.log.size

  if earlier.durable == 0 { return }
  prove every position in 1..=earlier.durable {
    is_filled(found.newest, found.answers, position)
  } by {
    is_in_an_answer(past, last, epoch, earlier.log[position - 1])
  }

  // No answer has a rival to the record that ends the last acknowledged group.
  descends_from_parent(past, epoch)
  misses_no_final_cut(past, epoch)
  ending = earlier.log[earlier.durable - 1]
  prove past.runs.writer(parent(past.runs, epoch)).holds(ending)
  prove every answer in found.answers {
    every record in answer.records {
      record.position != earlier.durable or found.newest.is_cut(record) or record == ending
    }
  } by {
    answers_were_given(past, epoch)
    holds_what_is_not_cut(past, parent(past.runs, epoch), record)
  }

  prove ends_whole_group(found.newest, found.answers, earlier.durable)
}

pub proof fn acknowledged_stays(past: History, earlier: Int, later: Int, record: Record) {
  require past.is_sound(), is_acknowledged(past.runs, earlier, record)
  require past.runs.has_writer(later), earlier <= later
  decreases (later, later - earlier)
  claim past.runs.writer(later).holds(record)

  if earlier == later { return }
  log_was_written(past, earlier)
  last = last_final_epoch(past.runs, later - 1)
  if earlier < last {
    // That writer made the record durable again before its cut was final.
    acknowledged_stays(past, earlier, last, record)
    acknowledged_stays(past, last, later, record)
    return
  }

  prove every other: Record {
    every epoch in earlier..later {
      if is_acknowledged(past.runs, earlier, other) and past.runs.has_writer(epoch) {
        past.runs.writer(epoch).holds(other)
      }
    }
  } by {
    acknowledged_stays(past, earlier, epoch, other)
  }

  finds_the_durable_point(past, earlier, later)
  descends_from_parent(past, later)
  misses_no_final_cut(past, later)
  holds_nothing_cut(past, parent(past.runs, later), record)
  holds_what_is_not_cut(past, later, record)
}

// A node has a record that it reported, unless a later writer may have cut it off.
pub proof fn reported_stays(past: History, epoch: Int, id: NodeId, record: Record) {
  require past.is_sound(), past.runs.has_writer(epoch), past.runs.writer(epoch).holds(record)
  require past.runs.writer(epoch).receipts.holds(id, record.position)
  claim past.lives.of(id).last() is some(state)
    and (state.log.holds(record)
      or (state.manifest.epoch() > epoch and not is_acknowledged(past.runs, epoch, record)))

  receipt_was_true(past, epoch, id, record.position)
  now = (past.lives.of(id).last() else never).manifest.epoch()
  if now > epoch and not is_acknowledged(past.runs, epoch, record) { return }
  prove every later in epoch + 1..=now {
    if past.runs.has_writer(later) { past.runs.writer(later).holds(record) }
  } by {
    acknowledged_stays(past, epoch, later, record)
  }

  is_safe_on_disk(past, id, record, epoch, now)
  still_holds(past.lives.of(id), epoch, record)  // A node only gives up what's cut off.
}
