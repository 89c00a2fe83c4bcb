// How a writer that has just started finds the durable point.
//
// It fences the nodes and collects their logs. Once three have answered, no older writer can get
// four receipts, and each record that ever had four is in one of the answers.
import ./given_up { GivenUp }
import ./manifest { Manifest }
import ./membership { NodeId, NodeSet }
import ./messages { Batch, Outbox }
import ./records { Epoch, Position, Record, SparseLog }

pub data Answer { node: NodeId, manifest: Manifest, records: List<Record> }

pub type Recovery {
  pub readonly epoch: Epoch,
  directory: List<NodeId>,
  pub readonly given_up: GivenUp,
  pub readonly answers: List<Answer>,
}
  claim every answer in @answers { not @given_up.has(answer.node) }

// The log to carry on from, and the manifest that cuts off the rest.
pub type Finding {
  pub readonly manifest: Manifest,
  pub readonly log: List<Record>,
  pub readonly sources: List<NodeId>,
  pub readonly answers: ProofOnly<List<Answer>>,
  pub readonly newest: ProofOnly<Manifest>,  // The manifest that it went by.
  pub readonly basis: ProofOnly<Manifest>,   // The same, with any rebuild that it missed.
}
  // A recovery never ends partway through a group, or leaves a hole.
  claim is_whole(@log)
  claim is_newest_of_quorum(@newest, @answers)
  claim keeps_what_survives(@log, @newest, @answers)
  claim @basis == @newest or @basis.rebuilds(@newest)
  claim @manifest.adds_cut_to(@basis, @log.size)
  // It reads no node that was given up.
  claim every answer in @answers { not @manifest.given_up.has(answer.node) }
  // It names the nodes whose logs it went by, and no others.
  claim every node: NodeId { @sources.has(node) == has_answered(@answers, node) }

pub spec fn is_newest_of_quorum(newest: Manifest, answers: [Answer]) -> Bool {
  opaque
  (any answer in answers { answer.manifest == newest })
    and (every answer in answers { answer.manifest.version <= newest.version })
    and newest.membership.old_set.count(node => has_answered(answers, node)) >= 3
    and newest.membership.new_set.count(node => has_answered(answers, node)) >= 3
    and newest.keepers().count(node => has_answered(answers, node)) >= 3
}

pub spec fn has_answered(answers: [Answer], node: NodeId) -> Bool {
  any answer in answers { answer.node == node }
}

pub spec fn keeps_what_survives(log: [Record], manifest: Manifest, answers: [Answer]) -> Bool {
  opaque
  (every record in log { is_reported(answers, record) and not manifest.is_cut(record) })
    and every point: Position {
      if ends_whole_group(manifest, answers, point) { point <= log.size }
    }
}

spec fn is_whole(log: [Record]) -> Bool {
  (every at, record in log { record.position == at + 1 })
    and (log.is_empty() or log[log.size - 1].ends_group)
}

// The directory lists every node that might be a member. The answers say which ones are.
pub fn Recovery.new(epoch: Epoch, take directory: List<NodeId>, given_up: GivenUp) -> Recovery {
  Recovery { epoch, directory, given_up, answers: [] }
}

pub fn Recovery.resend(self, edit out: Outbox) {
  claim every at in old out.letters.size..out.letters.size {
    out.letters[at] is :request(_, :fence(epoch, told)) and epoch == @epoch and told == @given_up
  }

  for node in @directory {
    if @awaits(node) { out.letters.push(:request(node, :fence(@epoch, @given_up))) }
  }
}

pub fn Recovery.hear(edit self, node: NodeId, fenced_at: Epoch, take whole_log: Batch) {
  claim @epoch == old @epoch and @given_up == old @given_up
  claim @answers
    == if fenced_at == @epoch and not (old self).has_heard(node) and not @given_up.has(node) {
      old @answers + [Answer { node, manifest: whole_log.manifest, records: whole_log.records }]
    } else {
      old @answers
    }

  // An answer to an earlier start may leave out what has been written since.
  if fenced_at != @epoch or not @awaits(node) { return }
  @answers.push(Answer { node, manifest: whole_log.manifest, records: whole_log.records })
}

fn Recovery.has_heard(self, node: NodeId) -> Bool { @answers.any(answer => answer.node == node) }

fn Recovery.awaits(self, node: NodeId) -> Bool { not @has_heard(node) and not @given_up.has(node) }

// Returns none until the members named by the newest manifest have a recovery quorum.
pub fn Recovery.finding(self) -> Finding? {
  claim if result is some(found) {
    found.manifest.membership.old_set.count(node => @has_heard(node)) >= 3
      and found.manifest.membership.new_set.count(node => @has_heard(node)) >= 3
  }

  // It only waits while one of the newest manifest's sets has fewer than three answers, or while
  // that manifest is too old for the last rebuild to have come from it.
  claim if result is none and not @answers.is_empty() {
    any chosen in @answers {
      (every answer in @answers { answer.manifest.version <= chosen.manifest.version })
        and (chosen.manifest.membership.old_set.count(node => has_answered(@answers, node)) < 3
          or chosen.manifest.membership.new_set.count(node => has_answered(@answers, node)) < 3
          or chosen.manifest.keepers().count(node => has_answered(@answers, node)) < 3
          or chosen.manifest.knowing(@given_up) is none)
    }
  }

  // It goes by the newest manifest, keeps the groups that survive, and cuts off all that's later.
  claim if result is some(found) {
    any chosen in @answers {
      (every answer in @answers { answer.manifest.version <= chosen.manifest.version })
        and found.log == surviving_groups(chosen.manifest, @answers)
        and chosen.manifest.knowing(@given_up) is some(basis)
        and found.manifest == basis.after_recovery(@epoch, found.log.size)
    }
  }

  claim if result is some(found) { found.manifest.given_up == @given_up }

  newest = try @answers.max_by(answer => answer.manifest.version)
  prove every set: NodeSet {
    set.count(node => @has_heard(node)) == set.count(node => has_answered(@answers, node))
  }

  if not newest.manifest.has_recovery_quorum(node => @has_heard(node)) { return none }

  // If a swap's doubtful node was given up, three nodes may still have a finish of that swap which
  // was never confirmed. The rebuild doesn't fit their manifest, and a fourth has a newer one.
  basis = try newest.manifest.knowing(@given_up)
  proof answers_count_for_the_heirs(@answers, newest.manifest, basis)
  log = surviving_groups(newest.manifest, @answers)
  Finding {
    manifest: basis.after_recovery(@epoch, log.size),
    log,
    sources: @answers.map(answer => answer.node),
    answers: proof_only(@answers),
    newest: proof_only(newest.manifest),
    basis: proof_only(basis),
  }
}

// Nobody who answered was given up, so they're all still in their seats.
pub proof fn answers_count_for_the_heirs(answers: [Answer], earlier: Manifest, later: Manifest) {
  require later == earlier or later.rebuilds(earlier)
  require every answer in answers { not later.given_up.has(answer.node) }
  claim later.membership.old_set.count(node => has_answered(answers, node))
    >= earlier.membership.old_set.count(node => has_answered(answers, node))

  prove every seat in 0..6 {
    if has_answered(answers, earlier.membership.old_set[seat]) {
      later.membership.old_set[seat] == earlier.membership.old_set[seat]
    }
  }
}

// Three answers can't tell whether a group was acknowledged, so any that might have been is kept.
fn surviving_groups(manifest: Manifest, answers: [Answer]) -> List<Record> {
  claim is_whole(result)

  // Each record that's kept was reported, and no earlier recovery in the manifest cut it off.
  claim every record in result { is_reported(answers, record) and not manifest.is_cut(record) }

  // A group is kept if the answers have all of it between them, and everything before it.
  claim every point: Position {
    if ends_whole_group(manifest, answers, point) { point <= result.size }
  }

  merged = merge(manifest, answers)
  prove not is_filled(manifest, answers, merged.complete + 1)
  var log = List<Record>()
  for slot in merged.slots[..last_group_end(merged)] {
    log.push(slot else panic("there's no hole before the complete point"))
  }

  log
}

pub spec fn is_reported(answers: [Answer], record: Record) -> Bool {
  any answer in answers { answer.records.has(record) }
}

pub spec fn is_filled(manifest: Manifest, answers: [Answer], position: Int) -> Bool {
  any answer in answers {
    any record in answer.records { record.position == position and not manifest.is_cut(record) }
  }
}

pub spec fn ends_whole_group(manifest: Manifest, answers: [Answer], point: Int) -> Bool {
  has_no_hole = every position in 1..=point { is_filled(manifest, answers, position) }
  has_no_hole and every answer in answers {
    every record in answer.records {
      record.position != point or manifest.is_cut(record) or record.ends_group
    }
  }
}

fn merge(manifest: Manifest, answers: [Answer]) -> SparseLog {
  // A hole is left only where no answer has a record that still stands.
  claim every answer in answers {
    every record in answer.records { manifest.is_cut(record) or result.has(record.position) }
  }

  claim every slot in result.slots {
    if slot is some(record) { is_reported(answers, record) and not manifest.is_cut(record) }
  }

  var merged = SparseLog.new()
  for answer in answers {
    for record in answer.records {
      if not manifest.cuts_off(record) { merged.put(record) }
    }
  }

  merged
}

fn last_group_end(log: SparseLog) -> Size {
  // No whole group before the first hole is left out.
  claim every position in 1..=log.complete {
    if log.get(position) is some(record) and record.ends_group { position <= result }
  }

  last =
    log.slots[..log.complete].find_last_where(slot => slot is some(record) and record.ends_group)
  if last is some(at) { at + 1 } else { 0 }
}
