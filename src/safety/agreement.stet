// Why the writers in a sound history agree. Each step is an induction on the epoch:
// 1. A recovery misses no final cut, and asks the set that the last final writer had in use.
// 2. So a writer's log is exactly the records that were written and that its manifest doesn't cut.
// 3. So what a final cut took stays cut, and what was acknowledged is found.
import ../protocol/manifest { Version }
import ../protocol/membership { NodeSet }
import ../protocol/records { Record }
import ../protocol/recovery { has_answered }
import ./history { History, answers_were_given, finding_was_made, writer_is_borne_out }
import ./lives { answer_shows_version, has_followed }
import ./runs { Runs, allows_set, is_superseded, is_superseded_by, leads_to, names_set }

// The latest epoch up to this one whose cut is final, or 0.
pub spec fn last_final(all: Runs, epoch: Int) -> Int {
  claim result == 0 or (result <= epoch and all.is_final(result))
  claim every other in 1..=epoch {
    if all.is_final(other) { other <= result }
  }

  if epoch < 1 { 0 } else if all.is_final(epoch) { epoch } else { last_final(all, epoch - 1) }
}

// The epoch of the manifest that this epoch's recovery went by.
pub spec fn parent(all: Runs, epoch: Int) -> Int {
  require all.has_finding(epoch)

  all.finding(epoch).newest.epoch()
}

pub proof fn descends_from_parent(past: History, epoch: Int) {
  require past.is_sound(), past.runs.has_finding(epoch)

  spec found = past.runs.finding(epoch)
  spec earlier = parent(past.runs, epoch)
  claim earlier < epoch and past.runs.has_writer(earlier)
  claim leads_to(found.newest, past.runs.writer(earlier))
  claim every record: Record {
    past.runs.writer(epoch).manifest.is_cut(record)
      == (past.runs.writer(earlier).manifest.is_cut(record)
        or (record.epoch < epoch and record.position > found.log.size))
  }

  writer_is_borne_out(past, epoch)
  finding_was_made(past, epoch)
}

// One of the four nodes that reported the version is among the three that answered.
proof fn hears_of_confirmed(past: History, set: NodeSet, version: Version, epoch: Int) {
  require past.is_sound(),
    past.runs.has_finding(epoch),
    names_set(past.runs.finding(epoch).newest, set)
  require version.epoch < epoch, version.epoch > 1 or version.revision > 0
  require past.runs.has_writer(version.epoch)
  require past.runs.writer(version.epoch).receipts.four_have_reached(set, version)
  claim past.runs.finding(epoch).newest.version >= version

  found = past.runs.finding(epoch)
  receipts = past.runs.writer(version.epoch).receipts
  witness = set.first_where(
    node => receipts.has_reached(node, version) and has_answered(found.answers, node)
  ) else never
  answer = found.answers.first_where(given => given.node == witness) else never
  writer_is_borne_out(past, version.epoch)
  prove past.runs.sessions[version.epoch - 1].credits_version(witness, version)
  prove has_followed(past.lives.of(witness), version)
  answers_were_given(past, epoch)
  answer_shows_version(past.lives.of(witness), version, epoch, answer)
}

// A writer whose cut isn't final only drops a new set that can't be in use, so the set is handed
// down through those.
pub proof fn asks_the_set_in_use(past: History, epoch: Int) {
  require past.is_sound(), past.runs.has_finding(epoch)
  decreases (epoch, 0)

  spec last = last_final(past.runs, epoch - 1)
  claim 1 <= last <= parent(past.runs, epoch)
  claim allows_set(
    past.runs.finding(epoch).newest,
    past.runs.writer(last).manifest.membership.old_set,
  )

  newest = past.runs.finding(epoch).newest
  earlier = parent(past.runs, epoch)
  descends_from_parent(past, epoch)
  goes_by_nothing_superseded(past, epoch)
  if not past.runs.is_final(earlier) { asks_the_set_in_use(past, earlier) }
  misses_no_final_cut(past, epoch, epoch - 1)
}

proof fn goes_by_nothing_superseded(past: History, epoch: Int) {
  require past.is_sound(), past.runs.has_finding(epoch)
  require parent(past.runs, epoch) < epoch, past.runs.has_writer(parent(past.runs, epoch))

  spec newest = past.runs.finding(epoch).newest
  spec issuer = past.runs.writer(parent(past.runs, epoch))
  claim not is_superseded(newest, issuer)

  prove every later: Version { not is_superseded_by(newest, issuer, later) } by {
    if issuer.receipts.four_have_reached(newest.membership.old_set, later) {
      hears_of_confirmed(past, newest.membership.old_set, later, epoch)
    } else {
      hears_of_confirmed(past, newest.membership.new_set, later, epoch)
    }
  }
}

// The first final cut that a recovery missed would be on four nodes of a set that it asked.
proof fn misses_no_final_cut(past: History, epoch: Int, up_to: Int) {
  require past.is_sound(), past.runs.has_finding(epoch), parent(past.runs, epoch) <= up_to < epoch

  spec known = last_final(past.runs, parent(past.runs, epoch))

  require known >= 1

  spec set = past.runs.writer(known).manifest.membership.old_set

  require names_set(past.runs.finding(epoch).newest, set)
  decreases (up_to, 1)

  claim last_final(past.runs, up_to) == known

  if up_to == parent(past.runs, epoch) { return }
  misses_no_final_cut(past, epoch, up_to - 1)
  if past.runs.is_final(up_to) {
    writer_is_borne_out(past, up_to)
    asks_the_set_in_use(past, up_to)
    hears_of_confirmed(past, set, past.runs.finding(up_to).manifest.version, epoch)
  }
}

// So of all the records that were ever written at one position, a manifest leaves at most one.
pub proof fn holds_what_is_not_cut(past: History, epoch: Int, record: Record) {
  require past.is_sound(),
    past.runs.has_writer(epoch),
    past.runs.wrote(record),
    record.epoch <= epoch
  require not past.runs.writer(epoch).manifest.is_cut(record)
  decreases epoch
  claim past.runs.writer(epoch).holds(record)

  if record.epoch == epoch { return }
  descends_from_parent(past, epoch)
  asks_the_set_in_use(past, epoch)
  finding_was_made(past, epoch)
  kept = past.runs.finding(epoch).log[record.position - 1]
  holds_what_is_not_cut(past, parent(past.runs, epoch), record)
  holds_what_is_not_cut(past, parent(past.runs, epoch), kept)
}

pub proof fn holds_nothing_cut(past: History, epoch: Int, record: Record) {
  require past.is_sound(), past.runs.has_writer(epoch), past.runs.writer(epoch).holds(record)
  claim not past.runs.writer(epoch).manifest.is_cut(record)
}

proof fn final_cut_stays(past: History, earlier: Int, later: Int, record: Record) {
  require past.is_sound(),
    past.runs.is_final(earlier),
    past.runs.has_writer(later),
    earlier <= later
  require past.runs.writer(earlier).manifest.is_cut(record)
  decreases later
  claim past.runs.writer(later).manifest.is_cut(record)

  if earlier == later { return }
  descends_from_parent(past, later)
  asks_the_set_in_use(past, later)
  final_cut_stays(past, earlier, parent(past.runs, later), record)
}

// A record that's older than a final cut, and that a later manifest leaves, was kept by that cut.
pub proof fn was_kept(past: History, earlier: Int, later: Int, record: Record) {
  require past.is_sound(), past.runs.is_final(earlier), past.runs.has_writer(later)
  require record.epoch <= earlier <= later, past.runs.wrote(record)
  require not past.runs.writer(later).manifest.is_cut(record)
  claim past.runs.writer(earlier).holds(record)

  if past.runs.writer(earlier).manifest.is_cut(record) {
    final_cut_stays(past, earlier, later, record)
  }

  holds_what_is_not_cut(past, earlier, record)
}

// All that's before a record in any log was before it when it was written.
pub proof fn follows_as_written(past: History, epoch: Int, first: Record, second: Record) {
  require past.is_sound(), past.runs.has_writer(epoch), first.position <= second.position
  require past.runs.writer(epoch).holds(first), past.runs.writer(epoch).holds(second)
  decreases epoch
  claim past.runs.has_writer(second.epoch) and past.runs.writer(second.epoch).holds(first)

  if second.epoch == epoch { return }
  writer_is_borne_out(past, epoch)

  // Neither is this writer's own, so both come from the log that its recovery went by.
  parent_holds(past, epoch, second)
  parent_holds(past, epoch, first)
  follows_as_written(past, parent(past.runs, epoch), first, second)
}

proof fn parent_holds(past: History, epoch: Int, record: Record) {
  require past.is_sound(), past.runs.has_finding(epoch), past.runs.writer(epoch).holds(record)
  require record.position <= past.runs.finding(epoch).log.size

  spec earlier = parent(past.runs, epoch)
  claim past.runs.has_writer(earlier) and past.runs.writer(earlier).holds(record)

  descends_from_parent(past, epoch)
  finding_was_made(past, epoch)
  holds_what_is_not_cut(past, earlier, record)
}
