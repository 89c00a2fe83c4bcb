// Why a recovery misses no writer that has decided something, and carries on with the members that
// the last of those had in use. A writer decides when its cut is final, or when it gives nodes up.
import ../protocol/manifest { Manifest, Version }
import ../protocol/membership { Membership, NodeSet }
import ../protocol/records { Record }
import ../protocol/recovery { Finding, answers_count_for_the_heirs, has_answered }
import ../protocol/writer { Writer }
import ./history {
  History, answers_were_given, finding_was_made, recovery_was_told, writer_is_borne_out,
}
import ./lives { answer_shows_version, has_followed }
import ./runs {
  Runs, allows_for, is_being_finished, is_current, is_superseded, is_superseded_by, leads_to,
}

pub spec fn has_decided(all: Runs, epoch: Int) -> Bool {
  all.is_final(epoch)
    or (all.has_finding(epoch)
      and all.writer(epoch).manifest.given_up != all.finding(epoch).manifest.given_up)
}

// The latest epoch up to this one whose writer has decided something, or 0.
pub spec fn last_decided(all: Runs, epoch: Int) -> Int {
  claim result == 0 or (1 <= result <= epoch and has_decided(all, result))
  claim every other in 1..=epoch {
    if has_decided(all, other) { other <= result }
  }

  if epoch < 1 { 0 } else if has_decided(all, epoch) { epoch } else { last_decided(all, epoch - 1) }
}

// The epoch of the manifest that this epoch's recovery went by.
pub spec fn parent(all: Runs, epoch: Int) -> Int {
  require all.has_finding(epoch)

  all.finding(epoch).newest.epoch()
}

pub proof fn descends_from_parent(past: History, epoch: Int) {
  require past.is_sound(), past.runs.has_finding(epoch)

  spec found = past.runs.finding(epoch)
  spec earlier = parent(past.runs, epoch)
  claim earlier < epoch and past.runs.has_writer(earlier)
  claim leads_to(found.newest, past.runs.writer(earlier))
  claim every record: Record {
    past.runs.writer(epoch).manifest.is_cut(record)
      == (past.runs.writer(earlier).manifest.is_cut(record)
        or (record.epoch < epoch and record.position > found.log.size))
  }

  writer_is_borne_out(past, epoch)
  finding_was_made(past, epoch)
}

pub spec fn has_heard_three(found: Finding, set: NodeSet) -> Bool {
  set.count(node => has_answered(found.answers, node)) >= 3
}

// One of the nodes that reported the version is among the three that answered.
proof fn hears_of_recoverable(past: History, set: NodeSet, version: Version, epoch: Int) {
  require past.is_sound(),
    past.runs.has_finding(epoch),
    has_heard_three(past.runs.finding(epoch), set)
  require version.epoch < epoch, version.epoch > 1 or version.revision > 0
  require past.runs.has_writer(version.epoch)
  require past.runs.writer(version.epoch).is_recoverable(set, version)
  claim past.runs.finding(epoch).newest.version >= version

  found = past.runs.finding(epoch)
  issuer = past.runs.writer(version.epoch)
  witness = set.first_where(
    node => (issuer.receipts.has_reached(node, version) or issuer.manifest.given_up.has(node))
      and has_answered(found.answers, node)
  ) else never
  answer = found.answers.first_where(given => given.node == witness) else never
  recovery_was_told(past, version.epoch, epoch)
  writer_is_borne_out(past, version.epoch)
  prove past.runs.sessions[version.epoch - 1].credits_version(witness, version)
  prove has_followed(past.lives.of(witness), version)
  answers_were_given(past, epoch)
  answer_shows_version(past.lives.of(witness), version, epoch, answer)
}

pub proof fn goes_by_nothing_superseded(past: History, epoch: Int) {
  require past.is_sound(), past.runs.has_finding(epoch)
  require parent(past.runs, epoch) < epoch, past.runs.has_writer(parent(past.runs, epoch))

  spec newest = past.runs.finding(epoch).newest
  spec issuer = past.runs.writer(parent(past.runs, epoch))
  claim not is_superseded(newest, issuer)

  prove every later: Version { not is_superseded_by(newest, issuer, later) } by {
    if later.epoch == newest.epoch() and later.revision > newest.version.revision {
      if issuer.is_recoverable(newest.membership.old_set, later) {
        hears_of_recoverable(past, newest.membership.old_set, later, epoch)
      } else if issuer.is_recoverable(newest.membership.new_set, later) {
        hears_of_recoverable(past, newest.membership.new_set, later, epoch)
      }
    }
  }
}

// A recovery that goes by this manifest can work out which members the writer may have in use.
spec fn points_to(manifest: Manifest, writer: Writer) -> Bool {
  allows_for(manifest, writer) or writer.manifest.rebuilds(manifest)
}

pub proof fn asks_the_set_in_use(past: History, epoch: Int) {
  require past.is_sound(), past.runs.has_finding(epoch)
  decreases (epoch, 0)

  spec last = last_decided(past.runs, epoch - 1)
  claim 1 <= last <= parent(past.runs, epoch)
  claim allows_for(past.runs.finding(epoch).manifest, past.runs.writer(last))

  found = past.runs.finding(epoch)
  earlier = parent(past.runs, epoch)
  descends_from_parent(past, epoch)
  goes_by_nothing_superseded(past, epoch)
  prove is_current(found.newest, past.runs.writer(earlier))
  known = last_decided(past.runs, earlier)
  prove known >= 1
  if not has_decided(past.runs, earlier) {
    asks_the_set_in_use(past, earlier)
    is_handed_down(found.newest, past.runs.writer(earlier), past.runs.writer(known))
  }

  misses_no_decision(past, epoch, epoch - 1)
  nobody_else_was_given_up(past, epoch - 1)
  prove past.runs.sessions[epoch - 1].was_told(past.runs.sessions[epoch - 2].given_up())
  makes_the_same_rebuild(found, past.runs.writer(known))
}

// A writer that has decided nothing only drops a new set that can't be in use.
proof fn is_handed_down(manifest: Manifest, issuer: Writer, decider: Writer) {
  require not issuer.is_final(), issuer.manifest.revises(manifest), is_current(manifest, issuer)
  require issuer.start is some(found)
    and issuer.manifest.given_up == found.manifest.given_up
    and allows_for(found.manifest, decider)
  claim allows_for(manifest, decider)
}

proof fn nobody_else_was_given_up(past: History, epoch: Int) {
  spec last = last_decided(past.runs, epoch)

  require past.is_sound(), 1 <= epoch <= past.runs.sessions.size, last >= 1
  decreases epoch

  claim past.runs.sessions[epoch - 1].given_up() == past.runs.writer(last).manifest.given_up

  if last == epoch { return }
  nobody_else_was_given_up(past, epoch - 1)
  prove past.runs.sessions[epoch - 1].was_told(past.runs.sessions[epoch - 2].given_up())
}

proof fn makes_the_same_rebuild(found: Finding, decider: Writer) {
  require points_to(found.newest, decider), found.manifest.given_up == decider.manifest.given_up
  claim allows_for(found.manifest, decider)

  if allows_for(found.newest, decider) {
    prove found.basis == found.newest
  } else {
    prove found.basis.rebuilds(found.newest)
    prove every seat in 0..6 {
      found.basis.membership.old_set[seat] == decider.manifest.membership.old_set[seat]
    }
  }
}

// The first decision that a recovery missed would be recoverable from a set that it asked.
proof fn misses_no_decision(past: History, epoch: Int, up_to: Int) {
  require past.is_sound(), past.runs.has_finding(epoch), parent(past.runs, epoch) <= up_to < epoch

  spec known = last_decided(past.runs, parent(past.runs, epoch))

  require known >= 1
  require points_to(past.runs.finding(epoch).newest, past.runs.writer(known))
  decreases (up_to, 1)

  claim last_decided(past.runs, up_to) == known

  if up_to == parent(past.runs, epoch) { return }
  misses_no_decision(past, epoch, up_to - 1)
  if not has_decided(past.runs, up_to) { return }
  writer_is_borne_out(past, up_to)
  asks_the_set_in_use(past, up_to)
  recovery_was_told(past, up_to, epoch)
  found = past.runs.finding(epoch)
  missed = past.runs.writer(up_to)
  cut = past.runs.finding(up_to).manifest
  asks_a_set_with_the_cut(found, missed, cut, past.runs.writer(known))
  if has_heard_three(found, cut.membership.old_set) {
    hears_of_recoverable(past, cut.membership.old_set, cut.version, epoch)
  } else {
    hears_of_recoverable(past, cut.membership.new_set, cut.version, epoch)
  }
}

proof fn asks_a_set_with_the_cut(found: Finding, missed: Writer, cut: Manifest, decider: Writer) {
  require points_to(found.newest, decider), allows_for(cut, decider), missed.has_stored_cut(cut)
  require found.manifest.given_up.includes(missed.manifest.given_up)
  require missed.manifest.given_up.includes(cut.given_up)
  claim has_heard_three(found, cut.membership.old_set)
    or (has_heard_three(found, cut.membership.new_set)
      and missed.is_recoverable(cut.membership.new_set, cut.version))

  newest = found.newest
  in_use = decider.manifest.membership.old_set
  prove has_heard_three(found, newest.membership.old_set)
  prove has_heard_three(found, newest.membership.new_set)
  if decider.manifest.rebuilds(newest) {
    answers_count_for_the_heirs(found.answers, newest, decider.manifest)
  }

  prove has_heard_three(found, in_use)
  if cut.membership.old_set == in_use { return }
  if is_being_finished(newest, decider) {
    same_swap(newest.membership, cut.membership)
  } else if not missed.is_recoverable(in_use, cut.version) {
    // Then the doubtful node was given up, and no recovery goes by a manifest that lacks it.
    leaving = cut.membership.old_set.first_where(
      node => missed.manifest.given_up.has(node) and not in_use.has(node)
    ) else never
    prove not newest.given_up.has(leaving) and found.basis.given_up.has(leaving)
    prove found.basis.rebuilds(newest)
  }
}

proof fn same_swap(one: Membership, other: Membership) {
  require one.swap() is not none, one.swap() == other.swap(), one.new_set == other.new_set
  claim one.old_set == other.old_set
}
