// Why the writers in a sound history agree. Each step is an induction on the epoch:
// 1. A recovery misses no final cut, as lineage.stet shows.
// 2. So a writer's log is exactly the records that were written and that its manifest doesn't cut.
// 3. So what a final cut took stays cut, and what was acknowledged is found.
import ../protocol/records { Record }
import ./history { History, finding_was_made, writer_is_borne_out }
import ./lineage { asks_the_set_in_use, descends_from_parent, parent }
import ./runs { Runs }

// The latest epoch up to this one whose cut is final, or 0.
pub spec fn last_final_epoch(all: Runs, epoch: Int) -> Int {
  claim result == 0 or (result <= epoch and all.is_final(result))
  claim every other in 1..=epoch {
    if all.is_final(other) { other <= result }
  }

  if epoch < 1 { 0 } else if all.is_final(epoch) { epoch } else { last_final_epoch(all, epoch - 1) }
}

// A recovery misses no final cut.
pub proof fn misses_no_final_cut(past: History, epoch: Int) {
  require past.is_sound(), past.runs.has_finding(epoch)
  claim 1 <= last_final_epoch(past.runs, epoch - 1) <= parent(past.runs, epoch)

  asks_the_set_in_use(past, epoch)
}

// So of all the records that were ever written at one position, a manifest leaves at most one.
pub proof fn holds_what_is_not_cut(past: History, epoch: Int, record: Record) {
  require past.is_sound(),
    past.runs.has_writer(epoch),
    past.runs.wrote(record),
    record.epoch <= epoch
  require not past.runs.writer(epoch).manifest.is_cut(record)
  decreases epoch
  claim past.runs.writer(epoch).holds(record)

  if record.epoch == epoch { return }
  descends_from_parent(past, epoch)
  misses_no_final_cut(past, epoch)
  finding_was_made(past, epoch)
  kept = past.runs.finding(epoch).log[record.position - 1]
  holds_what_is_not_cut(past, parent(past.runs, epoch), record)
  holds_what_is_not_cut(past, parent(past.runs, epoch), kept)
}

pub proof fn holds_nothing_cut(past: History, epoch: Int, record: Record) {
  require past.is_sound(), past.runs.has_writer(epoch), past.runs.writer(epoch).holds(record)
  claim not past.runs.writer(epoch).manifest.is_cut(record)
}

proof fn final_cut_stays(past: History, earlier: Int, later: Int, record: Record) {
  require past.is_sound(),
    past.runs.is_final(earlier),
    past.runs.has_writer(later),
    earlier <= later
  require past.runs.writer(earlier).manifest.is_cut(record)
  decreases later
  claim past.runs.writer(later).manifest.is_cut(record)

  if earlier == later { return }
  descends_from_parent(past, later)
  misses_no_final_cut(past, later)
  final_cut_stays(past, earlier, parent(past.runs, later), record)
}

// A record that's older than a final cut, and that a later manifest leaves, was kept by that cut.
pub proof fn was_kept(past: History, earlier: Int, later: Int, record: Record) {
  require past.is_sound(), past.runs.is_final(earlier), past.runs.has_writer(later)
  require record.epoch <= earlier <= later, past.runs.wrote(record)
  require not past.runs.writer(later).manifest.is_cut(record)
  claim past.runs.writer(earlier).holds(record)

  if past.runs.writer(earlier).manifest.is_cut(record) {
    final_cut_stays(past, earlier, later, record)
  }

  holds_what_is_not_cut(past, earlier, record)
}

// All that's before a record in any log was before it when it was written.
pub proof fn follows_as_written(past: History, epoch: Int, first: Record, second: Record) {
  require past.is_sound(), past.runs.has_writer(epoch), first.position <= second.position
  require past.runs.writer(epoch).holds(first), past.runs.writer(epoch).holds(second)
  decreases epoch
  claim past.runs.has_writer(second.epoch) and past.runs.writer(second.epoch).holds(first)

  if second.epoch == epoch { return }
  writer_is_borne_out(past, epoch)

  // Neither is this writer's own, so both come from the log that its recovery went by.
  parent_holds(past, epoch, second)
  parent_holds(past, epoch, first)
  follows_as_written(past, parent(past.runs, epoch), first, second)
}

proof fn parent_holds(past: History, epoch: Int, record: Record) {
  require past.is_sound(), past.runs.has_finding(epoch), past.runs.writer(epoch).holds(record)
  require record.position <= past.runs.finding(epoch).log.size

  spec earlier = parent(past.runs, epoch)
  claim past.runs.has_writer(earlier) and past.runs.writer(earlier).holds(record)

  descends_from_parent(past, epoch)
  finding_was_made(past, epoch)
  holds_what_is_not_cut(past, earlier, record)
}
