// What all of the machines together promise, in any world that any steps can lead to.
//
// A world keeps each writer as it last was, and a writer never takes back a record, its durable
// point or its cut. So what's said here of `earlier` covers all that it has ever announced.
import ./agreement { follows_as_written, holds_nothing_cut, was_kept }
import ./history { log_was_written }
import ./world { World }

// Once a cut is final, no later writer has a record from before it, except those that it kept.
pub proof fn no_cut_record_returns(world: World, earlier: Int, later: Int) {
  spec runs = world.history().runs

  require earlier < later, runs.is_final(earlier), runs.has_writer(later)

  claim every at, record in runs.writer(later).log {
    if record.epoch < earlier { runs.writer(earlier).log.get(at) == record }
  } by {
    log_was_written(world.history(), later)
    holds_nothing_cut(world.history(), later, record)
    was_kept(world.history(), earlier, later, record)
  }
}

// Up to any record, a log is just as that record's writer had it. A log also ends where a group
// does, so no recovery makes up a group from parts of two.
pub proof fn no_group_is_spliced(world: World, epoch: Int, first: Size, last: Size) {
  spec runs = world.history().runs

  require runs.has_writer(epoch), first <= last < runs.writer(epoch).log.size

  spec log = runs.writer(epoch).log
  claim runs.has_writer(log[last].epoch)
    and runs.writer(log[last].epoch).log.get(first) == log[first]

  follows_as_written(world.history(), epoch, log[first], log[last])
}
