// The rules that each storage node follows. All of a Node is on its disk before it sends a letter,
// so it's the same after a crash.
part gossip

import ./gap_cache { GapCache }
import ./given_up { GivenUp }
import ./manifest { Manifest, Version }
import ./membership { NodeId }
import ./messages { Batch, Letter, Outbox, Receipt, Request }
import ./records { Epoch, Gaps, Holdings, Record, SparseLog }

pub type Node {
  pub readonly id: NodeId,
  pub readonly fence: Epoch,      // No writer from an epoch below this one is heeded.
  pub readonly shunned: GivenUp,  // The latest fence's list, since the manifest may be older.
  pub readonly manifest: Manifest,
  pub readonly log: SparseLog,
}
  claim @fence >= @manifest.epoch()
  // A node never holds a record that its manifest cuts off.
  claim every slot in @log.slots {
    if slot is some(record) { not @manifest.is_cut(record) }
  }
  // It never goes back to an older writer or an older manifest.
  claim every method {
    @fence >= old @fence and @manifest.version >= old @manifest.version
  }
  claim every method { @log.continues(old @log) }
  // It only ever gives up a record that has been cut off.
  claim every method {
    every slot in old @log.slots {
      if slot is some(record) {
        @log.get(record.position) == record or @manifest.is_cut(record)
      }
    }
  }

// The letter is one that a node may send, and what it says of this node is true.
pub spec fn Node.stands_by(self, letter: Letter) -> Bool {
  match letter {
    :reply(from, :stored(receipt)) => from == @id and @bears_out(receipt)
    :reply(from, :fenced(epoch, whole_log)) =>
      from == @id and @fence == epoch and @is_copied_in(whole_log.manifest, whole_log.records)
    :reply(from, :present(_)) | :gossip(from, _, :ask(_, _)) => from == @id
    :gossip(from, _, :offer(batch)) => from == @id
      and batch.manifest == @manifest
      and every record in batch.records { @log.holds(record) }
    :request(_, _) => false
  }
}

pub spec fn Node.bears_out(self, receipt: Receipt) -> Bool {
  receipt.version == @manifest.version and @fence == receipt.version.epoch and every position: Int {
    if receipt.holdings.has(position) { @log.has(position) }
  }
}

pub spec fn Node.is_copied_in(self, manifest: Manifest, whole_log: [Record]) -> Bool {
  manifest == @manifest and every record: Record { whole_log.has(record) == @log.holds(record) }
}

// Whatever it has gained came from the batch, and it took no records from an epoch after its own.
pub spec fn Node.took_only(self, batch: Batch, before: Node) -> Bool {
  (@manifest == before.manifest or @manifest == batch.manifest) and every record: Record {
    if @log.holds(record) and not before.log.holds(record) {
      batch.records.has(record) and batch.manifest.epoch() <= @manifest.epoch()
    }
  }
}

// A newcomer starts like this too, and stays idle until a manifest names it.
pub fn Node.new(id: NodeId) -> Node {
  manifest = Manifest.founding()
  Node { id, fence: manifest.epoch(), shunned: GivenUp.nobody(), manifest, log: SparseLog.new() }
}

pub fn Node.hear_writer(edit self, request: Request, edit out: Outbox) {
  // A writer that has been fenced out changes nothing, and gets no receipt.
  claim if request is :store(batch) and batch.manifest.epoch() < old @fence {
    identical(self, old self) and identical(out.letters, old out.letters)
  }

  // Any other request gets one reply, which is true.
  claim every at in old out.letters.size..out.letters.size { @stands_by(out.letters[at]) }
  claim if request is :store(batch) and batch.manifest.epoch() >= old @fence {
    out.letters.size == old out.letters.size + 1
      and out.letters[old out.letters.size] is :reply(_, :stored(receipt))
      and every record in batch.records {
        @manifest.is_cut(record) or receipt.holdings.has(record.position)
      }
  }

  claim if request is :fence(epoch, given_up) and epoch >= old @fence {
    @fence == epoch
      and @shunned == given_up
      and out.letters.size == old out.letters.size + 1
      and out.letters[old out.letters.size] is :reply(_, :fenced(_, _))
  }

  claim if request is :call(call) and call.epoch >= old @fence {
    out.letters.size == old out.letters.size + 1
  }

  // It only answers a roll call that has reached it.
  claim every at in old out.letters.size..out.letters.size {
    if out.letters[at] is :reply(_, :present(call)) { request == :call(call) }
  }

  claim match request {
    :store(batch) => @took_only(batch, old self)
    :fence(_, _) | :call(_) => @manifest == old @manifest and @log == old @log
  }

  match request {
    :store(batch) => if batch.manifest.epoch() < @fence {
      @report_stale(batch, edit out)
    } else {
      @store(batch, edit out)
      out.letters.push(:reply(@id, :stored(@receipt_for(batch))))
    }
    :fence(epoch, given_up) => if epoch >= @fence {
      @fence = epoch
      @shunned = given_up
      whole_log = Batch { manifest: @manifest, records: @log.records() }
      out.letters.push(:reply(@id, :fenced(epoch, whole_log)))
    }
    :call(call) => if call.epoch >= @fence { out.letters.push(:reply(@id, :present(call))) }
  }
}

// The whole groups on its disk, from the first up to a hole. A late node may never have heard of a
// cut, so a record that `final_manifest` cuts off counts as a hole too.
pub fn Node.whole_groups(self, final_manifest: Manifest) -> List<Record> {
  claim every at, record in result {
    @log.get(at + 1) == record and not final_manifest.is_cut(record)
  }

  claim result.is_empty() or result[result.size - 1].ends_group

  // No other group is left out.
  claim every point in 1..=@log.complete {
    if @log.get(point) is some(last) and last.ends_group and @is_uncut_to(point, final_manifest) {
      point <= result.size
    }
  }

  var standing = List<Record>(), group_end = 0
  for slot in @log.slots[..@log.complete] {
    record = slot else panic("there's no hole before the complete point")
    if final_manifest.cuts_off(record) { break }
    standing.push(record)
    if record.ends_group { group_end = standing.size }
  }

  standing.truncate(group_end)
  standing
}

spec fn Node.is_uncut_to(self, point: Int, manifest: Manifest) -> Bool {
  every position in 1..=point {
    @log.get(position) is some(record) and not manifest.is_cut(record)
  }
}

// The batch may be from an earlier epoch. Of all the records that were ever written at a position,
// a manifest leaves at most one, so any that it doesn't cut off belongs here.
fn Node.store(edit self, batch: Batch, edit out: Outbox) {
  claim @took_only(batch, old self)
  claim every record in batch.records { @manifest.is_cut(record) or @log.has(record.position) }

  @fence = max(@fence, batch.manifest.epoch())
  if batch.manifest.version > @manifest.version {
    @manifest = batch.manifest
    dropped = @log.remove_where(record => batch.manifest.cuts_off(record))
    if not dropped.is_empty() { out.events.push(:dropped(@id, dropped)) }
  }

  for record in batch.records {
    if not @manifest.cuts_off(record) { @log.put(record) }
  }
}

fn Node.report_stale(self, batch: Batch, edit out: Outbox) {
  stale = batch.records.filter(record => @manifest.cuts_off(record))
  if not stale.is_empty() { out.events.push(:refused(@id, records.positions(stale))) }
}

// Beyond the complete point, it names only the batch's records, so it stays small behind a hole.
fn Node.receipt_for(self, batch: Batch) -> Receipt {
  claim every position: Int {
    if result.holdings.has(position) { @log.has(position) }
  }

  claim every record in batch.records {
    if @log.has(record.position) { result.holdings.has(record.position) }
  }

  var beyond = Set<Int>()
  for record in batch.records {
    if @log.has(record.position) { beyond.add(record.position) }
  }

  Receipt { version: @manifest.version, holdings: Holdings { complete: @log.complete, beyond } }
}
