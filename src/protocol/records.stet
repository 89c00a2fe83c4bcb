// Readings, the records that carry them, and a log that may have holes.

// Each start of the writer has a higher epoch than the ones before it.
pub type Epoch = Size

// Records are numbered from 1. A "point" is the last position of a prefix, or 0 if that's empty.
pub type Position = Int where it >= 1

pub data Reading { pile: Size, value: Int }

pub Reading is Shown {
  fn text(self) -> Text { "P{@pile}={@value}" }
}

// A position is used again after a cut, so it takes the epoch too to identify a record.
pub data Record { epoch: Epoch, position: Position, reading: Reading, ends_group: Bool }

pub fn positions(records: [Record]) -> List<Int> { records.map(record => Int(record.position)) }

// A set of positions: all of them up to `complete`, and some after that.
pub data Holdings { complete: Size = 0, beyond: Set<Int> = Set() }

pub fn Holdings.has(self, position: Int) -> Bool {
  1 <= position <= @complete or @beyond.has(position)
}

pub fn Holdings.add_all(edit self, other: Holdings) {
  claim every position: Int {
    @has(position) == ((old self).has(position) or other.has(position))
  }

  @complete = max(@complete, other.complete)
  @beyond.add_all(other.beyond)
}

// What a log lacks: its holes, and all that comes after its highest record. The holes are shared,
// since they're sent every turn. By the log's edition, a peer can tell that it has seen these holes
// before without going through them.
pub data Gaps { holes: Frozen<List<Int>>, highest: Size, edition: Size }

pub spec fn Gaps.has(self, position: Int) -> Bool {
  position > @highest or @holes.value.has(position)
}

pub type SparseLog {
  pub readonly slots: List<Record?> = [],
  pub readonly complete: Size = 0,
  pub readonly holes: Set<Int> = Set(),  // Kept so that gossip needn't go through the whole log.
  pub readonly edition: Size = 0,        // It counts the changes.
}
  claim every at, slot in @slots {
    if slot is some(record) { record.position == at + 1 }
  }
  // The complete point is just before the first hole.
  claim @complete <= @slots.size and every at in 0..@complete { @slots[at] is not none }
  claim if @complete < @slots.size { @slots[@complete] is none }
  // The holes are just the empty positions below the highest record.
  claim @slots.is_empty() or @slots[@slots.size - 1] is not none
  claim every position: Int {
    @holes.has(position) == (1 <= position <= @slots.size and @slots[position - 1] is none)
  }
  claim every method { @continues(old self) }

// Each change makes a new edition.
pub spec fn SparseLog.continues(self, before: SparseLog) -> Bool {
  @edition > before.edition or identical(self, before)
}

pub fn SparseLog.new() -> SparseLog { SparseLog {} }

pub fn SparseLog.get(self, position: Int) -> Record? {
  if 1 <= position <= @slots.size { @slots[position - 1] } else { none }
}

pub fn SparseLog.has(self, position: Int) -> Bool { @get(position) is not none }

pub spec fn SparseLog.holds(self, record: Record) -> Bool { @get(record.position) == record }

// Stores the record, unless its position is already filled.
pub fn SparseLog.put(edit self, record: Record) {
  claim @get(record.position) == ((old self).get(record.position) else record)
  claim every other: Int {
    other == record.position or @get(other) == (old self).get(other)
  }

  if @has(record.position) { return }
  @edition += 1
  for skipped in @slots.size + 1..record.position {
    invariant every position: Int {
      @holes.has(position) == ((old @holes).has(position) or @slots.size < position < skipped)
    }

    @holes.add(skipped)
  }

  @holes.swap_remove(record.position)
  @slots.grow_to(record.position, none)
  @slots[record.position - 1] = record
  while @complete < @slots.size and @slots[@complete] is not none { @complete += 1 }
}

// Removes the records that `is_unwanted` picks, and returns their positions.
pub fn SparseLog.remove_where(edit self, is_unwanted: fn(Record) -> Bool) -> List<Int> {
  @edition += 1
  var removed = List<Int>()
  for at in 0..@slots.size {
    if @slots[at] is some(record) and is_unwanted(record) {
      removed.push(record.position)
      @slots[at] = none
      @holes.add(record.position)
      @complete = min(@complete, at)
    }
  }

  while @slots.last() is some(none) {
    @holes.swap_remove(@slots.size)
    _ = @slots.pop()
  }

  removed
}

pub fn SparseLog.gaps(self) -> Gaps {
  claim every position: Position { result.has(position) == not @has(position) }

  Gaps { holes: Frozen.of(@holes.keys()), highest: @slots.size, edition: @edition }
}

// Leaves out the holes that this log can't fill.
pub fn SparseLog.narrowed(self, other: Gaps) -> Gaps {
  claim every position: Int {
    if @has(position) { result.has(position) == other.has(position) }
  }

  Gaps { ..other, holes: Frozen.of(other.holes.value.filter(position => @has(position))) }
}

// The records here that another log lacks, in order.
pub fn SparseLog.missing_from(self, other: Gaps) -> List<Record> {
  claim every record: Record {
    result.has(record) == (@holds(record) and other.has(record.position))
  }

  var missing = other.holes.value.filter_map(position => @get(position))
  missing.sort_by(record => record.position)
  if other.highest < @slots.size {
    missing.append(@slots[other.highest..].filter_map(slot => slot))
  }

  missing
}

pub fn SparseLog.records(self) -> List<Record> {
  claim every record: Record { result.has(record) == @holds(record) }

  @slots.filter_map(slot => slot)
}
