// What a node has in memory between turns of gossip, so that it only goes through a list of holes
// when a log has changed. It just saves time: with an empty one, the node sends the same letters.
import ./membership { NodeId }
import ./records { Gaps, Record, SparseLog }

// The gaps of a peer that one edition of a node's own log could fill.
data Fillable { own_edition: Size, gaps: Gaps }

pub type GapCache { own: Gaps? = none, fillable: Map<NodeId, Fillable> = Map() }

pub fn GapCache.new() -> GapCache { GapCache {} }

// The gaps that it has for this log are right, unless they're plainly out of date.
pub spec fn GapCache.agrees_with(self, log: SparseLog) -> Bool {
  if @own is some(gaps) {
    gaps.edition < log.edition
      or (gaps.edition == log.edition
        and gaps.highest == log.slots.size
        and gaps.holes.value == log.holes.keys())
  }
}

pub fn GapCache.gaps_of(edit self, log: SparseLog) -> Gaps {
  proved require @agrees_with(log)

  claim @agrees_with(log)
  claim result == log.gaps()

  if @own is some(known) and known.edition == log.edition { return known }
  gaps = log.gaps()
  @own = gaps
  gaps
}

// The records in the log that a peer with these gaps lacks.
pub fn GapCache.records_for(edit self, log: SparseLog, peer: NodeId, gaps: Gaps) -> List<Record> {
  claim if (old self).agrees_with(log) { @agrees_with(log) }
  claim every record in result { log.holds(record) }

  if gaps.holes.value.is_empty() { return log.missing_from(gaps) }
  is_known = @fillable.get(peer) is some(known)
    and known.own_edition == log.edition
    and known.gaps.edition == gaps.edition
  if not is_known {
    @fillable[peer] = Fillable { own_edition: log.edition, gaps: log.narrowed(gaps) }
  }

  log.missing_from(@fillable[peer].gaps)
}
