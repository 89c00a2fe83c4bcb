// How nodes fill each other's holes: one asks, its peer answers with an offer, and it takes that.
//
// Only `take_offer` keeps a given-up node's records out, so it goes by every list that it has of
// those nodes. The other two steps just avoid sending records that it would turn down.
part of node

// Asks a peer for whatever this node lacks. Successive turns go round all of its peers.
pub fn Node.ask_peer(self, turn: Size, edit cache: GapCache, edit out: Outbox) {
  proved require cache.agrees_with(@log)

  claim cache.agrees_with(@log)
  claim every at in old out.letters.size..out.letters.size { @stands_by(out.letters[at]) }

  // It asks every turn, so the letter mustn't grow with the log, even behind a hole.
  claim every at in old out.letters.size..out.letters.size {
    out.letters[at] is :gossip(_, _, :ask(_, gaps)) and gaps.holes.value.size == @log.holes.size
  }

  claim every at in old out.letters.size..out.letters.size {
    out.letters[at] is :gossip(_, to, _) and not @knows_given_up(to)
  }

  nodes = @manifest.membership.nodes()
  seat = nodes.find(@id) else return
  peer = nodes[(seat + 1 + turn % (nodes.size - 1)) % nodes.size]

  // No member of a manifest is on that manifest's own list, which leaves just the fence's.
  if @shunned.has(peer) { return }
  out.letters.push(:gossip(@id, peer, :ask(@manifest.version, cache.gaps_of(@log))))
}

// Offers a peer the records that it lacks, and this node's manifest, unless neither would be news.
pub fn Node.answer_peer(
  self,
  peer: NodeId,
  version: Version,
  gaps: Gaps,
  edit cache: GapCache,
  edit out: Outbox,
) {
  claim if (old cache).agrees_with(@log) { cache.agrees_with(@log) }
  claim every at in old out.letters.size..out.letters.size {
    out.letters[at] is :gossip(_, _, _) and @stands_by(out.letters[at])
  }

  // No fence is sent to a given-up node, so only its manifest can tell it that it is one. Its
  // records would then be turned down, and asked for again every turn.
  missing = if @manifest.given_up.has(@id) {
    List<Record>()
  } else {
    cache.records_for(@log, peer, gaps)
  }

  if not missing.is_empty() or version < @manifest.version {
    out.letters.push(:gossip(@id, peer, :offer(Batch { manifest: @manifest, records: missing })))
  }
}

pub fn Node.take_offer(edit self, peer: NodeId, batch: Batch, edit out: Outbox) {
  claim @took_only(batch, old self)

  // It takes nothing from a peer that either of them knows to have been given up. Whatever writers
  // have started, any other peer's offer fills every hole that it can, except with a record that
  // the newer of their manifests cuts off.
  claim if (old @manifest.given_up).has(peer)
      or (old @shunned).has(peer)
      or batch.manifest.given_up.has(peer) {
    identical(self, old self)
  } else {
    @manifest.version >= batch.manifest.version
      and every record in batch.records { @manifest.is_cut(record) or @log.has(record.position) }
  }

  // No writer hears of it, so one that has been fenced out can't count the new copies.
  claim identical(out.letters, old out.letters)

  if @knows_given_up(peer) or batch.manifest.given_up.has(peer) { return }
  lacked = batch.records.filter(record => @log.get(record.position) != record)
  @store(batch, edit out)
  @report_stale(batch, edit out)
  filled = lacked.filter(record => @log.get(record.position) == record)
  if not filled.is_empty() {
    out.events.push(:filled(@id, peer, records.positions(filled)))
  }
}

fn Node.knows_given_up(self, peer: NodeId) -> Bool {
  @manifest.given_up.has(peer) or @shunned.has(peer)
}
