// How the writer sends a group, and when it acknowledges one.
part of writer

// Each record goes in a letter of its own, so a node may get any part of a group.
pub fn Writer.write(edit self, group: Group, edit out: Outbox) {
  claim fails == (old @stage is :finalizing_cut)
  claim if fails { identical(self, old self) and identical(out, old out) }

  // It adds the readings after the earlier log, in order, and only the last one ends the group.
  claim identical(self, Writer { ..old self, log: @log })
  claim if succeeds {
    @log.size == old @log.size + group.size
      and (old @log).is_prefix_of(@log)
      and every at, reading in group {
        added = @log[old @log.size + at]
        added.reading == reading
          and added.epoch == @manifest.epoch()
          and added.ends_group == (at == group.size - 1)
      }
  }

  claim every at in old out.letters.size..out.letters.size { @stands_by(out.letters[at]) }

  if @stage is :finalizing_cut { fail Refusal.recovering }
  added = List.filled_by(group.size, at => Record {
    epoch: @manifest.epoch(),
    position: @log.size + at + 1,
    reading: group[at],
    ends_group: at == group.size - 1,
  })

  @log.extend(added)
  nodes = @manifest.membership.nodes()
  for record in added {
    for node in nodes { @send(node, [record], edit out) }
  }
}

fn Writer.send(self, node: NodeId, take records: List<Record>, edit out: Outbox) {
  out.letters.push(:request(node, :store(Batch { manifest: @manifest, records })))
}

// Moves the covered point on, and acknowledges each new group that it passes.
fn Writer.cover_records(edit self, edit out: Outbox) {
  claim @covered == @log.size or not @receipts.has_quorum(@manifest.membership, @covered + 1)
  claim out.events.size >= old out.events.size
  claim every at in 0..out.events.size {
    if at < old out.events.size {
      out.events[at] == (old out.events)[at]
    } else {
      out.events[at] is :acknowledged(_, last) and last <= @durable
    }
  }

  while @covered < @log.size and @receipts.has_quorum(@manifest.membership, @covered + 1) {
    @covered += 1
    if @stage is not :finalizing_cut and @covered > @durable and @log[@covered - 1].ends_group {
      out.events.push(:acknowledged(@durable + 1, @covered))
      @durable = @covered
    }
  }

  prove @receipts.is_log_recoverable(@manifest.keepers(), @manifest.given_up, @durable) by {
    if @durable > old @durable { four_copies_are_recoverable(@receipts, @manifest, @durable) }
  }
}
