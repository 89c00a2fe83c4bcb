// What the writer sends again each turn.
part of writer

// While the covered point is moving, only this many records after it are sent again.
const resend_window = 256

// A record that has its quorum is left to the nodes' gossip. But its holders may be lost before
// it's acknowledged, so it's sent too, once in this many turns of a stall.
const turns_left_to_gossip = 64

// The covered point has stayed here for this many turns, with records waiting behind it.
data Stall { point: Size, turns: Size }

// What the writer remembers between turns. It only picks the records to send again, so no quorum or
// acknowledgment rests on it.
data Resending {
  stall: Stall? = none,
  answering: List<NodeId> = [],  // The nodes that have sent a receipt since the last `resend`.
  backlogs: Backlogs = Backlogs.new(),
}

fn Resending.note_answer(edit self, node: NodeId) { @answering.push_unique(node) }

pub fn Writer.resend(edit self, edit out: Outbox) {
  claim every at in old out.letters.size..out.letters.size { @stands_by(out.letters[at]) }
  claim identical(self, Writer { ..old self, resending: @resending })

  turns = if @resending.stall is some(stall) and stall.point == @covered {
    stall.turns + 1
  } else {
    0
  }

  for node in @manifest.membership.nodes() {
    if not @is_caught_up(node, @log.size) {
      due = @records_due(node, turns)
      @send(node, due, edit out)
    }

    if @pending is some(order) and order.awaits(node) {
      out.letters.push(:request(node, :call(@roll_call())))
    }
  }

  @resending.stall = if @covered < @log.size { Stall { point: @covered, turns } } else { none }
  @resending.answering.clear()
}

// A silent node gets no more than the window, or each turn would cost as much as the log is long.
fn Writer.records_due(edit self, node: NodeId, stalled_turns: Size) -> List<Record> {
  claim identical(self, Writer { ..old self, resending: @resending })
  claim identical(@resending, Resending { ..old @resending, backlogs: @resending.backlogs })
  claim every record in result { @holds(record) }

  // In a stall, a node that answers gets each waiting record that it lacks, wherever that is.
  claim if stalled_turns > 0 and @resending.answering.has(node) {
    every at in max(@covered, @durable)..@log.size {
      @receipts.holds(node, at + 1) or result.has(@log[at])
    }
  }

  window = @log[@covered..].first_items(resend_window)
  due = window.filter(record => not @receipts.holds(node, record.position))
  if stalled_turns == 0 or not @resending.answering.has(node) { return due }
  includes_covered = stalled_turns % turns_left_to_gossip == 0
  outside = @resending.backlogs.unreported(node, @receipts, @durable, @log.size).filter(
    position => position > @covered + resend_window or (includes_covered and position <= @covered)
  )
  due + outside.map(position => @log[position - 1])
}
