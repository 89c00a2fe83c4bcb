// One run of the writer, from its start to its crash. It recovers first, and then writes.
import ./membership { NodeId }
import ./messages { Outbox, Reply }
import ./recovery { Recovery }
import ./writer { Writer }

pub type Session = recovering(Recovery) | writing(Writer)

pub fn Session.hear(edit self, node: NodeId, take reply: Reply, edit out: Outbox) {
  match take reply {
    :stored(receipt) => if edit self is :writing(active) { active.hear(node, receipt, edit out) }
    :fenced(epoch, whole_log) => {
      :recovering(search) = edit self else return
      search.hear(node, epoch, whole_log)
      found = search.finding() else return
      out.events.push(:found(found.log.size, found.sources))
      self = :writing(Writer.after_recovery(found))
      @resend(edit out)
    }
  }
}

// Call this when the session starts, and at intervals after that.
pub fn Session.resend(self, edit out: Outbox) {
  match self {
    :recovering(search) => search.resend(edit out)
    :writing(active) => active.resend(edit out)
  }
}
