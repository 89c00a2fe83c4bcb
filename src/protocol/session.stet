// One run of the writer, from its start to its crash. It recovers first, and then writes.
import ./given_up { GivenUp }
import ./manifest { Manifest, Version }
import ./membership { NodeId }
import ./messages { Event, Letter, Outbox, Reply }
import ./recovery { Answer, Recovery }
import ./writer { Writer }

pub type Session = recovering(Recovery) | writing(Writer)

pub spec fn Session.epoch(self) -> Int {
  match self {
    :recovering(search) => search.epoch
    :writing(active) => active.manifest.epoch()
  }
}

// Those that it was told of when it started.
pub spec fn Session.was_told(self, told: GivenUp) -> Bool {
  match self {
    :recovering(search) => search.given_up == told
    :writing(active) => active.start is some(found) and found.manifest.given_up == told
  }
}

// Those that it was told of, and those that it has given up itself.
pub fn Session.given_up(self) -> GivenUp {
  match self {
    :recovering(search) => search.given_up
    :writing(active) => active.manifest.given_up
  }
}

// Returns none until its cut is final.
pub fn Session.final_manifest(self) -> read Manifest? {
  if self is :writing(active) and active.stage is not :finalizing_cut {
    active.manifest
  } else {
    none
  }
}

// The answers that its recovery has so far, or that it went by.
pub spec fn Session.answers(self) -> [Answer] {
  match self {
    :recovering(search) => search.answers
    :writing(active) => if active.start is some(found) { found.answers } else { [] }
  }
}

pub spec fn Session.credits_record(self, node: NodeId, position: Size) -> Bool {
  self is :writing(active) and active.receipts.holds(node, position)
}

pub spec fn Session.credits_version(self, node: NodeId, version: Version) -> Bool {
  self is :writing(active) and active.receipts.has_reached(node, version)
}

pub spec fn Session.continues(self, before: Session) -> Bool {
  match before {
    :recovering(search) => @epoch() == search.epoch and @was_told(search.given_up)
    :writing(earlier) => self is :writing(active) and active.continues(earlier)
  }
}

// Whatever it has come to believe of the nodes is in this reply, which was meant for its epoch.
pub spec fn Session.learned_only(self, sender: NodeId, reply: Reply, before: Session) -> Bool {
  of_answers = every answer in @answers() {
    before.answers().has(answer)
      or (reply is :fenced(epoch, whole_log)
        and epoch == @epoch()
        and answer.node == sender
        and answer.manifest == whole_log.manifest
        and answer.records == whole_log.records)
  }

  of_records = every node: NodeId {
    every position: Size {
      if @credits_record(node, position) and not before.credits_record(node, position) {
        node == sender
          and reply is :stored(receipt)
          and receipt.version.epoch == @epoch()
          and receipt.holdings.has(position)
      }
    }
  }

  of_versions = every node: NodeId {
    every version: Version {
      if @credits_version(node, version) and not before.credits_version(node, version) {
        node == sender
          and reply is :stored(receipt)
          and receipt.version.epoch == @epoch()
          and receipt.version >= version
      }
    }
  }

  of_answers and of_records and of_versions
}

pub spec fn Session.stands_by(self, letter: Letter) -> Bool {
  match self {
    :recovering(search) => letter is :request(_, :fence(epoch, _)) and epoch == search.epoch
    :writing(active) => active.stands_by(letter)
  }
}

spec fn Session.can_announce(self, event: Event) -> Bool {
  self is :writing(active) and match event {
    :found(point, _) => not active.is_final() and point == active.log.size
    :cut_is_final(point) =>
      active.is_final() and point == active.durable and point == active.log.size
    :acknowledged(_, last) => last <= active.durable
    :swapped(_, _) => active.stage is :settled
    :swap_decided(_, _) | :given_up(_) | :rebuilt(_) => false
    :filled(_, _, _) | :dropped(_, _) | :refused(_, _) => false
  }
}

pub fn Session.hear(edit self, node: NodeId, take reply: Reply, edit out: Outbox) {
  claim @continues(old self) and @given_up() == (old self).given_up()
  claim @learned_only(node, reply, old self)
  claim every at in old out.letters.size..out.letters.size { @stands_by(out.letters[at]) }
  claim every at in old out.events.size..out.events.size { @can_announce(out.events[at]) }

  match take reply {
    :stored(receipt) => if edit self is :writing(active) { active.hear(node, receipt, edit out) }
    :present(call) => if edit self is :writing(active) { active.hear_present(node, call) }
    :fenced(epoch, whole_log) => {
      :recovering(search) = edit self else return
      search.hear(node, epoch, whole_log)
      found = search.finding() else return
      out.events.push(:found(found.log.size, found.sources))
      self = :writing(Writer.after_recovery(found))
      @resend(edit out)
    }
  }
}

// Call this when the session starts, and at intervals after that.
pub fn Session.resend(edit self, edit out: Outbox) {
  claim every at in old out.letters.size..out.letters.size { @stands_by(out.letters[at]) }

  match edit self {
    :recovering(search) => search.resend(edit out)
    :writing(active) => active.resend(edit out)
  }
}
