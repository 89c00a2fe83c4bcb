// Every state that each node has been in. A reply may arrive long after it was sent, and all that
// it shows is that its sender was once in such a state.
import ../protocol/manifest { Version }
import ../protocol/membership { NodeId }
import ../protocol/messages { Reply }
import ../protocol/node { Node }
import ../protocol/records { Record }
import ../protocol/recovery { Answer }
import ../protocol/session { Session }

pub spec fn is_next_state(before: Node, after: Node) -> Bool {
  after.fence >= before.fence
    and after.manifest.version >= before.manifest.version
    and every record: Record {
      if before.log.holds(record) { after.log.holds(record) or after.manifest.is_cut(record) }
    }
}

pub spec fn is_life(life: [Node]) -> Bool {
  opaque
  every at in 1..life.size { is_next_state(life[at - 1], life[at]) }
}

pub spec fn has_held(life: [Node], epoch: Int, position: Size) -> Bool {
  opaque
  any state in life {
    state.fence == epoch and state.manifest.epoch() == epoch and state.log.has(position)
  }
}

pub spec fn has_followed(life: [Node], version: Version) -> Bool {
  opaque
  any state in life {
    state.fence == version.epoch and state.manifest.version >= version
  }
}

pub spec fn has_given(life: [Node], epoch: Int, answer: Answer) -> Bool {
  opaque
  any state in life {
    state.fence == epoch and state.is_copied_in(answer.manifest, answer.records)
  }
}

proof fn never_goes_back(life: [Node], from: Int, to: Int) {
  require is_life(life), 0 <= from <= to < life.size
  decreases to
  claim life[from].fence <= life[to].fence
  claim life[from].manifest.version <= life[to].manifest.version

  if from < to { never_goes_back(life, from, to - 1) }
}

proof fn keeps_what_is_not_cut(life: [Node], from: Int, to: Int, record: Record) {
  require is_life(life), 0 <= from <= to < life.size, life[from].log.holds(record)
  require every state in life {
    if life[from].manifest.epoch() <= state.manifest.epoch() <= life[to].manifest.epoch() {
      not state.manifest.is_cut(record)
    }
  }

  decreases to
  claim life[to].log.holds(record)

  if from < to { keeps_what_is_not_cut(life, from, to - 1, record) }
}

// A node gives no receipt to a writer after it has answered a later one. So its answer shows each
// manifest that it reported, whichever of the two letters arrived first.
pub proof fn answer_shows_version(life: [Node], version: Version, epoch: Int, answer: Answer) {
  require is_life(life), has_followed(life, version), has_given(life, epoch, answer)
  require version.epoch < epoch
  claim answer.manifest.version >= version

  from = life.find_where(
    state => state.fence == version.epoch and state.manifest.version >= version
  ) else never
  to = life.find_where(
    state => state.fence == epoch and state.is_copied_in(answer.manifest, answer.records)
  ) else never
  never_goes_back(life, min(from, to), max(from, to))
}

// The same goes for a record, if no manifest in between has cut it off.
pub proof fn answer_shows_record(
  life: [Node],
  reported_in: Int,
  record: Record,
  epoch: Int,
  answer: Answer,
) {
  require is_life(life),
    has_held(life, reported_in, record.position),
    has_given(life, epoch, answer)
  require reported_in < epoch
  require is_safe_with(life, record, reported_in, answer.manifest.epoch())
  claim answer.records.has(record)

  from = life.find_where(
    state => state.fence == reported_in
      and state.manifest.epoch() == reported_in
      and state.log.has(record.position)
  ) else never
  to = life.find_where(
    state => state.fence == epoch and state.is_copied_in(answer.manifest, answer.records)
  ) else never
  never_goes_back(life, min(from, to), max(from, to))  // So the receipt came first.
  keeps_what_is_not_cut(life, from, to, record)
}

pub proof fn still_holds(life: [Node], reported_in: Int, record: Record) {
  require is_life(life), has_held(life, reported_in, record.position), not life.is_empty()
  require is_safe_with(life, record, reported_in, life[life.size - 1].manifest.epoch())
  claim life[life.size - 1].log.holds(record)

  from = life.find_where(
    state => state.manifest.epoch() == reported_in and state.log.has(record.position)
  ) else never
  keeps_what_is_not_cut(life, from, life.size - 1, record)
}

// In the first of these epochs the node had no other record in its place, and in none was it cut
// off.
pub spec fn is_safe_with(life: [Node], record: Record, first: Int, last: Int) -> Bool {
  every state in life { is_safe_in(state, record, first, last) }
}

pub spec fn is_safe_in(state: Node, record: Record, first: Int, last: Int) -> Bool {
  (if state.manifest.epoch() == first and state.log.has(record.position) {
    state.log.holds(record)
  }) and (if first <= state.manifest.epoch() <= last { not state.manifest.is_cut(record) })
}

pub spec data Lives { states: List<Node> }

pub spec fn Lives.of(self, id: NodeId) -> [Node] {
  opaque

  claim every state in result { state.id == id and @states.has(state) }

  @states.filter(state => state.id == id)
}

pub spec fn Lives.with_state(self, state: Node) -> Lives {
  opaque

  claim identical(result.of(state.id), @of(state.id) + [state])
  claim every id: NodeId { id == state.id or identical(result.of(id), @of(id)) }

  Lives { states: @states + [state] }
}

pub spec fn Lives.have_sent(self, from: NodeId, reply: Reply) -> Bool {
  opaque
  any state in @of(from) { state.stands_by(:reply(from, reply)) }
}

// All that the session believes of the nodes was once true. The first writer takes the founding
// manifest on trust.
pub spec fn Lives.bear_out(self, run: Session) -> Bool {
  opaque
  of_answers = every answer in run.answers() { has_given(@of(answer.node), run.epoch(), answer) }
  of_records = every id: NodeId {
    every position: Size {
      if run.credits_record(id, position) { has_held(@of(id), run.epoch(), position) }
    }
  }

  of_versions = every id: NodeId {
    every version: Version {
      if run.credits_version(id, version)
          and version.epoch == run.epoch()
          and (version.epoch > 1 or version.revision > 0) {
        has_followed(@of(id), version)
      }
    }
  }

  of_answers and of_records and of_versions
}

proof fn past_stays(life: [Node], state: Node) {
  claim every epoch: Int {
    every position: Size {
      if has_held(life, epoch, position) { has_held(life + [state], epoch, position) }
    }
  }

  claim every version: Version {
    if has_followed(life, version) { has_followed(life + [state], version) }
  }

  claim every epoch: Int {
    every answer: Answer {
      if has_given(life, epoch, answer) { has_given(life + [state], epoch, answer) }
    }
  }
}

pub proof fn still_borne_out(lives: Lives, state: Node, run: Session) {
  require lives.bear_out(run)
  claim lives.with_state(state).bear_out(run)

  past_stays(lives.of(state.id), state)
}

pub proof fn reply_is_borne_out(
  lives: Lives,
  before: Session,
  from: NodeId,
  reply: Reply,
  after: Session,
) {
  require lives.bear_out(before), lives.have_sent(from, reply)
  require after.epoch() == before.epoch(), after.learned_only(from, reply, before)
  claim lives.bear_out(after)
}
