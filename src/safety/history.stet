// All that has happened in a world, and how each kind of step keeps it sound: everything in it
// came from somewhere. What follows from that is in agreement.stet.
import ../protocol/manifest { Manifest, Version }
import ../protocol/membership { NodeId }
import ../protocol/messages { Letter }
import ../protocol/node { Node }
import ../protocol/recovery { Answer, is_reported }
import ../protocol/session { Session }
import ../protocol/writer { Writer }
import ./lives { Lives, has_followed, has_given, is_life, is_next_state, still_borne_out }
import ./runs { Runs, still_explained }

pub spec data History { runs: Runs, lives: Lives, letters: List<Letter> }

pub spec fn History.is_sound(self) -> Bool {
  opaque
  @runs.is_final(1)
    and @runs.issued(Manifest.founding())
    and (every at, run in @runs.sessions { run.epoch() == at + 1 and @lives.bear_out(run) })
    and @runs.hand_on_who_was_given_up()
    and (every id: NodeId { is_life(@lives.of(id)) })
    and (every state in @lives.states { @runs.explain_node(state) })
    and every letter in @letters {
      @runs.explain_letter(letter) and is_from_sender(@lives, letter)
    }
}

pub spec fn is_from_sender(past: Lives, letter: Letter) -> Bool {
  if letter is :reply(from, reply) { past.have_sent(from, reply) }
}

// There's only the first writer, which has heard nothing yet.
pub proof fn begins_sound(first: Writer, history: History) {
  require first.start is none, first.manifest == Manifest.founding()
  require every id: NodeId {
    every position: Int { not first.receipts.holds(id, position) }
  }

  require every id: NodeId {
    every version: Version {
      if first.receipts.has_reached(id, version) { version <= first.manifest.version }
    }
  }

  require identical(history.runs.sessions, [Session.writing(first)])
  require history.lives.states.is_empty(), history.letters.is_empty()
  claim history.is_sound()

  prove history.lives.bear_out(history.runs.sessions[0])
}

// A node is now in this state, and has sent these letters.
pub proof fn node_steps(before: History, state: Node, sent: [Letter], after: History) {
  require before.is_sound(), before.runs.explain_node(state)
  require if before.lives.of(state.id).last() is some(previous) { is_next_state(previous, state) }
  require every letter in sent { state.stands_by(letter) }
  require identical(after.runs, before.runs), identical(after.letters, before.letters + sent)
  require identical(after.lives, before.lives.with_state(state))
  claim after.is_sound()

  prove every run in after.runs.sessions { after.lives.bear_out(run) } by {
    still_borne_out(before.lives, state, run)
  }

  prove every letter in before.letters { is_from_sender(after.lives, letter) }
  prove every letter in sent { after.runs.explain_letter(letter) }
}

// The session at this index has begun or gone on, and has sent these letters.
pub proof fn session_steps(before: History, at: Int, run: Session, sent: [Letter], after: History) {
  require before.is_sound(), before.lives.bear_out(run), 0 <= at <= before.runs.sessions.size
  require if at < before.runs.sessions.size {
    run.continues(before.runs.sessions[at])
      and (at == before.runs.sessions.size - 1
        or run.given_up() == before.runs.sessions[at].given_up())
      and identical(after.runs.sessions, before.runs.sessions.with_item_at(at, run))
  } else {
    run.epoch() == at + 1
      and at > 0
      and run.was_told(before.runs.sessions[at - 1].given_up())
      and identical(after.runs.sessions, before.runs.sessions + [run])
  }

  require every letter in sent { run.stands_by(letter) }
  require identical(after.lives, before.lives), identical(after.letters, before.letters + sent)
  claim after.is_sound()

  still_explained(before.runs, after.runs)
  prove after.runs.hand_on_who_was_given_up()
  unsent = History { ..after, letters: before.letters }
  prove unsent.is_sound()
  prove every letter in sent { after.runs.explain_letter(letter) } by {
    if run is :writing(active) {
      log_was_written(unsent, at + 1)
      prove after.runs.issued(active.manifest)
    }
  }
}

// The network has made a letter out of part of another.
pub proof fn network_steps(before: History, letter: Letter, after: History) {
  require before.is_sound(), before.runs.explain_letter(letter), letter is not :reply(_, _)
  require identical(after, History { ..before, letters: before.letters + [letter] })
  claim after.is_sound()
}

pub proof fn writer_is_borne_out(history: History, epoch: Int) {
  require history.is_sound(), history.runs.has_writer(epoch)
  claim history.runs.writer(epoch).manifest.epoch() == epoch
  claim history.lives.bear_out(history.runs.sessions[epoch - 1])
}

pub proof fn version_was_issued(history: History, id: NodeId, version: Version) {
  require history.is_sound(), history.runs.has_writer(version.epoch)

  spec writer = history.runs.writer(version.epoch)

  require writer.receipts.has_reached(id, version)

  claim version <= writer.manifest.version

  writer_is_borne_out(history, version.epoch)
  if version.revision == 0 { return }
  state = history.lives.of(id)
      .first_where(past => past.fence == version.epoch and past.manifest.version >= version)
    else never
  prove history.runs.explain_node(state)
  prove history.runs.issued(state.manifest)
}

// Each answer that a recovery went by was once a node's whole log.
pub proof fn answers_were_given(history: History, epoch: Int) {
  require history.is_sound(), history.runs.has_finding(epoch)

  spec found = history.runs.finding(epoch)
  claim every answer in found.answers {
    has_given(history.lives.of(answer.node), epoch, answer)
      and history.runs.made(answer.manifest, answer.records)
  }

  writer_is_borne_out(history, epoch)
  prove every answer in found.answers { history.runs.made(answer.manifest, answer.records) } by {
    answer_was_made(history, epoch, answer)
  }
}

proof fn answer_was_made(history: History, epoch: Int, answer: Answer) {
  require history.is_sound(), has_given(history.lives.of(answer.node), epoch, answer)
  claim history.runs.made(answer.manifest, answer.records)

  state = history.lives.of(answer.node)
      .first_where(past => past.is_copied_in(answer.manifest, answer.records))
    else never
  prove history.runs.explain_node(state)
}

pub proof fn finding_was_made(history: History, epoch: Int) {
  require history.is_sound(), history.runs.has_finding(epoch)

  spec found = history.runs.finding(epoch)
  claim history.runs.made(found.newest, found.log)

  answers_were_given(history, epoch)
  prove every record in found.log { is_reported(found.answers, record) }
}

pub proof fn log_was_written(history: History, epoch: Int) {
  require history.is_sound(), history.runs.has_writer(epoch)

  spec writer = history.runs.writer(epoch)
  claim every record in writer.log { history.runs.wrote(record) and record.epoch <= epoch }

  writer_is_borne_out(history, epoch)
  if history.runs.has_finding(epoch) { finding_was_made(history, epoch) }
}

// A later start is told of each node that was given up, or that an earlier one was told of.
proof fn is_told(history: History, earlier: Int, later: Int) {
  spec sessions = history.runs.sessions

  require history.is_sound(), 1 <= earlier <= later <= sessions.size
  decreases later

  claim sessions[later - 1].given_up().includes(sessions[earlier - 1].given_up())

  if earlier == later { return }
  is_told(history, earlier, later - 1)
  prove history.runs.hand_on_who_was_given_up()
}

pub proof fn recovery_was_told(history: History, earlier: Int, later: Int) {
  require history.is_sound(), earlier < later
  require history.runs.has_writer(earlier), history.runs.has_finding(later)

  spec told = history.runs.finding(later).manifest.given_up
  claim told.includes(history.runs.writer(earlier).manifest.given_up)

  is_told(history, earlier, later - 1)
  prove history.runs.sessions[later - 1].was_told(history.runs.sessions[later - 2].given_up())
}
