// The real nodes and writers, in the worst world that the rules are meant for. Old writers never
// stop, and any letter that was ever sent may arrive at any time, any number of times. A machine
// that's down or destroyed is one that takes no steps. The claims hold after any steps at all.
import ../protocol/gap_cache { GapCache }
import ../protocol/given_up { GivenUp }
import ../protocol/membership { NodeId, Swap }
import ../protocol/messages { Batch, Letter, Outbox }
import ../protocol/node { Node }
import ../protocol/recovery { Recovery }
import ../protocol/session { Session }
import ../protocol/writer { Group, Writer }
import ./history { History, begins_sound, network_steps, node_steps, session_steps }
import ./lives { Lives, reply_is_borne_out }
import ./runs { Runs }

pub type World {
  pub readonly nodes: Map<NodeId, Node> = Map(),
  pub readonly sessions: List<Session>,     // Every start of the writer, in order.
  pub readonly letters: List<Letter> = [],  // Every letter that was ever sent.
  caches: Map<NodeId, GapCache> = Map(),
  past: ProofOnly<Lives> = proof_only(Lives { states: [] }),
}
  claim history_of(@sessions, @past, @letters).is_sound()
  claim every id: NodeId { @nodes.get(id) == @past.of(id).last() }
  claim every id, cache in @caches {
    @nodes.get(id) is some(state) and cache.agrees_with(state.log)
  }
  // No step forgets a writer, or takes back what it has promised.
  claim every method {
    @sessions.size >= old @sessions.size
      and every at, earlier in old @sessions { @sessions[at].continues(earlier) }
  }

spec fn history_of(sessions: [Session], past: Lives, letters: [Letter]) -> History {
  History { runs: Runs { sessions }, lives: past, letters }
}

pub spec fn World.history(self) -> History { history_of(@sessions, @past, @letters) }

pub type Order = write(Group) | begin_swap(Swap) | finish_swap | abandon | rebuild(List<NodeId>)

pub fn World.new() -> World {
  first = Writer.founding()
  proof begins_sound(first, history_of([:writing(first)], Lives { states: [] }, []))
  World { sessions: [:writing(first)] }
}

// Does nothing if the name has been used.
pub fn World.add_node(edit self, id: NodeId) {
  if @nodes.has(id) { return }
  @update_node(Node.new(id), [])
  @caches[id] = GapCache.new()
}

pub fn World.given_up(self) -> GivenUp { @sessions[@sessions.size - 1].given_up() }

pub fn World.start_writer(edit self, take directory: List<NodeId>) {
  spec before = @history()
  at = @sessions.size
  @sessions.push(:recovering(Recovery.new(at + 1, directory, @given_up())))
  proof session_steps(before, at, @sessions[at], [], @history())
}

// Fails if the writer refuses.
pub fn World.order(edit self, at: Size, order: Order) {
  var run = copy @sessions[at], out = Outbox {}
  :writing(active) = edit run else return
  match order {
    :write(group) => active.write(group, edit out)
    :begin_swap(swap) => active.begin_swap(swap)
    :finish_swap => active.finish_swap()
    :abandon => active.abandon()
    :rebuild(named) => active.order_rebuild(named)
  }

  @update_session(at, run, out.letters)
}

// Whatever hands out the epochs also keeps the list of given-up nodes, and only lets the latest
// start add to it. An older writer's rebuild stays pending.
pub fn World.give_up(edit self, swaps: [Swap]) {
  at = @sessions.size - 1
  var run = copy @sessions[at], out = Outbox {}
  :writing(active) = edit run else return
  active.give_up(swaps, edit out)  // allow(slow-guard): it checks three swaps at most.
  @update_session(at, run, out.letters)
}

pub fn World.resend(edit self, at: Size) {
  var run = copy @sessions[at], out = Outbox {}
  run.resend(edit out)
  @update_session(at, run, out.letters)
}

pub fn World.gossip(edit self, id: NodeId, turn: Size) {
  var out = Outbox {}
  @nodes[id].ask_peer(turn, edit @caches[id], edit out)
  @update_node(@nodes[id], out.letters)
}

// A reply isn't addressed to one start of the writer, so `listener` picks the session that gets it.
pub fn World.deliver(edit self, letter: Size, listener: Size) {
  require letter < @letters.size

  var out = Outbox {}
  prove @history().runs.explain_letter(@letters[letter])
  match @letters[letter] {
    :request(to, request) => {
      var state = copy @nodes[to]
      prove @history().runs.explain_node(state)
      state.hear_writer(request, edit out)
      @update_node(state, out.letters)
    }
    :gossip(from, to, :ask(version, gaps)) => {
      @nodes[to].answer_peer(from, version, gaps, edit @caches[to], edit out)
      @update_node(@nodes[to], out.letters)
    }
    :gossip(from, to, :offer(batch)) => {
      var state = copy @nodes[to]
      prove @history().runs.explain_node(state)
      state.take_offer(from, batch, edit out)
      @update_node(state, out.letters)
    }
    :reply(from, reply) => {
      var run = copy @sessions[listener]
      run.hear(from, reply, edit out)
      proof reply_is_borne_out(@past, @sessions[listener], from, reply, run)
      @update_session(listener, run, out.letters)
    }
  }
}

// Adds a copy of a letter that stores or offers records, without the one at this position.
pub fn World.lose_record(edit self, letter: Size, position: Int) {
  require letter < @letters.size

  spec before = @history()
  rest: Letter = match @letters[letter] {
    :request(to, :store(batch)) => :request(to, :store(without(batch, position)))
    :gossip(from, to, :offer(batch)) => :gossip(from, to, :offer(without(batch, position)))
    else => return
  }

  prove before.runs.explain_letter(@letters[letter])
  spec added = rest
  @letters.push(rest)
  proof network_steps(before, added, history_of(@sessions, @past, @letters))
}

fn without(batch: Batch, position: Int) -> Batch {
  Batch { ..batch, records: batch.records.filter(record => record.position != position) }
}

fn World.update_node(edit self, take state: Node, sent: [Letter]) {
  proved require @history().runs.explain_node(state)
  proved require if @nodes.get(state.id) is some(previous) {
    lives.is_next_state(previous, state) and state.log.continues(previous.log)
  }

  proved require every letter in sent { state.stands_by(letter) }

  spec before = @history()
  spec now = state
  @past = proof_only(@past.with_state(state))
  @letters.extend(sent)
  @nodes[state.id] = state
  spec after = history_of(@sessions, @past, @letters)
  proof node_steps(before, now, sent, after)
}

fn World.update_session(edit self, at: Size, take run: Session, sent: [Letter]) {
  proved require at < @sessions.size and run.continues(@sessions[at]) and @past.bear_out(run)
  proved require at == @sessions.size - 1 or run.given_up() == @sessions[at].given_up()
  proved require every letter in sent { run.stands_by(letter) }

  spec before = @history()
  @letters.extend(sent)
  @sessions[at] = run
  spec after = history_of(@sessions, @past, @letters)
  proof session_steps(before, at, @sessions[at], sent, after)
}
