// A simulated network that delays, reorders and loses letters. Time is in milliseconds.
import random { Rng }
import ../protocol/membership { NodeId }
import ../protocol/messages { Letter }

const max_delay = 5

// How many letters wait for an isolated node. Without a limit, a long isolation would pile up
// repeated requests, each of which is then answered with a whole log.
const max_held = 64

pub type Percent = Int where 0 <= it <= 100

pub type Network {
  pub loss: Percent = 0,
  blocked: Set<(NodeId, Int)> = Set(),
  in_flight: Deque<List<Letter>> = Deque(),  // What arrives in each of the next milliseconds.
  held: Map<NodeId, List<Letter>> = Map(),   // It has an entry for each isolated node.
  rng: Rng,
}

pub fn Network.new(take rng: Rng) -> Network { Network { rng } }

pub fn Network.send(edit self, take letter: Letter) {
  if @rng.below(100) < @loss { return }
  slot = @rng.below(max_delay)
  while @in_flight.size <= slot { @in_flight.push_back([]) }
  @in_flight[slot].push(letter)
}

// Moves on by a millisecond, and returns the letters that arrive.
pub fn Network.advance(edit self) -> List<Letter> {
  due = @in_flight.pop_front() else return []
  var arrived = List<Letter>()
  for letter in take due {
    match @isolated_end(letter) {
      some(node) => if @held[node].size < max_held { @held[node].push(letter) }
      none => arrived.push(letter)
    }
  }

  for edit letter in arrived {
    if edit letter is :request(to, :store(batch)) | :gossip(_, to, :offer(batch)) {
      batch.records.retain(record => not @blocked.has((to, record.position)))
    }
  }

  arrived
}

fn Network.isolated_end(self, letter: Letter) -> NodeId? {
  (one, other) = match letter {
    :request(node, _) | :reply(node, _) => (node, node)
    :gossip(from, to, _) => (from, to)
  }

  if @is_isolated(one) { one } else if @is_isolated(other) { other } else { none }
}

pub fn Network.is_isolated(self, node: NodeId) -> Bool { @held.has(node) }

// Holds back the letters to and from this node, which arrive late when the network heals.
pub fn Network.isolate(edit self, node: NodeId) {
  if not @is_isolated(node) { @held[node] = [] }
}

// Loses the record at this position whenever it's sent to this node, until the network heals.
pub fn Network.block(edit self, node: NodeId, position: Int) { @blocked.add((node, position)) }

pub fn Network.heal(edit self) {
  @loss = 0
  @blocked.clear()
  for _, letters in replace(edit @held, Map()) {
    for letter in letters { @send(letter) }
  }
}
