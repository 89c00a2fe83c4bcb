// A simulated network that delays, reorders and loses letters. Time is in milliseconds.
import random { Rng }
import ../protocol/membership { NodeId }
import ../protocol/messages { Letter }

const max_delay = 5

pub type Percent = Int where 0 <= it <= 100

pub type Network {
  pub loss: Percent = 0,
  pub readonly isolated: Set<NodeId> = Set(),
  blocked: Set<(NodeId, Int)> = Set(),
  in_flight: Deque<List<Letter>> = Deque(),  // What arrives in each of the next milliseconds.
  held: List<Letter> = [],
  rng: Rng,
}

pub fn Network.new(take rng: Rng) -> Network { Network { rng } }

pub fn Network.send(edit self, take letter: Letter) {
  if @rng.below(100) < @loss { return }
  slot = @rng.below(max_delay)
  while @in_flight.size <= slot { @in_flight.push_back([]) }
  @in_flight[slot].push(letter)
}

// Moves on by a millisecond, and returns the letters that arrive.
pub fn Network.advance(edit self) -> List<Letter> {
  due = @in_flight.pop_front() else return []
  var arrived = List<Letter>()
  for letter in take due {
    if @is_held(letter) { @held.push(letter) } else { arrived.push(letter) }
  }

  for edit letter in arrived {
    if edit letter is :request(to, :store(batch)) | :gossip(_, to, :offer(batch)) {
      batch.records.retain(record => not @blocked.has((to, record.position)))
    }
  }

  arrived
}

fn Network.is_held(self, letter: Letter) -> Bool {
  match letter {
    :request(node, _) | :reply(node, _) => @isolated.has(node)
    :gossip(from, to, _) => @isolated.has(from) or @isolated.has(to)
  }
}

// Holds back the letters to and from this node, which arrive late when the network heals.
pub fn Network.isolate(edit self, node: NodeId) { @isolated.add(node) }

// Loses the record at this position whenever it's sent to this node, until the network heals.
pub fn Network.block(edit self, node: NodeId, position: Int) { @blocked.add((node, position)) }

pub fn Network.heal(edit self) {
  @loss = 0
  @isolated.clear()
  @blocked.clear()
  for letter in replace(edit @held, []) { @send(letter) }
}
