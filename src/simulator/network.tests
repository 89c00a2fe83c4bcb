import ../protocol/manifest { Manifest }
import ../protocol/messages { Batch }
import ../protocol/records { Position }
import ../protocol/samples { a1, a2, b1, fence, record }

fn batch(positions: [Position]) -> Batch {
  Batch { manifest: Manifest.founding(), records: positions.map(position => record(1, position)) }
}

// Sends the letters, and returns all that arrives.
fn Network.carry(edit self, letters: [Letter]) -> List<Letter> {
  for letter in letters { @send(letter) }
  var arrived = List<Letter>()
  for _ in 0..max_delay { arrived.append(@advance()) }
  arrived
}

test "a sound network reorders letters, and delivers each of them once" {
  var network = Network.new(random.new(1))
  sent = List.filled_by(50, epoch => Letter.request(a1, fence(epoch)))
  arrived = network.carry(sent)
  expect arrived != sent and arrived.size == 50 and sent.all(letter => arrived.has(letter))
}

test "a lost letter is gone for good" {
  var network = Network.new(random.new(1))
  network.loss = 100
  expect network.carry([:request(a1, fence(2))]) == []
  network.heal()
  expect network.carry([:request(a1, fence(3))]) == [:request(a1, fence(3))]
}

test "an isolated node's letters arrive late" {
  var network = Network.new(random.new(1))
  letter: Letter = each(
    :request(a1, fence(2)),
    :reply(a1, :fenced(2, batch([]))),
    :gossip(a1, a2, :offer(batch([1]))),
    :gossip(a2, a1, :offer(batch([1]))),
  )
  network.isolate(a1)
  expect network.carry([letter, :request(a2, fence(2))]) == [:request(a2, fence(2))]
  network.heal()
  expect network.carry([]) == [letter]
}

test "a blocked record reaches its node from neither the writer nor a peer" {
  var network = Network.new(random.new(1))
  network.block(a1, 2)
  expect network.carry([:request(a1, :store(batch([1, 2])))]) == [:request(a1, :store(batch([1])))]
  expect network.carry([:gossip(b1, a1, :offer(batch([2])))])
    == [:gossip(b1, a1, :offer(batch([])))]
  expect network.carry([:request(a2, :store(batch([2])))]) == [:request(a2, :store(batch([2])))]
}

test "a long isolation keeps only the oldest letters" {
  var network = Network.new(random.new(1))
  network.isolate(a1)
  sent = List.filled_by(max_held + 1, epoch => Letter.request(a1, fence(epoch)))
  for letter in sent { expect network.carry([letter]) == [] }
  network.heal()
  arrived = network.carry([])
  expect arrived.size == max_held and not arrived.has(sent[max_held])
}
