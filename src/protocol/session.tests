import ./manifest { Manifest }
import ./messages { Batch, Event }
import ./node { Node }
import ./samples { a1, a2, b1, b2, c1, c2, gave_up, record }

// Delivers letters in order between the session and these nodes, until there are no more.
fn Session.talk_to(edit self, edit nodes: [Node]) -> List<Event> {
  var out = Outbox {}
  @resend(edit out)
  while not out.letters.is_empty() {
    match out.letters.remove(0) {
      :request(to, request) => for edit member in nodes {
        if member.id == to { member.hear_writer(request, edit out) }
      }
      :reply(from, reply) => @hear(from, reply, edit out)
      :gossip(_, _, _) => panic("no node was told to gossip")
    }
  }

  out.events
}

test "three nodes find the durable point, and a fourth makes the cut final" {
  var nodes = [a1, a2, b1, b2].map(id => Node.new(id)), out = Outbox {}
  batch = Batch { manifest: Manifest.founding(), records: [record(1, 1), record(1, 2, false)] }
  nodes[0].hear_writer(:store(batch), edit out)
  var session = Session.recovering(Recovery.new(2, [a1, a2, b1, b2, c1, c2], gave_up([])))
  expect session.talk_to(edit nodes[..2]) == []
  expect session.talk_to(edit nodes[..3]) == [:found(1, [a1, a2, b1]), :dropped(a1, [2])]
  expect session.talk_to(edit nodes) == [:cut_is_final(1)]
  expect nodes.all(member => member.log.records() == [record(1, 1)])
}
