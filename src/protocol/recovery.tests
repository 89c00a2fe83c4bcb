import ./membership { Membership, Swap }
import ./samples { a1, a2, a3, a4, b1, b2, b3, c1, c2, c3, c4, gave_up, record }

fn started(given_up: GivenUp = GivenUp.nobody()) -> Recovery {
  Recovery.new(3, [a1, a2, b1, b2, c1, c2, c3], given_up)
}

fn Recovery.hear_log(
  edit self,
  node: NodeId,
  held: [Record],
  manifest: Manifest = Manifest.founding(),
) {
  @hear(node, @epoch, Batch { manifest, records: held })
}

test "three logs with holes add up to one, which stops at the last whole group before a hole" {
  var recovery = started()
  recovery.hear_log(a1, [record(1, 1, false), record(1, 3, false)])
  recovery.hear_log(b1, [record(1, 2), record(1, 5)])
  expect recovery.finding() is none
  recovery.hear_log(c1, [])
  found = recovery.finding() else panic("three have answered")
  expect found.log == [record(1, 1, false), record(1, 2)]
  expect found.sources == [a1, b1, c1]
  expect found.manifest.cuts_off(record(1, 3)) and not found.manifest.cuts_off(record(1, 2))
}

test "late nodes don't bring back what an earlier recovery cut off" {
  var recovery = started()
  for late in [a1, c1] {
    recovery.hear_log(late, [record(1, 1), record(1, 2), record(1, 3)])
  }

  recovery.hear_log(b1, [record(2, 2)], Manifest.founding().after_recovery(2, 1))
  expect recovery.finding()?.log == [record(1, 1), record(2, 2)]
}

test "repeats, outsiders and answers to an earlier start make no quorum" {
  var recovery = started(), out = Outbox {}
  for node in [a1, a2, a2, c3] { recovery.hear_log(node, []) }
  recovery.hear(b1, 2, Batch { manifest: Manifest.founding(), records: [] })
  expect recovery.finding() is none
  recovery.resend(edit out)
  expect out.letters
    == [b1, b2, c1, c2].map(node => messages.Letter.request(node, :fence(3, gave_up([]))))
}

fn swapping() -> Manifest {
  Manifest.founding().with_swap_begun(Swap { leaving: c2, newcomer: c3 })
    else panic("c3 can replace c2")
}

test "an answer that reveals a swap calls for three nodes of each set" {
  var recovery = started()
  recovery.hear_log(a1, [], swapping())
  for node in [a2, c2] { recovery.hear_log(node, []) }
  expect recovery.finding() is none
  recovery.hear_log(c3, [])
  expect recovery.finding()?.manifest.membership == swapping().membership
}

test "an outsider is named as a source, since it may be the only one that has a group" {
  var recovery = started()
  for node in [a1, a2, b1] { recovery.hear_log(node, []) }
  recovery.hear_log(c3, [record(1, 1)])
  expect recovery.finding()?.log == [record(1, 1)]
  expect recovery.finding()?.sources == [a1, a2, b1, c3]
}

fn three_given_up() -> GivenUp { gave_up([(a1, a3), (a2, a4), (b1, b3)]) }

test "nodes that were given up are neither asked nor read, and the rebuild is carried on" {
  var recovery = started(three_given_up()), out = Outbox {}
  for node in [a1, a2, b1] { recovery.hear_log(node, [record(1, 1), record(1, 2)]) }
  expect recovery.finding() is none
  recovery.resend(edit out)
  expect out.letters
    == [b2, c1, c2, c3].map(node => messages.Letter.request(node, :fence(3, three_given_up())))
  for node in [b2, c1, c2] { recovery.hear_log(node, [record(1, 1)]) }
  found = recovery.finding() else panic("three have answered")
  expect found.log == [record(1, 1)] and found.sources == [b2, c1, c2]
  expect found.manifest.membership.nodes() == [a3, a4, b3, b2, c1, c2]
  expect found.manifest.keepers() == Membership.founding().old_set
}

test "until a rebuild is over, its newcomers don't count toward a recovery" {
  rebuilding = Manifest.founding().giving_up(three_given_up()) else panic("they're members")
  var recovery = started(three_given_up())
  for node in [a3, a4, b3, b2, c1] { recovery.hear_log(node, [], rebuilding) }
  expect recovery.finding() is none
  recovery.hear_log(c2, [record(1, 1)])
  expect recovery.finding()?.log == [record(1, 1)]
}

test "a recovery doesn't go by a finish that a rebuild has since abandoned" {
  taken = swapping().with_finish_taken()
  var recovery = started(gave_up([(c2, c4)]))
  for node in [a1, a2, c3] { recovery.hear_log(node, [], taken.with_swap_finished()) }

  expect recovery.finding() is none
  recovery.hear_log(b1, [], taken.after_recovery(2, 0))
  expect recovery.finding()?.manifest.membership.nodes() == [a1, a2, b1, b2, c1, c4]
}
