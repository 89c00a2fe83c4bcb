import ./samples { a1, a2, a3, a4, a5, b1, b2, b3, c1, c2, gave_up, record }

test "a cut takes the older records after its point, and leaves their positions free" {
  manifest = Manifest.founding().after_recovery(2, 3)
  expect not manifest.cuts_off(record(1, 3))
  expect manifest.cuts_off(record(1, 4))
  expect not manifest.cuts_off(record(2, 4))
}

type Point = Int where 0 <= it <= 4

test "every cut stays in force, whether later ones are deeper or not" (points: List<Point>) {
  var manifest = Manifest.founding()
  for point in points {
    manifest = manifest.after_recovery(manifest.epoch() + 1, point)
  }

  for epoch in 1..=manifest.epoch() {
    for position in 1..=5 {
      expect manifest.cuts_off(record(epoch, position))
        == points[epoch - 1..].any(point => point < position)
    }
  }
}

test "a new epoch outranks every revision of the old one" {
  founding = Manifest.founding()
  revised =
    founding.with_swap_begun(Swap { leaving: a1, newcomer: a3 }) else panic("a1 is a member")
  expect founding.version < revised.version < founding.after_recovery(2, 0).version
}

test "rebuilds that overlap keep the set from before the first" {
  first = Manifest.founding().giving_up(gave_up([(a1, a3)])) else panic("a1 is a member")
  second = first.giving_up(gave_up([(a1, a3), (a3, a4)])) else panic("a3 is a member")
  expect second.membership.nodes() == [a4, a2, b1, b2, c1, c2]
  expect second.keepers() == [a1, a2, b1, b2, c1, c2]
  expect second.with_rebuild_ended().keepers() == [a4, a2, b1, b2, c1, c2]
}

test "only members are given up, for outsiders at their sites that never were" {
  first = Manifest.founding().giving_up(gave_up([(a1, a3)])) else panic("a1 is a member")
  for wrong in [(a4, a5), (a2, b3), (a2, a3), (a2, a2), (a3, a1)] {
    expect first.giving_up(gave_up([(a1, a3), wrong])) is none
  }

  expect first.giving_up(first.given_up) is none
  expect first.giving_up(gave_up([(a2, a4), (b1, b3)])) is none
}
