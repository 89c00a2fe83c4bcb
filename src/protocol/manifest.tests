import ./samples { record }

test "a cut takes the older records after its point, and leaves their positions free" {
  manifest = Manifest.founding().after_recovery(2, 3)
  expect not manifest.cuts_off(record(1, 3))
  expect manifest.cuts_off(record(1, 4))
  expect not manifest.cuts_off(record(2, 4))
}

type Point = Int where 0 <= it <= 4

test "every cut stays in force, whether later ones are deeper or not" (points: List<Point>) {
  var manifest = Manifest.founding()
  for point in points {
    manifest = manifest.after_recovery(manifest.epoch() + 1, point)
  }

  for epoch in 1..=manifest.epoch() {
    for position in 1..=5 {
      expect manifest.cuts_off(record(epoch, position))
        == points[epoch - 1..].any(point => point < position)
    }
  }
}

test "a new epoch outranks every revision of the old one" {
  founding = Manifest.founding()
  revised = founding.with_membership(founding.membership)
  expect founding.version < revised.version < founding.after_recovery(2, 0).version
}
