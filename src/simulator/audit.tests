import ../protocol/samples { a1, a2, b1, b2, c1, c2, c3, record }

const old_set: NodeSet = [a1, a2, b1, b2, c1, c2]
const new_set: NodeSet = [a1, a2, b1, b2, c1, c3]
const written = [record(1, 1), record(1, 2, false), record(1, 3)]

// Two groups have been written, and the first is acknowledged.
fn watching() -> Audit {
  var audit = Audit.new()
  audit.note_group(written[..1])
  audit.note_group(written[1..])
  audit.check_promise(1, [old_set], (_, _) => true)
  audit
}

test "a promise needs whole groups, and four copies of each record in each set" {
  var audit = watching()
  expect audit.check_promise(2, [old_set], (_, _) => true) fails :split
  expect audit.check_promise(
    3,
    [old_set],
    (node, held) => held.position != 2 or node.number == 1,
  ) fails :too_few_copies
  expect audit.check_promise(
    3,
    [old_set, new_set],
    (node, _) => [a1, a2, b1, c2].has(node),
  ) fails :too_few_copies
  expect audit.check_promise(3, [old_set, new_set], (node, _) => node.site != :c) succeeds
}

test "a recovery keeps what's acknowledged, and may keep a further whole group" {
  expect watching().check_recovery([]) fails :lost
  expect watching().check_recovery(written[..1]) succeeds
  expect watching().check_recovery(written[..2]) fails :split
  expect watching().check_recovery(written) succeeds
  expect watching().check_recovery([record(2, 1)]) fails :unexpected
}

test "what was cut off can't be found again, and its groups are forgotten" {
  var audit = watching()
  audit.note_cut()
  expect audit.check_recovery(written) fails :unexpected
  audit.note_group([record(2, 2, false), record(2, 3, false), record(2, 4)])
  expect audit.check_promise(3, [old_set], (_, _) => true) fails :split
}
