import ./samples { record }

fn gaps(take holes: List<Int>, highest: Size, edition: Size = 0) -> Gaps {
  Gaps { holes: Frozen.of(holes), highest, edition }
}

test "the complete point waits at a hole, and jumps when it's filled" {
  var log = SparseLog.new()
  for position in [1, 3, 4, 6] { log.put(record(1, position)) }
  expect log.complete == 1 and log.gaps() == gaps([2, 5], highest: 6, edition: 4)
  log.put(record(1, 2))
  expect log.complete == 4 and log.gaps() == gaps([5], highest: 6, edition: 5)
}

test "a peer is offered just the records that it lacks" {
  var log = SparseLog.new()
  for position in [1, 2, 3, 5] { log.put(record(1, position)) }
  expect log.missing_from(gaps([2], highest: 3)) == [record(1, 2), record(1, 5)]
  expect log.missing_from(gaps([3, 4, 1], highest: 5)) == [record(1, 1), record(1, 3)]
  expect log.missing_from(gaps([], highest: 9)) == []
}

type Small = Int where 1 <= it <= 5
type Step = put(epoch: Small, position: Small) | remove(position: Small)

test "a log agrees with a plain list" (steps: List<Step>) {
  var log = SparseLog.new(), model = List<Record>()
  for step in steps {
    match step {
      :put(epoch, position) => {
        log.put(record(epoch, position))
        if model.all(held => held.position != position) { model.push(record(epoch, position)) }
      }
      :remove(position) => {
        removed = log.remove_where(held => held.position == position)
        expect removed.size == model.count(held => held.position == position)
        model.retain(held => held.position != position)
      }
    }

    model.sort_by(held => held.position)
    expect log.records() == model
    for at, held in model { expect (held.position == at + 1) == (at < log.complete) }
  }
}
