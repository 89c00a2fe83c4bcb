import ../protocol/membership { Swap, SwapStep }
import ../protocol/samples { a1, b2, c1, c2, c3 }
import ./audit { Breach }
import ./playing { after, play }

test "a command stops the script just if it names a node that doesn't exist" (command: Command) {
  if command is :wait(_) { return }  // It names no node, and may take years.
  line = command.line()
  unknown = line.words().first_where(word => {
    is_node = word[0] is 'a'..='c' and word.get(1) is some('0'..='9')
    is_node and not "a1 a2 b1 b2 c1 c2 c3".words().has(word)
  })

  var world = after("replace c2; {each("wait", "abandon; wait", "destroy c", "crash writer")}")
  play(edit world, line) catch NoSuchNode(missing) {
    expect unknown == "{missing.node}"
    return
  }

  expect unknown is none
}

// The real rules never give the audit anything to find. So these tests announce what isn't so, or
// put another cluster in the place of the one that it has been watching.
test "an acknowledgment is checked against what was written" {
  var world = after("write P1=1")
  world.cluster = after("write P1=2").cluster
  expect play(edit world, "wait") fails Breach.too_few_copies
}

test "an acknowledgment or a final cut is caught if only three disks have a record" {
  var world = after("lose 1 a b1; write P1=1 P2=2; wait")
  expect world.check(
    each(Event.acknowledged(1, 2), Event.cut_is_final(2))
  ) fails Breach.too_few_copies
}

test "an acknowledgment during a swap is caught if either set has only three copies" {
  var world = after("replace c2; wait; lose 1 a {each("c2", "c3")}; write P1=1; wait")
  expect world.check(:acknowledged(1, 1)) fails Breach.too_few_copies
}

test "the end of a swap is caught if it leaves an acknowledged record on three disks" {
  var world = after("lose 1 a; write P1=1; wait; replace c2; lose 1 c3; wait")
  step = each(SwapStep.finished, SwapStep.abandoned)
  expect world.check(:swapped(step, Swap { leaving: c2, newcomer: c3 })) fails Breach.too_few_copies
}

test "a recovery is caught as soon as it loses or changes a group" {
  (instead, expected) = each(
    ("wait", Breach.lost),
    ("write P1=1; wait", Breach.lost),
    ("write P1=1; write P1=2; wait", Breach.unexpected),
    ("write P1=1; write P1=2 P2=4; wait", Breach.unexpected),
  )

  var world = after("write P1=1; write P1=2 P2=3; wait")
  world.cluster = after(instead).cluster

  // With three nodes the cut is never final, so only the check of the recovery can see it.
  play(edit world, "crash writer; crash a b1; start writer; wait") catch Breach(breach) {
    expect breach == expected
    return
  }

  panic("the audit saw nothing wrong")
}

test "a recovery is caught if it brings back a group that was cut off" {
  written = "lose 1 a b; write P1=1; wait; crash writer"
  var world = after("{written}; crash c; start writer; wait")
  world.cluster = after(written).cluster
  expect play(edit world, "crash a b1; start writer; wait") fails Breach.unexpected
}

test "a destroyed node's copy counts if its receipt arrived, even afterward" {
  // The record comes after a hole, so the receipt names it by itself.
  var world = after("lose 1 a1; lose 2 a2 b; write P1=1; write P1=2")
  while not world.cluster.machines[a1].node.log.has(2) { play(edit world, "wait 1") }
  play(edit world, "{each("wait", "isolate a1")}; destroy a1; crash b; wait; heal; wait")
  expect world.audit.promised == 2
}

test "a destroyed node's copy doesn't count if its receipt never arrived" {
  var world = after("lose 1 c; write P1=1; loss 100; wait")
  var intact = copy world
  expect intact.check(:acknowledged(1, 1)) succeeds
  play(edit world, "destroy a1")
  expect world.check(:acknowledged(1, 1)) fails Breach.too_few_copies
}

test "a destroyed node's copy doesn't count for a later writer, which has to make another" {
  var world = after("lose 1 c; write P1=1; wait; destroy a1; crash writer; start writer; wait")
  expect world.audit.promised == 1
  expect world.check(:cut_is_final(1)) fails Breach.too_few_copies
  play(edit world, "heal; wait")
  expect world.cluster.writer()?.durable == 1
}

test "a destroyed node's copy doesn't count if its receipt was meant for an earlier writer" {
  var world = after("lose 1 c; write P1=1")
  while not world.cluster.machines[a1].node.log.has(1) { play(edit world, "wait 1") }
  play(edit world, "destroy a1; crash writer; start writer; wait")
  expect world.check(:cut_is_final(1)) fails Breach.too_few_copies
}

test "the end of a swap counts again the copies that were counted before" {
  var world = after("write P1=1; wait")
  world.cluster = after("lose 1 a b1; write P1=1; wait").cluster
  expect play(edit world, "replace c2; abandon; wait") fails Breach.too_few_copies
}

test "a recovery is caught if it reads a node that was given up" {
  var world = after("write P1=1; wait; rebuild a1; wait")
  expect world.check(:found(1, [b2, c1, c2])) succeeds
  expect world.check(:found(1, [a1, b2, c1, c2])) fails Breach.given_up
}

test "a given-up node's copy doesn't count, even for a writer that has it as a member" {
  var world = after("rebuild a1; wait; write P1=1")
  world.cluster = after("lose 1 c; write P1=1").cluster
  expect play(edit world, "wait") fails Breach.too_few_copies
}

test "the end of a rebuild is caught if it leaves an acknowledged record on three disks" {
  var world = after("write P1=1; wait; rebuild a b1")
  while not world.cluster.narrator.is_rebuilding { play(edit world, "wait 1") }
  play(edit world, "lose 1 a b; wait")
  expect world.cluster.narrator.is_rebuilding
  expect world.check(:rebuilt(world.members().old_set)) fails Breach.too_few_copies
}
