// How the writer gives members up for good, and puts newcomers in their places.
part of writer

// An order to rebuild that has yet to go ahead. Nothing on any disk shows it.
pub data PendingRebuild { leaving: List<NodeId>, present: List<NodeId> = [] }

fn PendingRebuild.awaits(self, node: NodeId) -> Bool {
  not @leaving.has(node) and not @present.has(node)
}

// The call is apart from the manifest, so that a pending rebuild holds up no group and no swap.
pub fn Writer.roll_call(self) -> RollCall {
  RollCall { epoch: @manifest.epoch(), number: @roll_calls }
}

// The members from before a rebuild that has gone ahead, until it's finished.
pub fn Writer.former_set(self) -> NodeSet? {
  if @stage is :ending_rebuild(former) { former } else { @manifest.former_set() }
}

pub fn Writer.has_rebuild(self) -> Bool { @pending is not none or @former_set() is not none }

// The order is only pending, and takes the place of any other that is.
pub fn Writer.order_rebuild(edit self, named: [NodeId]) {
  spec members = old @manifest.membership.old_set

  require not named.is_empty()

  // Up to three members can be named at any time, unless a finish is pending.
  claim succeeds
    == (old @stage is not :finishing(_)
      and (every node in named { members.has(node) })
      and members.count(node => named.has(node)) <= 3)
  claim if fails {
    identical(self, old self)
  } else {
    identical(self, Writer { ..old self, pending: @pending, roll_calls: @roll_calls })
      and @roll_calls > old @roll_calls
      and @pending is some(order)
      and order.present.is_empty()
      and every node: NodeId { order.leaving.has(node) == named.has(node) }
  }

  if @stage is :finishing(_) { fail Refusal.unconfirmed }
  set = @manifest.membership.old_set
  if not named.all(node => set.has(node)) { fail Refusal.not_a_member }
  if not Quorum.recovery.is_met(set, node => not named.has(node)) { fail Refusal.too_few_stay }
  @pending = PendingRebuild { leaving: set.filter(node => named.has(node)) }
  @roll_calls += 1
}

pub fn Writer.hear_present(edit self, node: NodeId, call: RollCall) {
  claim identical(self, Writer { ..old self, pending: @pending })

  // An answer to an earlier order, or to another writer, counts for nothing.
  claim match old @pending {
    some(before) => @pending is some(order)
      and order.leaving == before.leaving
      and every other: NodeId {
        order.present.has(other)
          == (before.present.has(other) or (other == node and call == @roll_call()))
      }
    none => @pending is none
  }

  if call == @roll_call() and edit @pending is some(order) { order.present.push_unique(node) }
}

// Three nodes of each set stay, and have answered. They must also have the writer's manifest, so
// that every later recovery hears of it.
pub fn Writer.is_ready_to_rebuild(self) -> Bool {
  spec members = @manifest.membership

  claim result
    == (@pending is some(order)
      and @three_stay(order, members.old_set)
      and @three_stay(order, members.new_set)
      and @three_stay(order, @former_set() else members.old_set))

  order = @pending else return false
  @manifest.membership.has_quorum(:recovery, node => @stays(order, node))
    and Quorum.recovery.is_met(@former_set() else @manifest.keepers(), node => @stays(order, node))
}

spec fn Writer.three_stay(self, order: PendingRebuild, set: NodeSet) -> Bool {
  set.count(
    node => order.present.has(node)
      and not order.leaving.has(node)
      and not @manifest.given_up.has(node)
      and @receipts.follows(node, @manifest.version)
  ) >= 3
}

fn Writer.stays(self, order: PendingRebuild, node: NodeId) -> Bool {
  order.present.has(node)
    and not order.leaving.has(node)
    and not @manifest.given_up.has(node)
    and @receipts.follows(node, @manifest.version)
}

// Goes ahead with the pending rebuild. Before its letters are sent, the swaps have to be noted
// where every later start will be told of them, and there mustn't have been a later start yet.
pub fn Writer.give_up(edit self, swaps: [Swap], edit out: Outbox) {
  require @is_ready_to_rebuild()
    and @pending is some(order)
    and order.leaving.all(node => swaps.any(swap => swap.leaving == node))
    and swaps.all(swap => order.leaving.has(swap.leaving))

  // The newcomers take those seats in the old set, and no waiting group is dropped.
  claim @manifest.rebuilds(old @manifest)
  claim @manifest.given_up.swaps.value == old @manifest.given_up.swaps.value + swaps
  claim @log == old @log and @durable == old @durable and @is_final() == (old self).is_final()
  claim identical(@receipts, old @receipts) and @pending is none
  claim every at in old out.letters.size..out.letters.size { @stands_by(out.letters[at]) }

  spec before = self
  @manifest = @manifest.giving_up(@manifest.given_up.followed_by(swaps))
    else panic("each newcomer is a new node at the same site")
  proof three_keep_it_recoverable(before, @manifest)
  @pending = none
  @covered = 0  // Each record now needs a quorum among the resulting six.
  if @stage is not :finalizing_cut { @stage = :rebuilding }

  // The sooner the members know, the sooner they stop listening to those that were given up.
  @resend(edit out)
}

// One node given up and three that stay do the work of four receipts.
proof fn three_keep_it_recoverable(before: Writer, next: Manifest) {
  spec last = before.manifest
  spec receipts = before.receipts
  spec members = last.membership

  require next.rebuilds(last),
    before.pending is some(order)
      and before.three_stay(order, members.old_set)
      and before.three_stay(order, members.new_set)
      and before.three_stay(order, last.keepers())
      and every node: NodeId {
        next.given_up.has(node) == (last.given_up.has(node) or order.leaving.has(node))
      }

  claim every version: Version {
    if version <= last.version {
      receipts.is_recoverable(members.old_set, next.given_up, version)
        and (receipts.is_recoverable(members.new_set, next.given_up, version)
          or any node in members.old_set {
            next.given_up.has(node) and not members.new_set.has(node)
          })
    }
  }

  claim has_three_left(next)
  claim receipts.is_log_recoverable(last.keepers(), next.given_up, before.durable)
  claim every set: NodeSet {
    every version: Version {
      if receipts.is_recoverable(set, last.given_up, version) {
        receipts.is_recoverable(set, next.given_up, version)
      }
    }
  } by {
    stays_recoverable(receipts, set, last.given_up, set, next.given_up)
  }

  stays_recoverable(receipts, last.keepers(), last.given_up, last.keepers(), next.given_up)
  gone = members.old_set.first_where(node => next.given_up.has(node)) else never
  pending = before.pending else never
  prove last.keepers().count(node => not next.given_up.has(node)) >= 3
  three_and_one(before, pending, members.old_set, next.given_up, gone)
  if members.new_set.has(gone) {
    three_and_one(before, pending, members.new_set, next.given_up, gone)
  }
}

proof fn three_and_one(
  writer: Writer,
  order: PendingRebuild,
  set: NodeSet,
  given_up: GivenUp,
  gone: NodeId,
) {
  require writer.three_stay(order, set), set.has(gone), given_up.has(gone)
  require order.leaving.has(gone) or writer.manifest.given_up.has(gone)
  claim every version: Version {
    if version <= writer.manifest.version { writer.receipts.is_recoverable(set, given_up, version) }
  } by {
    prove every seat in 0..6 {
      if writer.receipts.follows(set[seat], writer.manifest.version) {
        writer.receipts.has_reached(set[seat], version)
      }
    }
  }
}

// From the next manifest on, any three of the resulting six are enough for a recovery.
fn Writer.end_rebuild_if_caught_up(edit self) {
  proved require @stage is :rebuilding and @receipts.has_manifest_quorum(@manifest)

  spec set = old @manifest.membership.old_set

  claim identical(self, Writer { ..old self, stage: @stage, manifest: @manifest })
  claim if set.count(id => (old self).is_caught_up(id, @durable)) < 4 {
    identical(self, old self)
  } else {
    @stage is :ending_rebuild(former)
      and old @manifest.former_set() == former
      and @manifest.revises(old @manifest)
      and @manifest.former_set() is none
      and @manifest.given_up == old @manifest.given_up
      and @manifest.membership == old @manifest.membership
      and set.count(id => @receipts.is_complete_to(id, @durable)) >= 4
  }

  members = @manifest.membership
  if not Quorum.write.is_met(members.old_set, node => @is_caught_up(node, @durable)) { return }
  @stage = :ending_rebuild(@manifest.keepers())
  @manifest = @manifest.with_rebuild_ended()
  proof four_copies_are_recoverable(@receipts, @manifest, @durable)
}
