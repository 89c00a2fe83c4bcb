// How the writer gives members up for good, and puts newcomers in their places.
part of writer

// An order to rebuild that has yet to go ahead. Nothing on any disk shows it.
pub data PendingRebuild { leaving: List<NodeId> }

pub spec fn Writer.has_rebuild(self) -> Bool { @pending is not none }

// The order is only pending, and takes the place of any other that is.
pub fn Writer.order_rebuild(edit self, named: [NodeId]) {
  spec members = old @manifest.membership.old_set

  require not named.is_empty()

  // Up to three members can be named at any time, unless a finish is pending.
  claim succeeds
    == (old @stage is not :finishing(_)
      and (every node in named { members.has(node) })
      and members.count(node => named.has(node)) <= 3)
  claim if fails {
    identical(self, old self)
  } else {
    identical(self, Writer { ..old self, pending: @pending })
      and @pending is some(order)
      and every node: NodeId { order.leaving.has(node) == named.has(node) }
  }

  if @stage is :finishing(_) { fail Refusal.unconfirmed }
  set = @manifest.membership.old_set
  if not named.all(node => set.has(node)) { fail Refusal.not_a_member }
  if not Quorum.recovery.is_met(set, node => not named.has(node)) { fail Refusal.too_few_stay }
  @pending = PendingRebuild { leaving: set.filter(node => named.has(node)) }
}

// Cancels a pending rebuild if there is one, and otherwise abandons the swap.
pub fn Writer.abandon(edit self) {
  claim if old @pending is not none {
    succeeds and identical(self, Writer { ..old self, pending: none })
  }

  if @pending is none { @abandon_swap() } else { @pending = none }
}

fn Writer.check_no_rebuild(self) {
  claim fails == @has_rebuild()

  if @pending is not none { fail Refusal.rebuilding }
}
