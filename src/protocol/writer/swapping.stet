// How the writer begins to replace a node, and then finishes or abandons that swap.
part of writer

pub fn Writer.begin_swap(edit self, swap: Swap) {
  // Any member can be replaced by an outsider at its site, but only one at a time.
  claim succeeds
    == (old @stage is :settled
      and not (old self).has_rebuild()
      and not (old self).is_swapping()
      and (old @manifest.membership.old_set).has(swap.leaving)
      and not (old @manifest.membership.old_set).has(swap.newcomer)
      and not (old @manifest.given_up).has(swap.newcomer)
      and swap.newcomer.site == swap.leaving.site)

  claim if fails {
    identical(self, old self)
  } else {
    old @stage is :settled
      and (old @manifest.membership).begun(swap) == @manifest.membership
      and @stage == :confirming(:begun, swap)
      and not @manifest.finish_was_taken
  }

  @check_no_rebuild()
  @check_settled()
  if @manifest.membership.swap() is not none { fail Refusal.already_swapping }
  next = @manifest.with_swap_begun(swap) else fail Refusal.ineligible
  @covered = 0  // Each record now needs a quorum in the new set too.
  @propose(next, :begun, swap)
}

// The finish is only pending. It goes ahead in `finish_if_ready`, once the new set has answered.
pub fn Writer.finish_swap(edit self) {
  // The order itself gives up no node, and no answer from before it names the latest manifest.
  claim @manifest.membership == old @manifest.membership
  claim if fails {
    identical(self, old self)
  } else {
    @manifest.version > old @manifest.version and @stage is :finishing(_)
  }

  @check_no_rebuild()
  @check_settled()
  swap = @manifest.membership.swap() else fail Refusal.not_swapping

  // Safety only needs the quorums, but a copy shouldn't be given up for one that has holes.
  if @covered < @durable or not @is_caught_up(swap.newcomer, @durable) {
    fail Refusal.not_caught_up
  }

  @manifest = @manifest.with_finish_taken()
  @stage = :finishing(swap)
}

// Goes ahead with the pending finish, if the newcomer has caught up and four of the new set know.
fn Writer.finish_if_ready(edit self, swap: Swap) {
  proved require @stage == :finishing(swap)

  spec taken = old @manifest
  spec set = taken.membership.new_set

  claim identical(self, Writer { ..old self, stage: @stage, manifest: @manifest })
  claim if (old self).is_caught_up(swap.newcomer, @durable)
      and set.count(id => @receipts.follows(id, taken.version)) >= 4 {
    @stage == :confirming(:finished, swap)
      and @uses_only(set)
      and @manifest.revises(taken)
      and @manifest.former_set() is none
      and @manifest.given_up == taken.given_up
      and @receipts.four_have_reached(set, taken.version)
      and every node in set { node == swap.newcomer or taken.membership.old_set.has(node) }
  } else {
    identical(self, old self)
  }

  if @is_new_set_ready(swap) { @propose(@manifest.with_swap_finished(), :finished, swap) }
}

fn Writer.is_new_set_ready(self, swap: Swap) -> Bool {
  claim if result {
    @receipts.four_have_reached(@manifest.membership.new_set, @manifest.version)
  }

  new_set = @manifest.membership.new_set
  @is_caught_up(swap.newcomer, @durable)
    and Quorum.write.is_met(new_set, node => @receipts.follows(node, @manifest.version))
}

// Cancels a pending rebuild if there is one, and otherwise abandons the swap.
pub fn Writer.abandon(edit self) {
  claim if old @pending is not none {
    succeeds and identical(self, Writer { ..old self, pending: none })
  }

  if @pending is none { @abandon_swap() } else { @pending = none }
}

// This needs only the old set, so it also frees a writer whose new set never reached a quorum.
pub fn Writer.abandon_swap(edit self) {
  // Whatever the nodes have reported, a writer can turn back, unless a rebuild is under way, or
  // it's still recovering and has found that a finish was taken.
  claim succeeds
    == ((old self).is_swapping()
      and not (old self).has_rebuild()
      and ((old self).is_final() or not old @manifest.finish_was_taken))
  claim if fails {
    identical(self, old self)
  } else {
    @uses_only(old @manifest.membership.old_set)
      and if (old self).is_final() {
        @stage is :confirming(:abandoned, _)
      } else {
        @stage is :finalizing_cut
      }
  }

  @check_no_rebuild()

  // A finish only goes ahead once four nodes of the new set know that it was taken, and the
  // recovery heard from three. So if it found no such order, no writer has left the old set, or
  // ever will.
  if @stage is :finalizing_cut
      and @manifest.membership.swap() is some(found)
      and not @manifest.finish_was_taken {
    @manifest = @manifest.with_swap_abandoned(found)
    return
  }

  if @stage is not (:confirming(:begun, _) | :finishing(_)) { @check_settled() }
  swap = @manifest.membership.swap() else fail Refusal.not_swapping
  @propose(@manifest.with_swap_abandoned(swap), :abandoned, swap)
}

fn Writer.check_no_rebuild(self) {
  if @has_rebuild() { fail Refusal.rebuilding }
}

// A recovery may miss a manifest that has no write quorum. If the writer took another step from
// there, the sets that it then used could miss the ones that such a recovery asks.
fn Writer.check_settled(self) {
  match @stage {
    :finalizing_cut => fail Refusal.recovering
    :finishing(_) | :confirming(_, _) => fail Refusal.unconfirmed
    :rebuilding | :ending_rebuild(_) => fail Refusal.rebuilding
    :settled => {}
  }
}

// The nodes hear of it at the next `resend` or `write`.
fn Writer.propose(edit self, take next: Manifest, step: SwapStep, swap: Swap) {
  proved require @is_final() and next.revises(@manifest)
  proved require next.given_up == @manifest.given_up and next.former_set() is none
  proved require step is :begun or next.membership.old_set == next.membership.new_set
  proved require is_on_four(@receipts, next.membership.old_set, @durable)
  proved require every position in 1..=@covered { @receipts.has_quorum(next.membership, position) }

  @manifest = next
  @stage = :confirming(step, swap)
  proof four_copies_are_recoverable(@receipts, @manifest, @durable)
}
