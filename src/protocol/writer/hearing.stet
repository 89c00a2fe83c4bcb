// What the writer does with a node's receipt.
part of writer

pub fn Writer.hear(edit self, node: NodeId, receipt: Receipt, edit out: Outbox) {
  // Nothing beyond the durable point is announced as acknowledged.
  claim every at in old out.events.size..out.events.size {
    if out.events[at] is :acknowledged(_, last) { last <= @durable }
  }

  // A cut or a step of a swap is only announced as it's settled.
  claim every at in old out.events.size..out.events.size {
    match out.events[at] {
      :cut_is_final(point) => old @stage is :finalizing_cut
        and @is_final()
        and @receipts.has_manifest_quorum(old @manifest)
        and point == @durable
        and point == @log.size
      :swapped(step, swap) => old @stage == :confirming(step, swap) and @stage is :settled
      :acknowledged(_, _) => true
      else => false
    }
  }

  // Once four nodes of each set have the manifest, nothing waits that has its quorums.
  claim if receipt.version.epoch == @manifest.epoch()
      and @manifest == old @manifest
      and @is_followed() {
    @stage is not (:confirming(_, _) | :ending_rebuild(_))
      and (@is_final() or not @has_quorums_to(@log.size))
      and every point in 1..=@log.size {
        if @is_final() and @log[point - 1].ends_group and @has_quorums_to(point) {
          point <= @durable
        }
      }
  }

  // No receipt stands in for an answer to a roll call.
  claim identical(@pending, old @pending)

  // No answer takes the place of the order to finish, or cancels it.
  claim (@stage is :finishing(_)) == (old @stage is :finishing(_) and @manifest == old @manifest)

  // Only a pending finish or the end of a rebuild changes the manifest. A finish waits for no more
  // than the new set, and a rebuild for just four of the resulting six.
  claim @manifest == old @manifest
    or (old @stage is :finishing(swap)
      and @stage == :confirming(:finished, swap)
      and @uses_only(old @manifest.membership.new_set))
    or (@stage is :ending_rebuild(former)
      and old @manifest.former_set() == former
      and @manifest.membership == old @manifest.membership
      and @manifest.membership.old_set.count(id => @receipts.is_complete_to(id, @durable)) >= 4)
  claim if receipt.version.epoch == @manifest.epoch() and @stage is :rebuilding {
    @manifest.membership.old_set.count(id => @is_caught_up(id, @durable)) < 4
  }

  claim if receipt.version.epoch == @manifest.epoch() and @stage is :finishing(swap) {
    @manifest.membership.new_set.count(id => @receipts.follows(id, @manifest.version)) < 4
      or not @receipts.follows(swap.newcomer, @manifest.version)
      or not @receipts.is_complete_to(swap.newcomer, @durable)
  }

  claim identical(out.letters, old out.letters)
  claim if receipt.version.epoch == @manifest.epoch() {
    @receipts.are_sum_of(old @receipts, node, receipt)
  } else {
    identical(self, old self)
  }

  // In another epoch, the same positions may have held other records.
  if receipt.version.epoch != @manifest.epoch() { return }
  @receipts.add(node, receipt)
  @resending.note_answer(node)

  // The sets were confirmed before the order to finish, so groups needn't wait for its manifest.
  if @stage is :finishing(swap) {
    @cover_records(edit out)
    proof quorums_end_at_covered(self)
    @finish_if_ready(swap)
    return
  }

  prove @manifest.membership.old_set.count(id => @is_caught_up(id, @durable))
    <= @manifest.membership.old_set.count(id => @receipts.follows(id, @manifest.version))

  // Nothing is promised under a manifest that a recovery could miss.
  if not @is_manifest_stored() { return }
  @confirm_step(edit out)
  @cover_records(edit out)
  proof quorums_end_at_covered(self)
  if @stage is :finalizing_cut { @finalize_cut_if_covered(edit out) }
  if @stage is :rebuilding { @end_rebuild_if_caught_up() }
  prove @manifest.given_up == old @manifest.given_up
  prove @is_recoverable(old @manifest.membership.old_set, old @manifest.version)
  prove @manifest.revises(old @manifest)
  prove @steps_on_from(old self)
}

// Ends a stage that was only waiting for its manifest to be stored.
fn Writer.confirm_step(edit self, edit out: Outbox) {
  proved require @receipts.has_manifest_quorum(@manifest)

  claim identical(self, Writer { ..old self, stage: @stage })
  claim if old @stage is :confirming(_, _) | :ending_rebuild(_) {
    @stage is :settled
  } else {
    @stage == old @stage
  }

  claim if old @stage is :confirming(step, swap) {
    adds_event(out.events, old out.events, :swapped(step, swap))
  } else {
    identical(out, old out)
  }

  if @stage is :confirming(step, swap) { out.events.push(:swapped(step, swap)) }
  if @stage is :confirming(_, _) | :ending_rebuild(_) { @stage = :settled }
}

// The cut is final once every record that the recovery kept has its quorums.
fn Writer.finalize_cut_if_covered(edit self, edit out: Outbox) {
  proved require @stage is :finalizing_cut and @receipts.has_manifest_quorum(@manifest)

  claim identical(self, Writer { ..old self, stage: @stage, durable: @durable })
  claim if @covered < @log.size {
    identical(self, old self) and identical(out, old out)
  } else {
    @stage is :settled | :rebuilding
      and @durable == @log.size
      and adds_event(out.events, old out.events, :cut_is_final(@durable))
  }

  if @covered < @log.size { return }
  proof four_copies_are_recoverable(@receipts, @manifest, @covered)
  proof confirming_stores_the_cut(self)
  @durable = @covered
  @stage = if @manifest.former_set() is none { :settled } else { :rebuilding }
  out.events.push(:cut_is_final(@durable))
}

fn Writer.is_manifest_stored(self) -> Bool {
  claim if result { @receipts.has_manifest_quorum(@manifest) }

  @manifest.membership.has_quorum(:write, node => @receipts.follows(node, @manifest.version))
}

fn Writer.is_caught_up(self, node: NodeId, point: Size) -> Bool {
  @receipts.follows(node, @manifest.version) and @receipts.is_complete_to(node, point)
}
