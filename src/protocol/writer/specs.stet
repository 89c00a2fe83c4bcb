// The terms that the writer's claims use, and lemmas about them. None of this runs.
part of writer

// Its recovery's cut is final, or it had nothing to recover.
pub spec fn Writer.is_final(self) -> Bool { @stage is not :finalizing_cut }

pub spec fn Writer.is_swapping(self) -> Bool {
  @manifest.membership.old_set != @manifest.membership.new_set
}

spec fn Writer.uses_only(self, set: NodeSet) -> Bool {
  @manifest.membership.old_set == set and @manifest.membership.new_set == set
}

pub spec fn Writer.holds(self, record: Record) -> Bool { @log.get(record.position - 1) == record }

pub spec fn Writer.is_recoverable(self, set: NodeSet, version: Version) -> Bool {
  @receipts.is_recoverable(set, @manifest.given_up, version)
}

// It has only added records of its own to what it found. Until its cut was final it added none,
// and took no step but to rebuild, or to abandon a swap that nobody had been told to finish.
pub spec fn Writer.grew_from(self, found: Finding) -> Bool {
  cut = found.manifest
  @manifest.revises(cut)
    and found.log.is_prefix_of(@log)
    and (every at in found.log.size..@log.size { @log[at].epoch == @manifest.epoch() })
    and (if @is_final() {
      @durable >= found.log.size
    } else {
      @log.size == found.log.size and @manifest.keepers() == cut.keepers()
    })
    and if @is_final() or @manifest.given_up != cut.given_up {
      @has_stored_cut(cut)
    } else {
      @manifest == cut
        or (not cut.finish_was_taken
          and @manifest.former_set() is none
          and @uses_only(cut.membership.old_set))
    }
}

// No recovery can miss the cut, whichever set an earlier writer may have left in use. If it was the
// doubtful node that was given up, a recovery that goes by the new set sees that this doesn't fit.
pub spec fn Writer.has_stored_cut(self, cut: Manifest) -> Bool {
  @is_recoverable(cut.membership.old_set, cut.version)
    and (not cut.finish_was_taken
      or @is_recoverable(cut.membership.new_set, cut.version)
      or any node in cut.membership.old_set {
        @manifest.given_up.has(node) and not cut.membership.new_set.has(node)
      })
}

// It takes nothing back. It's only told to finish a confirmed swap. Unless it rebuilds, it only
// leaves the set in use for that swap's new set, once four nodes of it have heard of the order.
pub spec fn Writer.continues(self, before: Writer) -> Bool {
  identical(@start, before.start)
    and before.log.is_prefix_of(@log)
    and @durable >= before.durable
    and (@is_final() or not before.is_final())
    and @receipts.has_every_quorum_of(before.receipts)
    and @receipts.is_as_recoverable_as(before.receipts)
    and @manifest.revises(before.manifest)
    and (@stage is not :finishing(_)
      or (before.stage is :settled | :finishing(_)
        and @manifest.membership == before.manifest.membership))
    and if @manifest.given_up == before.manifest.given_up {
      @steps_on_from(before)
    } else {
      @manifest.rebuilds(before.manifest)
        and @is_recoverable(before.manifest.membership.old_set, before.manifest.version)
    }
}

// Outside a swap, nothing moves on until the manifest is recoverable.
pub spec fn Writer.steps_on_from(self, before: Writer) -> Bool {
  earlier = before.manifest
  set = earlier.membership.old_set
  (@manifest == earlier or @manifest.former_set() is none)
    and (before.is_swapping()
      or @is_recoverable(set, earlier.version)
      or (@manifest == earlier and @stage == before.stage and @durable == before.durable))
    and (@manifest.membership.old_set == set
      or (before.stage is :finishing(swap)
        and @stage == :confirming(:finished, swap)
        and @manifest.membership.old_set == earlier.membership.new_set
        and @receipts.four_have_reached(@manifest.membership.old_set, earlier.version)
        and @receipts.is_log_recoverable(set, earlier.given_up, @durable)))
}

// It only sends its own manifest, with records from its log, and its latest roll call.
pub spec fn Writer.stands_by(self, letter: Letter) -> Bool {
  match letter {
    :request(_, :store(batch)) => batch.manifest == @manifest
      and every record in batch.records { @holds(record) }
    :request(_, :call(call)) => call == @roll_call()
    else => false
  }
}

spec fn adds_event(after: [Event], before: [Event], event: Event) -> Bool {
  after.size == before.size + 1
    and after[before.size] == event
    and every at in 0..before.size { after[at] == before[at] }
}

pub spec fn is_on_four(receipts: Receipts, set: NodeSet, point: Int) -> Bool {
  every position in 1..=point { set.count(node => receipts.holds(node, position)) >= 4 }
}

pub spec fn has_three_left(manifest: Manifest) -> Bool {
  manifest.former_set() is none
    or manifest.keepers().count(node => not manifest.given_up.has(node)) >= 3
}

spec fn Writer.has_quorums_to(self, point: Int) -> Bool {
  is_on_four(@receipts, @manifest.membership.old_set, point)
    and is_on_four(@receipts, @manifest.membership.new_set, point)
}

spec fn Writer.is_followed(self) -> Bool {
  @manifest.membership.old_set.count(node => @receipts.follows(node, @manifest.version)) >= 4
    and @manifest.membership.new_set.count(node => @receipts.follows(node, @manifest.version)) >= 4
}

pub proof fn four_copies_are_recoverable(receipts: Receipts, manifest: Manifest, point: Int) {
  require is_on_four(receipts, manifest.membership.old_set, point)
  claim receipts.is_log_recoverable(manifest.keepers(), manifest.given_up, point)

  set = manifest.membership.old_set
  prove receipts.is_log_recoverable(set, manifest.given_up, point)
  stays_recoverable(receipts, set, manifest.given_up, manifest.keepers(), manifest.given_up)
}

proof fn quorums_end_at_covered(writer: Writer) {
  require writer.covered == writer.log.size
    or not writer.receipts.has_quorum(writer.manifest.membership, writer.covered + 1)
  claim writer.has_quorums_to(writer.covered)
  claim every point in writer.covered + 1..=writer.log.size { not writer.has_quorums_to(point) }
}

proof fn confirming_stores_the_cut(writer: Writer) {
  require writer.receipts.has_manifest_quorum(writer.manifest)
  claim if writer.start is some(found) { writer.has_stored_cut(found.manifest) }

  some(found) = writer.start else return
  prove if writer.manifest.version >= found.manifest.version {
    writer.receipts.four_have_reached(writer.manifest.membership.old_set, found.manifest.version)
  }
}
