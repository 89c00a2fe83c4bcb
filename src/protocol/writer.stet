// The rules that the writer follows for one epoch. It has no disk, so a crash loses all of this.
part writer/rebuilding, writer/resending, writer/specs

import ./given_up { GivenUp }
import ./manifest { Manifest, Version }
import ./membership { Membership, NodeId, NodeSet, Quorum, Swap, SwapStep }
import ./messages { Batch, Letter, Outbox, Receipt, RollCall }
import ./receipts { Receipts, stays_recoverable }
import ./records { Holdings, Reading, Record }
import ./recovery { Finding }
import ./writer/backlogs { Backlogs }

pub type Group = List<Reading> where not it.is_empty()

pub table Refusal  | reason: Str {
  recovering       | "the writer is still recovering"
  unconfirmed      | "the last step of a replacement has no write quorum yet"
  already_swapping | "another replacement is under way"
  not_swapping     | "no replacement is under way"
  ineligible       | "only a member can be replaced, by a new node at its site"
  not_caught_up    | "the new set hasn't caught up"
  rebuilding       | "a rebuild is under way"
  not_a_member     | "only a member can be rebuilt"
  too_few_stay     | "at least three members must stay"
}

// Two sets of three nodes needn't overlap, so the next recovery could reach another verdict. While
// `finalizing_cut`, the writer rules that out by getting its cut and the records it kept onto four
// nodes.
//
// While `finishing`, it has been told to finish the swap, and is waiting to hear from the new set.
//
// While `rebuilding`, it's waiting for four of the resulting six to have every acknowledged record.
// Then it drops the former set from the manifest, and is `ending_rebuild` until four have that.
pub type Stage =
  | finalizing_cut
  | finishing(Swap)
  | confirming(SwapStep, Swap)
  | rebuilding
  | ending_rebuild(former_set: NodeSet)
  | settled

pub type Writer {
  pub readonly stage: Stage,
  pub readonly manifest: Manifest,
  pub readonly log: List<Record>,
  pub readonly covered: Size = 0,  // Each record up to here has a write quorum.
  pub readonly durable: Size = 0,  // Each group up to here is acknowledged.
  pub readonly receipts: Receipts,
  pub readonly pending: PendingRebuild? = none,
  pub readonly roll_calls: Size = 0,  // How many orders to rebuild it has taken.
  pub readonly start: ProofOnly<Finding?> = proof_only(none),  // The first writer has none.
  stall: Stall? = none,
  answering: List<NodeId> = [],  // The nodes that have sent a receipt since the last `resend`.
  backlogs: Backlogs = Backlogs.new(),
}
  claim @covered <= @log.size and @durable <= @log.size
  claim every position in 1..=@covered { @receipts.has_quorum(@manifest.membership, position) }
  claim every at, record in @log { record.position == at + 1 }
  claim @log.is_empty() or @log[@log.size - 1].ends_group
  // The durable point is never partway through a group.
  claim @durable == 0 or @log[@durable - 1].ends_group
  // What's acknowledged is on four nodes of the set in use, also when a swap is finished or
  // abandoned. During a rebuild, it's on one of any three that are left of the former set.
  claim if @manifest.former_set() is none {
    is_on_four(@receipts, @manifest.membership.old_set, @durable)
  }
  claim @receipts.is_log_recoverable(@manifest.keepers(), @manifest.given_up, @durable)
  claim has_three_left(@manifest)
  claim @backlogs.agree_with(@receipts, @durable)
  claim if @is_final() {
    (@stage is :rebuilding) == (@manifest.former_set() is not none)
  }
  // The durable point never moves back, and only moves on if four nodes of each set have every
  // record up to it.
  claim every method {
    @durable == old @durable
      or (@durable > old @durable
        and is_on_four(@receipts, @manifest.membership.old_set, @durable)
        and is_on_four(@receipts, @manifest.membership.new_set, @durable))
  }
  // A cut is only final, or a step of a swap confirmed, once four nodes of each set have its
  // manifest.
  claim if @stage is :settled { @receipts.has_manifest_quorum(@manifest) }
  claim match @start {
    some(found) => @grew_from(found)
    none => @manifest.epoch() == 1 and @is_final() and every record in @log { record.epoch == 1 }
  }
  claim if @stage is :finalizing_cut { @durable == 0 }
  claim if @is_final() {
    every at in @durable..@covered { not @log[at].ends_group }
  }
  claim if @stage is :confirming(:finished | :abandoned, _) | :ending_rebuild(_) {
    not @is_swapping()
  }
  claim if @stage is :finishing(swap) {
    @manifest.membership.swap() == swap and @manifest.finish_was_taken and @covered >= @durable
  }
  claim every pub method { @continues(old self) }
  claim every pub method except [give_up] { @manifest.given_up == old @manifest.given_up }
  // Except in a rebuild, no node joins the set in use until it has every acknowledged record. It
  // must also have reported the writer's latest manifest, as must four nodes of its set in all.
  claim every pub method except [give_up] {
    every node in @manifest.membership.old_set {
      (old @manifest.membership.old_set).has(node)
        or (@receipts.has_reached(node, old @manifest.version)
          and @receipts.four_have_reached(@manifest.membership.old_set, old @manifest.version)
          and every position in 1..=@durable { @receipts.holds(node, position) })
    }
  }

// The first writer has nothing to recover, and knows what the nodes were set up with.
pub fn Writer.founding() -> Writer {
  claim every node: NodeId {
    every position: Int { not result.receipts.holds(node, position) }
  }

  claim every node: NodeId {
    every version: Version {
      if result.receipts.has_reached(node, version) { version <= result.manifest.version }
    }
  }

  manifest = Manifest.founding()
  var receipts = Receipts.new()
  for node in manifest.membership.nodes() {
    receipts.add(node, Receipt { version: manifest.version, holdings: Holdings {} })
  }

  Writer { stage: :settled, manifest, log: [], receipts }
}

pub fn Writer.after_recovery(found: Finding) -> Writer {
  Writer {
    stage: :finalizing_cut,
    manifest: found.manifest,
    log: found.log,
    receipts: Receipts.new(),
    start: proof_only(found),
  }
}

// Each record goes in a letter of its own, so a node may get any part of a group.
pub fn Writer.write(edit self, group: Group, edit out: Outbox) {
  claim fails == (old @stage is :finalizing_cut)
  claim if fails { identical(self, old self) and identical(out, old out) }

  // It adds the readings after the earlier log, in order, and only the last one ends the group.
  claim identical(self, Writer { ..old self, log: @log })
  claim if succeeds {
    @log.size == old @log.size + group.size
      and (old @log).is_prefix_of(@log)
      and every at, reading in group {
        added = @log[old @log.size + at]
        added.reading == reading
          and added.epoch == @manifest.epoch()
          and added.ends_group == (at == group.size - 1)
      }
  }

  claim every at in old out.letters.size..out.letters.size { @stands_by(out.letters[at]) }

  if @stage is :finalizing_cut { fail Refusal.recovering }
  added = List.filled_by(group.size, at => Record {
    epoch: @manifest.epoch(),
    position: @log.size + at + 1,
    reading: group[at],
    ends_group: at == group.size - 1,
  })

  @log.extend(added)
  nodes = @manifest.membership.nodes()
  for record in added {
    for node in nodes { @send(node, [record], edit out) }
  }
}

pub fn Writer.hear(edit self, node: NodeId, receipt: Receipt, edit out: Outbox) {
  // Nothing beyond the durable point is announced as acknowledged.
  claim every at in old out.events.size..out.events.size {
    if out.events[at] is :acknowledged(_, last) { last <= @durable }
  }

  // A cut or a step of a swap is only announced as it's settled.
  claim every at in old out.events.size..out.events.size {
    match out.events[at] {
      :cut_is_final(point) => old @stage is :finalizing_cut
        and @is_final()
        and @receipts.has_manifest_quorum(old @manifest)
        and point == @durable
        and point == @log.size
      :swapped(step, swap) => old @stage == :confirming(step, swap) and @stage is :settled
      :acknowledged(_, _) => true
      else => false
    }
  }

  // Once four nodes of each set have the manifest, nothing waits that has its quorums.
  claim if receipt.version.epoch == @manifest.epoch()
      and @manifest == old @manifest
      and @is_followed() {
    @stage is not (:confirming(_, _) | :ending_rebuild(_))
      and (@is_final() or not @has_quorums_to(@log.size))
      and every point in 1..=@log.size {
        if @is_final() and @log[point - 1].ends_group and @has_quorums_to(point) {
          point <= @durable
        }
      }
  }

  // No receipt stands in for an answer to a roll call.
  claim identical(@pending, old @pending)

  // No answer takes the place of the order to finish, or cancels it.
  claim (@stage is :finishing(_)) == (old @stage is :finishing(_) and @manifest == old @manifest)

  // Only a pending finish or the end of a rebuild changes the manifest. A finish waits for no more
  // than the new set, and a rebuild for just four of the resulting six.
  claim @manifest == old @manifest
    or (old @stage is :finishing(swap)
      and @stage == :confirming(:finished, swap)
      and @uses_only(old @manifest.membership.new_set))
    or (@stage is :ending_rebuild(former)
      and old @manifest.former_set() == former
      and @manifest.membership == old @manifest.membership
      and @manifest.membership.old_set.count(id => @receipts.is_complete_to(id, @durable)) >= 4)
  claim if receipt.version.epoch == @manifest.epoch() and @stage is :rebuilding {
    @manifest.membership.old_set.count(id => @is_caught_up(id, @durable)) < 4
  }

  claim if receipt.version.epoch == @manifest.epoch() and @stage is :finishing(swap) {
    @manifest.membership.new_set.count(id => @receipts.follows(id, @manifest.version)) < 4
      or not @receipts.follows(swap.newcomer, @manifest.version)
      or not @receipts.is_complete_to(swap.newcomer, @durable)
  }

  claim identical(out.letters, old out.letters)
  claim if receipt.version.epoch == @manifest.epoch() {
    @receipts.are_sum_of(old @receipts, node, receipt)
  } else {
    identical(self, old self)
  }

  // In another epoch, the same positions may have held other records.
  if receipt.version.epoch != @manifest.epoch() { return }
  @receipts.add(node, receipt)
  @answering.push_unique(node)

  // The sets were confirmed before the order to finish, so groups needn't wait for its manifest.
  if @stage is :finishing(swap) {
    @cover_records(edit out)
    proof quorums_end_at_covered(self)
    if @is_new_set_ready(swap) { @propose(@manifest.with_swap_finished(), :finished, swap) }
    return
  }

  prove @manifest.membership.old_set.count(id => @is_caught_up(id, @durable))
    <= @manifest.membership.old_set.count(id => @receipts.follows(id, @manifest.version))

  // Nothing is promised under a manifest that a recovery could miss.
  if not @is_manifest_stored() { return }
  if @stage is :confirming(step, swap) {
    out.events.push(:swapped(step, swap))
    @stage = :settled
  }

  if @stage is :ending_rebuild(_) { @stage = :settled }
  @cover_records(edit out)
  proof quorums_end_at_covered(self)
  if @stage is :finalizing_cut and @covered == @log.size {
    proof four_copies_are_recoverable(@receipts, @manifest, @covered)
    proof confirming_stores_the_cut(self)
    @durable = @covered
    @stage = if @manifest.former_set() is none { :settled } else { :rebuilding }
    out.events.push(:cut_is_final(@durable))
  }

  if @stage is :rebuilding { @end_rebuild_if_caught_up() }
  prove @manifest.given_up == old @manifest.given_up
  prove @is_recoverable(old @manifest.membership.old_set, old @manifest.version)
  prove @manifest.revises(old @manifest)
  prove @steps_on_from(old self)
}

fn Writer.is_manifest_stored(self) -> Bool {
  claim if result { @receipts.has_manifest_quorum(@manifest) }

  @manifest.membership.has_quorum(:write, node => @receipts.follows(node, @manifest.version))
}

fn Writer.is_new_set_ready(self, swap: Swap) -> Bool {
  claim if result {
    @receipts.four_have_reached(@manifest.membership.new_set, @manifest.version)
  }

  new_set = @manifest.membership.new_set
  @is_caught_up(swap.newcomer, @durable)
    and Quorum.write.is_met(new_set, node => @receipts.follows(node, @manifest.version))
}

// Moves the covered point on, and acknowledges each new group that it passes.
fn Writer.cover_records(edit self, edit out: Outbox) {
  claim @covered == @log.size or not @receipts.has_quorum(@manifest.membership, @covered + 1)
  claim out.events.size >= old out.events.size
  claim every at in 0..out.events.size {
    if at < old out.events.size {
      out.events[at] == (old out.events)[at]
    } else {
      out.events[at] is :acknowledged(_, last) and last <= @durable
    }
  }

  while @covered < @log.size and @receipts.has_quorum(@manifest.membership, @covered + 1) {
    @covered += 1
    if @stage is not :finalizing_cut and @covered > @durable and @log[@covered - 1].ends_group {
      out.events.push(:acknowledged(@durable + 1, @covered))
      @durable = @covered
    }
  }

  prove @receipts.is_log_recoverable(@manifest.keepers(), @manifest.given_up, @durable) by {
    if @durable > old @durable { four_copies_are_recoverable(@receipts, @manifest, @durable) }
  }
}

pub fn Writer.begin_swap(edit self, swap: Swap) {
  // Any member can be replaced by an outsider at its site, but only one at a time.
  claim succeeds
    == (old @stage is :settled
      and not (old self).has_rebuild()
      and not (old self).is_swapping()
      and (old @manifest.membership.old_set).has(swap.leaving)
      and not (old @manifest.membership.old_set).has(swap.newcomer)
      and not (old @manifest.given_up).has(swap.newcomer)
      and swap.newcomer.site == swap.leaving.site)

  claim if fails {
    identical(self, old self)
  } else {
    old @stage is :settled
      and (old @manifest.membership).begun(swap) == @manifest.membership
      and @stage == :confirming(:begun, swap)
      and not @manifest.finish_was_taken
  }

  @check_no_rebuild()
  @check_settled()
  if @manifest.membership.swap() is not none { fail Refusal.already_swapping }
  next = @manifest.with_swap_begun(swap) else fail Refusal.ineligible
  @covered = 0  // Each record now needs a quorum in the new set too.
  @propose(next, :begun, swap)
}

// The finish is only pending. It goes ahead in `hear`, once the new set has answered.
pub fn Writer.finish_swap(edit self) {
  // The order itself gives up no node, and no answer from before it names the latest manifest.
  claim @manifest.membership == old @manifest.membership
  claim if fails {
    identical(self, old self)
  } else {
    @manifest.version > old @manifest.version and @stage is :finishing(_)
  }

  @check_no_rebuild()
  @check_settled()
  swap = @manifest.membership.swap() else fail Refusal.not_swapping

  // Safety only needs the quorums, but a copy shouldn't be given up for one that has holes.
  if @covered < @durable or not @is_caught_up(swap.newcomer, @durable) {
    fail Refusal.not_caught_up
  }

  @manifest = @manifest.with_finish_taken()
  @stage = :finishing(swap)
}

// This needs only the old set, so it also frees a writer whose new set never reached a quorum.
pub fn Writer.abandon_swap(edit self) {
  // Whatever the nodes have reported, a writer can turn back, unless a rebuild is under way, or
  // it's still recovering and has found that a finish was taken.
  claim succeeds
    == ((old self).is_swapping()
      and not (old self).has_rebuild()
      and ((old self).is_final() or not old @manifest.finish_was_taken))
  claim if fails {
    identical(self, old self)
  } else {
    @uses_only(old @manifest.membership.old_set)
      and if (old self).is_final() {
        @stage is :confirming(:abandoned, _)
      } else {
        @stage is :finalizing_cut
      }
  }

  @check_no_rebuild()

  // A finish only goes ahead once four nodes of the new set know that it was taken, and the
  // recovery heard from three. So if it found no such order, no writer has left the old set, or
  // ever will.
  if @stage is :finalizing_cut
      and @manifest.membership.swap() is some(found)
      and not @manifest.finish_was_taken {
    @manifest = @manifest.with_swap_abandoned(found)
    return
  }

  if @stage is not (:confirming(:begun, _) | :finishing(_)) { @check_settled() }
  swap = @manifest.membership.swap() else fail Refusal.not_swapping
  @propose(@manifest.with_swap_abandoned(swap), :abandoned, swap)
}

// A recovery may miss a manifest that has no write quorum. If the writer took another step from
// there, the sets that it then used could miss the ones that such a recovery asks.
fn Writer.check_settled(self) {
  match @stage {
    :finalizing_cut => fail Refusal.recovering
    :finishing(_) | :confirming(_, _) => fail Refusal.unconfirmed
    :rebuilding | :ending_rebuild(_) => fail Refusal.rebuilding
    :settled => {}
  }
}

// The nodes hear of it at the next `resend` or `write`.
fn Writer.propose(edit self, take next: Manifest, step: SwapStep, swap: Swap) {
  proved require @is_final() and next.revises(@manifest)
  proved require next.given_up == @manifest.given_up and next.former_set() is none
  proved require step is :begun or next.membership.old_set == next.membership.new_set
  proved require is_on_four(@receipts, next.membership.old_set, @durable)
  proved require every position in 1..=@covered { @receipts.has_quorum(next.membership, position) }

  @manifest = next
  @stage = :confirming(step, swap)
  proof four_copies_are_recoverable(@receipts, @manifest, @durable)
}

fn Writer.is_caught_up(self, node: NodeId, point: Size) -> Bool {
  @receipts.follows(node, @manifest.version) and @receipts.is_complete_to(node, point)
}

fn Writer.send(self, node: NodeId, take records: List<Record>, edit out: Outbox) {
  out.letters.push(:request(node, :store(Batch { manifest: @manifest, records })))
}
