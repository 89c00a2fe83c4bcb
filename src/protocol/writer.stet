// The rules that the writer follows for one epoch. It has no disk, so a crash loses all of this.
part writer/writing
part writer/hearing
part writer/swapping
part writer/rebuilding
part writer/resending
part writer/specs

import ./given_up { GivenUp }
import ./manifest { Manifest, Version }
import ./membership { Membership, NodeId, NodeSet, Quorum, Swap, SwapStep }
import ./messages { Batch, Event, Letter, Outbox, Receipt, RollCall }
import ./receipts { Receipts, stays_recoverable }
import ./records { Holdings, Reading, Record }
import ./recovery { Finding }
import ./writer/backlogs { Backlogs }

pub type Group = List<Reading> where not it.is_empty()

pub table Refusal  | reason: Str {
  recovering       | "the writer is still recovering"
  unconfirmed      | "the last step of a replacement has no write quorum yet"
  already_swapping | "another replacement is under way"
  not_swapping     | "no replacement is under way"
  ineligible       | "only a member can be replaced, by a new node at its site"
  not_caught_up    | "the new set hasn't caught up"
  rebuilding       | "a rebuild is under way"
  not_a_member     | "only a member can be rebuilt"
  too_few_stay     | "at least three members must stay"
}

// Two sets of three nodes needn't overlap, so the next recovery could reach another verdict. While
// `finalizing_cut`, the writer rules that out by getting its cut and the records it kept onto four
// nodes.
//
// While `finishing`, it has been told to finish the swap, and is waiting to hear from the new set.
//
// While `rebuilding`, it's waiting for four of the resulting six to have every acknowledged record.
// Then it drops the former set from the manifest, and is `ending_rebuild` until four have that.
pub type Stage =
  | finalizing_cut
  | finishing(Swap)
  | confirming(SwapStep, Swap)
  | rebuilding
  | ending_rebuild(former_set: NodeSet)
  | settled

pub type Writer {
  pub readonly stage: Stage,
  pub readonly manifest: Manifest,
  pub readonly log: List<Record>,
  pub readonly covered: Size = 0,  // Each record up to here has a write quorum.
  pub readonly durable: Size = 0,  // Each group up to here is acknowledged.
  pub readonly receipts: Receipts,
  pub readonly pending: PendingRebuild? = none,
  pub readonly roll_calls: Size = 0,  // How many orders to rebuild it has taken.
  pub readonly start: ProofOnly<Finding?> = proof_only(none),  // The first writer has none.
  resending: Resending = Resending {},
}
  claim @covered <= @log.size and @durable <= @log.size
  claim every position in 1..=@covered { @receipts.has_quorum(@manifest.membership, position) }
  claim every at, record in @log { record.position == at + 1 }
  claim @log.is_empty() or @log[@log.size - 1].ends_group
  // The durable point is never partway through a group.
  claim @durable == 0 or @log[@durable - 1].ends_group
  // What's acknowledged is on four nodes of the set in use, also when a swap is finished or
  // abandoned. During a rebuild, it's on one of any three that are left of the former set.
  claim if @manifest.former_set() is none {
    is_on_four(@receipts, @manifest.membership.old_set, @durable)
  }
  claim @receipts.is_log_recoverable(@manifest.keepers(), @manifest.given_up, @durable)
  claim has_three_left(@manifest)
  claim @resending.backlogs.agree_with(@receipts, @durable)
  claim if @is_final() {
    (@stage is :rebuilding) == (@manifest.former_set() is not none)
  }
  // The durable point never moves back, and only moves on if four nodes of each set have every
  // record up to it.
  claim every method {
    @durable == old @durable
      or (@durable > old @durable
        and is_on_four(@receipts, @manifest.membership.old_set, @durable)
        and is_on_four(@receipts, @manifest.membership.new_set, @durable))
  }
  // A cut is only final, or a step of a swap confirmed, once four nodes of each set have its
  // manifest.
  claim if @stage is :settled { @receipts.has_manifest_quorum(@manifest) }
  claim match @start {
    some(found) => @grew_from(found)
    none => @manifest.epoch() == 1 and @is_final() and every record in @log { record.epoch == 1 }
  }
  claim if @stage is :finalizing_cut { @durable == 0 }
  claim if @is_final() {
    every at in @durable..@covered { not @log[at].ends_group }
  }
  claim if @stage is :confirming(:finished | :abandoned, _) | :ending_rebuild(_) {
    not @is_swapping()
  }
  claim if @stage is :finishing(swap) {
    @manifest.membership.swap() == swap and @manifest.finish_was_taken and @covered >= @durable
  }
  claim every pub method { @continues(old self) }
  claim every pub method except [give_up] { @manifest.given_up == old @manifest.given_up }
  // Except in a rebuild, no node joins the set in use until it has every acknowledged record. It
  // must also have reported the writer's latest manifest, as must four nodes of its set in all.
  claim every pub method except [give_up] {
    every node in @manifest.membership.old_set {
      (old @manifest.membership.old_set).has(node)
        or (@receipts.has_reached(node, old @manifest.version)
          and @receipts.four_have_reached(@manifest.membership.old_set, old @manifest.version)
          and every position in 1..=@durable { @receipts.holds(node, position) })
    }
  }

// The first writer has nothing to recover, and knows what the nodes were set up with.
pub fn Writer.founding() -> Writer {
  claim every node: NodeId {
    every position: Int { not result.receipts.holds(node, position) }
  }

  claim every node: NodeId {
    every version: Version {
      if result.receipts.has_reached(node, version) { version <= result.manifest.version }
    }
  }

  manifest = Manifest.founding()
  var receipts = Receipts.new()
  for node in manifest.membership.nodes() {
    receipts.add(node, Receipt { version: manifest.version, holdings: Holdings {} })
  }

  Writer { stage: :settled, manifest, log: [], receipts }
}

pub fn Writer.after_recovery(found: Finding) -> Writer {
  Writer {
    stage: :finalizing_cut,
    manifest: found.manifest,
    log: found.log,
    receipts: Receipts.new(),
    start: proof_only(found),
  }
}
