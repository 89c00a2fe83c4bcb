// The manifest says who the members are, and what recoveries have cut off. Only a writer makes one,
// and it travels with every record, so a node learns of a cut before it stores anything newer.
import ./given_up { GivenUp }
import ./membership { Membership, NodeId, NodeSet, Quorum, Swap }
import ./records { Epoch, Record }

// A recovery starts an epoch, and each step of a swap or a rebuild is a new revision within it.
pub data Version { epoch: Epoch, revision: Size }

pub Version is Ordered

// The recovery that started `epoch` cut off every older record after the point `kept`.
data Cut { epoch: Epoch, kept: Size }

// Its large parts are shared, since every letter carries one.
pub type Manifest {
  pub readonly version: Version,
  pub readonly membership: Frozen<Membership>,
  // Some writer was told to finish the swap that's under way, and may have gone ahead.
  pub readonly finish_was_taken: Bool = false,
  // The last swap that a writer was told to abandon. The members alone can't show that.
  pub readonly last_abandoned: Frozen<Swap>? = none,
  pub readonly given_up: GivenUp,
  // The members from before a rebuild, for as long as the newcomers may lack acknowledged records.
  former: Frozen<NodeSet>? = none,
  cuts: Frozen<List<Cut>>,
}
  // No node that was given up is ever a member again.
  claim has_none_of(@membership, @given_up)
  claim if @former_set() is some(former) {
    @membership.old_set == @membership.new_set
      and is_left_in(former, @membership.old_set, @given_up)
  }
  claim if @finish_was_taken { @membership.old_set != @membership.new_set }
  claim every cut in @cuts.value { cut.epoch <= @version.epoch }
  claim is_rising(@cuts.value)

spec fn has_none_of(membership: Membership, given_up: GivenUp) -> Bool {
  every seat in 0..6 {
    not given_up.has(membership.old_set[seat]) and not given_up.has(membership.new_set[seat])
  }
}

// Each node of the earlier set has been given up, or is in its seat in the later one.
pub spec fn is_left_in(earlier: NodeSet, later: NodeSet, given_up: GivenUp) -> Bool {
  every seat in 0..6 { earlier[seat] == later[seat] or given_up.has(earlier[seat]) }
}

spec fn is_rising(cuts: [Cut]) -> Bool {
  every j in 0..cuts.size {
    every i in 0..j {
      cuts[i].epoch < cuts[j].epoch and cuts[i].kept < cuts[j].kept
    }
  }
}

pub fn Manifest.founding() -> Manifest {
  Manifest {
    version: Version { epoch: 1, revision: 0 },
    membership: Frozen.of(Membership.founding()),
    given_up: GivenUp.nobody(),
    cuts: Frozen.of(List<Cut>()),
  }
}

pub fn Manifest.epoch(self) -> Epoch { @version.epoch }

pub fn Manifest.former_set(self) -> NodeSet? { (try @former).value }

// Any three of these that haven't been given up have every acknowledged record between them.
pub fn Manifest.keepers(self) -> NodeSet { @former_set() else @membership.old_set }

// Three nodes of each set agree, including the set from before a rebuild.
pub fn Manifest.has_recovery_quorum(self, agrees: fn(NodeId) -> Bool) -> Bool {
  @membership.has_quorum(:recovery, agrees) and Quorum.recovery.is_met(@keepers(), agrees)
}

pub spec fn Manifest.is_cut(self, record: Record) -> Bool {
  any cut in @cuts.value { record.epoch < cut.epoch and record.position > cut.kept }
}

pub fn Manifest.cuts_off(self, record: Record) -> Bool {
  claim result == @is_cut(record)

  // Of the cuts since the record was written, the first is the deepest.
  first = @cuts.value.partition_point(cut => cut.epoch <= record.epoch)
  @cuts.value.get(first) is some(cut) and record.position > cut.kept
}

// This is the first manifest of a later epoch, whose recovery kept the records up to `kept`.
pub spec fn Manifest.adds_cut_to(self, earlier: Manifest, kept: Int) -> Bool {
  @epoch() > earlier.epoch()
    and @version.revision == 0
    and @membership == earlier.membership
    and @finish_was_taken == earlier.finish_was_taken
    and @given_up == earlier.given_up
    and @former_set() == earlier.former_set()
    and every record: Record {
      @is_cut(record)
        == (earlier.is_cut(record) or (record.epoch < @epoch() and record.position > kept))
    }
}

// This is the earlier manifest, or what steps of swaps and rebuilds have made of it in the same
// epoch.
pub spec fn Manifest.revises(self, earlier: Manifest) -> Bool {
  @epoch() == earlier.epoch()
    and @cuts == earlier.cuts
    and @given_up.includes(earlier.given_up)
    and (self == earlier or @version.revision > earlier.version.revision)
}

pub fn Manifest.after_recovery(self, epoch: Epoch, kept: Size) -> Manifest {
  require epoch > @epoch()

  // What was cut off stays cut off, and nothing else up to `kept` is.
  claim every record: Record {
    result.is_cut(record) == (@is_cut(record) or (record.epoch < epoch and record.position > kept))
  }

  // An earlier cut adds nothing to the new one unless it's deeper.
  deeper = @cuts.value.partition_point(cut => cut.kept < kept)
  var cuts = copy @cuts.value[..deeper]
  cuts.push(Cut { epoch, kept })
  Manifest { ..self, version: Version { epoch, revision: 0 }, cuts: Frozen.of(cuts) }
}

fn Manifest.next_version(self) -> Version {
  Version { ..@version, revision: @version.revision + 1 }
}

// Returns none unless a member makes way for an outsider at its site, which was never given up.
pub fn Manifest.with_swap_begun(self, swap: Swap) -> Manifest? {
  proved require @membership.swap() is none and @former_set() is none

  claim if result is some(next) { next.revises(self) }

  if @given_up.has(swap.newcomer) { return none }
  Manifest { ..self, version: @next_version(), membership: Frozen.of(try @membership.begun(swap)) }
}

// Recoveries hand this mark on, until the swap ends.
pub fn Manifest.with_finish_taken(self) -> Manifest {
  proved require @membership.swap() is not none

  claim result.revises(self)

  Manifest { ..self, version: @next_version(), finish_was_taken: true }
}

pub fn Manifest.with_swap_finished(self) -> Manifest {
  claim result.revises(self)

  Manifest {
    ..self,
    version: @next_version(),
    membership: Frozen.of(@membership.finished()),
    finish_was_taken: false,
  }
}

pub fn Manifest.with_swap_abandoned(self, swap: Swap) -> Manifest {
  proved require @membership.swap() == swap

  claim result.revises(self)

  Manifest {
    ..self,
    version: @next_version(),
    membership: Frozen.of(@membership.abandoned()),
    finish_was_taken: false,
    last_abandoned: Frozen.of(swap),
  }
}

pub fn Manifest.with_rebuild_ended(self) -> Manifest {
  claim result.revises(self)

  Manifest { ..self, version: @next_version(), former: none }
}

// This is the next manifest, with newcomers in the places of some of the earlier one's old set.
pub spec fn Manifest.rebuilds(self, earlier: Manifest) -> Bool {
  before = earlier.membership.old_set
  @revises(earlier)
    and @version.revision == earlier.version.revision + 1
    and not @finish_was_taken
    and @former_set() == earlier.keepers()
    and (any node in before { @given_up.has(node) })
    and (every node: NodeId {
      if @given_up.has(node) { earlier.given_up.has(node) or before.has(node) }
    })
    and every seat in 0..6 { @membership.old_set[seat] == @given_up.heir(before[seat]) }
}

// It drops any swap. Returns none unless the list adds to this manifest's, only gives up members,
// and leaves two at each site.
pub fn Manifest.giving_up(self, given_up: GivenUp) -> Manifest? {
  claim if result is some(next) { next.rebuilds(self) and next.given_up == given_up }

  if given_up == @given_up or not given_up.extends(@given_up) { return none }
  before = @membership.old_set
  if not given_up.swaps.value[@given_up.size()..].all(swap => before.has(swap.leaving)) {
    return none
  }

  spec first = given_up.swaps.value[@given_up.size()].leaving
  prove before.has(first) and given_up.has(first)
  var set = before
  for seat in 0..6 { set[seat] = given_up.heir(before[seat]) }
  if set.any(node => given_up.has(node)) { return none }
  Manifest {
    version: @next_version(),
    membership: Frozen.of(try Membership.of(set)),
    last_abandoned: @last_abandoned,
    given_up,
    former: Frozen.of(@keepers()),
    cuts: @cuts,
  }
}

// The manifest to go by for a recovery that has been told of these nodes. The writer that gave them
// up may have crashed before any node had its next manifest, so that one is made again.
pub fn Manifest.knowing(self, given_up: GivenUp) -> Manifest? {
  if given_up == @given_up { self } else { @giving_up(given_up) }
}
