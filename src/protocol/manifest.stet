// The manifest says who the members are, and what recoveries have cut off. Only a writer makes one,
// and it travels with every record, so a node learns of a cut before it stores anything newer.
import ./membership { Membership }
import ./records { Epoch, Record }

// A recovery starts an epoch, and each step of a swap is a new revision within it.
pub data Version { epoch: Epoch, revision: Size }

pub Version is Ordered

// The recovery that started `epoch` cut off every older record after the point `kept`.
data Cut { epoch: Epoch, kept: Size }

pub type Manifest {
  pub readonly version: Version,
  pub readonly membership: Membership,
  // Some writer was told to finish the swap that's under way, and may have gone ahead.
  pub readonly finish_was_taken: Bool = false,
  cuts: Frozen<List<Cut>>,
}
  claim every cut in @cuts.value { cut.epoch <= @version.epoch }
  claim is_rising(@cuts.value)

spec fn is_rising(cuts: [Cut]) -> Bool {
  every j in 0..cuts.size {
    every i in 0..j {
      cuts[i].epoch < cuts[j].epoch and cuts[i].kept < cuts[j].kept
    }
  }
}

pub fn Manifest.founding() -> Manifest {
  Manifest {
    version: Version { epoch: 1, revision: 0 },
    membership: Membership.founding(),
    cuts: Frozen.of(List<Cut>()),
  }
}

pub fn Manifest.epoch(self) -> Epoch { @version.epoch }

pub spec fn Manifest.is_cut(self, record: Record) -> Bool {
  any cut in @cuts.value { record.epoch < cut.epoch and record.position > cut.kept }
}

pub fn Manifest.cuts_off(self, record: Record) -> Bool {
  claim result == @is_cut(record)

  // Of the cuts since the record was written, the first is the deepest.
  first = @cuts.value.partition_point(cut => cut.epoch <= record.epoch)
  @cuts.value.get(first) is some(cut) and record.position > cut.kept
}

// This is the first manifest of a later epoch, whose recovery kept the records up to `kept`.
pub spec fn Manifest.adds_cut_to(self, earlier: Manifest, kept: Int) -> Bool {
  @epoch() > earlier.epoch()
    and @version.revision == 0
    and @membership == earlier.membership
    and @finish_was_taken == earlier.finish_was_taken
    and every record: Record {
      @is_cut(record)
        == (earlier.is_cut(record) or (record.epoch < @epoch() and record.position > kept))
    }
}

// This is the earlier manifest, or what steps of swaps have made of it in the same epoch.
pub spec fn Manifest.revises(self, earlier: Manifest) -> Bool {
  @epoch() == earlier.epoch()
    and @cuts == earlier.cuts
    and (self == earlier or @version.revision > earlier.version.revision)
}

pub fn Manifest.after_recovery(self, epoch: Epoch, kept: Size) -> Manifest {
  require epoch > @epoch()

  // What was cut off stays cut off, and nothing else up to `kept` is.
  claim every record: Record {
    result.is_cut(record) == (@is_cut(record) or (record.epoch < epoch and record.position > kept))
  }

  // An earlier cut adds nothing to the new one unless it's deeper.
  deeper = @cuts.value.partition_point(cut => cut.kept < kept)
  var cuts = copy @cuts.value[..deeper]
  cuts.push(Cut { epoch, kept })
  Manifest {
    version: Version { epoch, revision: 0 },
    membership: @membership,
    finish_was_taken: @finish_was_taken,
    cuts: Frozen.of(cuts),
  }
}

pub fn Manifest.with_membership(self, membership: Membership) -> Manifest {
  claim every record: Record { result.is_cut(record) == @is_cut(record) }

  Manifest {
    version: Version { ..@version, revision: @version.revision + 1 },
    membership,
    cuts: @cuts,
  }
}

// Recoveries hand this mark on. The swap's last step clears it.
pub fn Manifest.with_finish_taken(self) -> Manifest {
  Manifest { ..@with_membership(@membership), finish_was_taken: true }
}
