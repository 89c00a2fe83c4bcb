// Every start of the writer, as it is now or as it was when it crashed. Each manifest and record
// that's anywhere was made by one of them, and stays so whatever they go on to do.
import ../protocol/manifest { Manifest, Version }
import ../protocol/membership { NodeSet }
import ../protocol/messages { Letter }
import ../protocol/node { Node }
import ../protocol/records { Record }
import ../protocol/recovery { Finding }
import ../protocol/session { Session }
import ../protocol/writer { Writer }

// The session of epoch 1 comes first.
pub spec data Runs { sessions: List<Session> }

// The run of this epoch got as far as finding the durable point.
pub spec fn Runs.has_writer(self, epoch: Int) -> Bool {
  1 <= epoch <= @sessions.size and @sessions[epoch - 1] is :writing(_)
}

pub spec fn Runs.writer(self, epoch: Int) -> Writer {
  require @has_writer(epoch)

  :writing(active) = @sessions[epoch - 1] else never
  active
}

pub spec fn Runs.is_final(self, epoch: Int) -> Bool {
  @has_writer(epoch) and @writer(epoch).is_final()
}

pub spec fn Runs.has_finding(self, epoch: Int) -> Bool {
  @has_writer(epoch) and @writer(epoch).start is not none
}

pub spec fn Runs.finding(self, epoch: Int) -> Finding {
  require @has_finding(epoch)

  @writer(epoch).start else never
}

pub spec fn names_set(manifest: Manifest, set: NodeSet) -> Bool {
  manifest.membership.old_set == set or manifest.membership.new_set == set
}

// Going by this manifest, the set may be the one in use. Only a finish can make that the new one.
pub spec fn allows_set(manifest: Manifest, set: NodeSet) -> Bool {
  manifest.membership.old_set == set
    or (manifest.finish_was_taken and manifest.membership.new_set == set)
}

// Four nodes of one of its sets have told the writer that they follow a later revision.
pub spec fn is_superseded(manifest: Manifest, writer: Writer) -> Bool {
  opaque
  any later: Version { is_superseded_by(manifest, writer, later) }
}

pub spec fn is_superseded_by(manifest: Manifest, writer: Writer, later: Version) -> Bool {
  later.epoch == manifest.epoch()
    and later.revision > manifest.version.revision
    and (writer.receipts.four_have_reached(manifest.membership.old_set, later)
      or writer.receipts.four_have_reached(manifest.membership.new_set, later))
}

// This is why swaps are safe. A recovery that comes upon any of a writer's manifests either allows
// for the set that the writer has in use, or is bound to hear of a later manifest. While a finish
// is pending, only that swap's manifests are left to come upon.
pub spec fn leads_to(manifest: Manifest, writer: Writer) -> Bool {
  members = writer.manifest.membership
  is_current = allows_set(manifest, members.old_set)
    and (writer.stage is not :finishing(_) or manifest.membership == members)
  writer.manifest.revises(manifest) and (is_current or is_superseded(manifest, writer))
}

proof fn still_leads_to(manifest: Manifest, before: Writer, after: Writer) {
  require leads_to(manifest, before), after.continues(before)
  claim leads_to(manifest, after)

  // It's only told to finish when it's settled, and by then the old set has a newer manifest.
  prove if before.stage is :settled and manifest != before.manifest {
    is_superseded(manifest, before)
  }

  // It only goes ahead once the new set has the manifest that says a finish was taken.
  if after.manifest.membership.old_set != before.manifest.membership.old_set
      and manifest != before.manifest
      and manifest.membership == before.manifest.membership {
    prove is_superseded_by(manifest, after, before.manifest.version)
  }
}

pub spec fn Runs.issued(self, manifest: Manifest) -> Bool {
  opaque
  @has_writer(manifest.epoch()) and leads_to(manifest, @writer(manifest.epoch()))
}

pub spec fn Runs.wrote(self, record: Record) -> Bool {
  opaque
  @is_final(record.epoch) and @writer(record.epoch).holds(record)
}

// No record travels with a manifest that's older than its epoch.
pub spec fn Runs.made(self, manifest: Manifest, batch: [Record]) -> Bool {
  @issued(manifest)
    and every record in batch { @wrote(record) and record.epoch <= manifest.epoch() }
}

pub spec fn Runs.explain_node(self, state: Node) -> Bool {
  opaque
  @issued(state.manifest) and every record: Record {
    if state.log.holds(record) { @wrote(record) and record.epoch <= state.manifest.epoch() }
  }
}

pub spec fn Runs.explain_letter(self, letter: Letter) -> Bool {
  opaque
  if letter is :request(_, :store(batch)) | :gossip(_, _, :offer(batch)) {
    @made(batch.manifest, batch.records)
  }
}

pub spec fn Runs.continues(self, before: Runs) -> Bool {
  every epoch in 1..=before.sessions.size {
    if before.has_writer(epoch) {
      @has_writer(epoch) and @writer(epoch).continues(before.writer(epoch))
    }
  }
}

pub proof fn still_explained(before: Runs, after: Runs) {
  require after.continues(before)
  claim every manifest: Manifest {
    if before.issued(manifest) { after.issued(manifest) }
  }

  claim every state: Node {
    if before.explain_node(state) { after.explain_node(state) }
  }

  claim every letter: Letter {
    if before.explain_letter(letter) { after.explain_letter(letter) }
  }

  prove every manifest: Manifest {
    if before.issued(manifest) { after.issued(manifest) }
  } by {
    // Its writer may have taken another step of a swap.
    still_leads_to(manifest, before.writer(manifest.epoch()), after.writer(manifest.epoch()))
  }
}
