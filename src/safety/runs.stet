// Every start of the writer, as it is now or as it was when it crashed. Each manifest and record
// that's anywhere was made by one of them, and stays so whatever they go on to do.
import ../protocol/manifest { Manifest, Version }
import ../protocol/membership { NodeSet }
import ../protocol/messages { Letter }
import ../protocol/node { Node }
import ../protocol/receipts { stays_recoverable }
import ../protocol/records { Record }
import ../protocol/recovery { Finding }
import ../protocol/session { Session }
import ../protocol/writer { Writer }

// The session of epoch 1 comes first.
pub spec data Runs { sessions: List<Session> }

// The run of this epoch got as far as finding the durable point.
pub spec fn Runs.has_writer(self, epoch: Int) -> Bool {
  1 <= epoch <= @sessions.size and @sessions[epoch - 1] is :writing(_)
}

pub spec fn Runs.writer(self, epoch: Int) -> Writer {
  require @has_writer(epoch)

  :writing(active) = @sessions[epoch - 1] else never
  active
}

pub spec fn Runs.is_final(self, epoch: Int) -> Bool {
  @has_writer(epoch) and @writer(epoch).is_final()
}

pub spec fn Runs.has_finding(self, epoch: Int) -> Bool {
  @has_writer(epoch) and @writer(epoch).start is not none
}

pub spec fn Runs.finding(self, epoch: Int) -> Finding {
  require @has_finding(epoch)

  @writer(epoch).start else never
}

// Each start was told of all the nodes that were given up before it.
pub spec fn Runs.hand_on_who_was_given_up(self) -> Bool {
  opaque
  every at in 1..@sessions.size { @sessions[at].was_told(@sessions[at - 1].given_up()) }
}

// Going by this manifest, the set that the writer has in use may be the one. Only a finish can make
// that the new set.
pub spec fn allows_for(manifest: Manifest, writer: Writer) -> Bool {
  manifest.given_up == writer.manifest.given_up
    and (manifest.membership.old_set == writer.manifest.membership.old_set
      or is_being_finished(manifest, writer))
}

// The writer has gone ahead with the finish of this manifest's swap, and has yet to confirm that.
pub spec fn is_being_finished(manifest: Manifest, writer: Writer) -> Bool {
  writer.stage is :confirming(:finished, swap)
    and manifest.membership.swap() == swap
    and manifest.finish_was_taken
    and manifest.membership.new_set == writer.manifest.membership.old_set
    and writer.receipts.is_log_recoverable(
      manifest.membership.old_set, manifest.given_up, writer.durable,
    )
}

// Any three that are left of one of its sets include one that follows a later revision.
pub spec fn is_superseded(manifest: Manifest, writer: Writer) -> Bool {
  opaque
  any later: Version { is_superseded_by(manifest, writer, later) }
}

pub spec fn is_superseded_by(manifest: Manifest, writer: Writer, later: Version) -> Bool {
  later.epoch == manifest.epoch()
    and later.revision > manifest.version.revision
    and (writer.is_recoverable(manifest.membership.old_set, later)
      or writer.is_recoverable(manifest.membership.new_set, later))
}

// During a rebuild, only its manifest and the one before are left to come upon. While a finish is
// pending, only that swap's manifests are.
pub spec fn is_current(manifest: Manifest, writer: Writer) -> Bool {
  latest = writer.manifest
  manifest == latest
    or latest.rebuilds(manifest)
    or (latest.former_set() is none
      and allows_for(manifest, writer)
      and (writer.stage is not :finishing(_) or manifest.membership == latest.membership))
}

// This is why swaps and rebuilds are safe. A recovery that comes upon any of a writer's manifests
// can either tell from it what the writer may have in use, or is bound to hear of a later manifest.
pub spec fn leads_to(manifest: Manifest, writer: Writer) -> Bool {
  writer.manifest.revises(manifest)
    and (writer.is_final() or manifest.keepers() == writer.manifest.keepers())
    and (is_current(manifest, writer) or is_superseded(manifest, writer))
}

proof fn still_leads_to(manifest: Manifest, before: Writer, after: Writer) {
  require leads_to(manifest, before), after.continues(before)
  claim leads_to(manifest, after)

  prove after.is_final() or after.manifest.keepers() == before.manifest.keepers()

  if is_superseded(manifest, before) {
    still_superseded(manifest, before, after)
  } else if manifest == before.manifest {
    prove is_current(manifest, after)
  } else if after.is_recoverable(before.manifest.membership.old_set, before.manifest.version) {
    recoverable_version_supersedes(manifest, before, after)
  } else {
    still_current(manifest, before, after)
  }
}

proof fn still_superseded(manifest: Manifest, before: Writer, after: Writer) {
  require is_superseded(manifest, before), after.receipts.is_as_recoverable_as(before.receipts)
  require after.manifest.given_up.includes(before.manifest.given_up)
  claim is_superseded(manifest, after)

  sets = manifest.membership
  fewer = before.manifest.given_up
  stays_recoverable(after.receipts, sets.old_set, fewer, sets.old_set, after.manifest.given_up)
  stays_recoverable(after.receipts, sets.new_set, fewer, sets.new_set, after.manifest.given_up)
  prove every later: Version {
    if is_superseded_by(manifest, before, later) { is_superseded_by(manifest, after, later) }
  }
}

// Each current manifest names the set in use, or the one that it was rebuilt from.
proof fn recoverable_version_supersedes(manifest: Manifest, before: Writer, after: Writer) {
  spec latest = before.manifest

  require is_current(manifest, before), latest.revises(manifest), manifest != latest
  require after.is_recoverable(latest.membership.old_set, latest.version)
  require after.manifest.given_up.includes(latest.given_up)

  claim is_superseded(manifest, after)

  if latest.rebuilds(manifest) {
    given_up = after.manifest.given_up
    set = latest.membership.old_set
    stays_recoverable(after.receipts, set, given_up, manifest.membership.old_set, given_up)
  }

  prove is_superseded_by(manifest, after, latest.version)
}

// Until its manifest is recoverable, a writer only takes steps of a swap that's under way.
proof fn still_current(manifest: Manifest, before: Writer, after: Writer) {
  spec latest = before.manifest

  require is_current(manifest, before), latest.revises(manifest), manifest != latest
  require after.continues(before),
    not after.is_recoverable(latest.membership.old_set, latest.version)

  claim is_current(manifest, after) or is_superseded(manifest, after)

  // A settled writer's manifest is recoverable.
  prove before.stage is not :settled

  // A finish only goes ahead once the new set has the manifest that says it was taken.
  if after.manifest.membership.old_set != latest.membership.old_set {
    prove manifest.membership == latest.membership
    prove is_superseded_by(manifest, after, latest.version)
  } else {
    prove is_current(manifest, after)
  }
}

pub spec fn Runs.issued(self, manifest: Manifest) -> Bool {
  opaque
  @has_writer(manifest.epoch()) and leads_to(manifest, @writer(manifest.epoch()))
}

pub spec fn Runs.wrote(self, record: Record) -> Bool {
  opaque
  @is_final(record.epoch) and @writer(record.epoch).holds(record)
}

// No record travels with a manifest that's older than its epoch.
pub spec fn Runs.made(self, manifest: Manifest, batch: [Record]) -> Bool {
  @issued(manifest)
    and every record in batch { @wrote(record) and record.epoch <= manifest.epoch() }
}

pub spec fn Runs.explain_node(self, state: Node) -> Bool {
  opaque
  @issued(state.manifest) and every record: Record {
    if state.log.holds(record) { @wrote(record) and record.epoch <= state.manifest.epoch() }
  }
}

pub spec fn Runs.explain_letter(self, letter: Letter) -> Bool {
  opaque
  if letter is :request(_, :store(batch)) | :gossip(_, _, :offer(batch)) {
    @made(batch.manifest, batch.records)
  }
}

pub spec fn Runs.continues(self, before: Runs) -> Bool {
  every epoch in 1..=before.sessions.size {
    if before.has_writer(epoch) {
      @has_writer(epoch) and @writer(epoch).continues(before.writer(epoch))
    }
  }
}

pub proof fn still_explained(before: Runs, after: Runs) {
  require after.continues(before)
  claim every manifest: Manifest {
    if before.issued(manifest) { after.issued(manifest) }
  }

  claim every state: Node {
    if before.explain_node(state) { after.explain_node(state) }
  }

  claim every letter: Letter {
    if before.explain_letter(letter) { after.explain_letter(letter) }
  }

  prove every manifest: Manifest {
    if before.issued(manifest) { after.issued(manifest) }
  } by {
    // Its writer may have taken another step of a swap.
    still_leads_to(manifest, before.writer(manifest.epoch()), after.writer(manifest.epoch()))
  }
}
