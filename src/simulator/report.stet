// Puts events, and the state of the cluster, into words.
import unicode
import ../protocol/membership { Membership, NodeId, by_name }
import ../protocol/messages { Event }
import ../protocol/records { Record }
import ../protocol/writer { Writer }
import ./cluster { Cluster, Machine }

pub fn describe_event(event: Event) -> Text {
  match event {
    :acknowledged(first, last) => "group {span(first, last)} is acknowledged: durable point {last}"
    :found(point, sources) =>
      "recovery reads {names(by_name(sources))} and finds durable point {point}"
    :cut_is_final(point) =>
      "recovery is final: durable point {point}, and anything later is cut off"
    :swapped(step, swap) | :swap_decided(step, swap) =>
      "replacement of {swap.leaving} by {swap.newcomer} is {step.name}"
    :given_up(swap) => "{swap.leaving} is given up for {swap.newcomer}"
    :rebuilt(members) => "rebuild is finished: members {names(members)}"
    :filled(node, peer, positions) => "{node} fills in {numbered(positions)} from {peer}"
    :dropped(node, positions) => "{node} drops stale {numbered(positions)}"
    :refused(node, positions) => "{node} refuses stale {numbered(positions)}"
  }
}

pub fn describe_cluster(cluster: Cluster) -> Text {
  var text = "writer: {writer_state(cluster)}"
  if cluster.narrator.is_rebuilding { text.add(", rebuilding") }
  if cluster.writer()?.pending is not none { text.add(", rebuild pending") }
  text.add("\n")
  if cluster.writer() is some(active) { text.add(describe_sets(active.manifest.membership)) }
  var rows: List<List<Text>> = [["node", "state", "epoch", "complete", "holds", "holes"]]
  for id in by_name(cluster.machines.keys()) {
    rows.push(machine_row(cluster, cluster.machines[id]))
  }

  text + unicode.format_table(rows, [:left, :left, :right, :right, :left, :left])
}

fn writer_state(cluster: Cluster) -> Text {
  if cluster.session is none { return "down" }
  epoch = "epoch {cluster.epoch}"
  active = cluster.writer() else return "{epoch}, waiting for a recovery quorum"
  progress = "{epoch}, durable point {active.durable}, written to {active.log.size}"
  match active.stage {
    :finalizing_cut => "{epoch}, found durable point {active.log.size}, waiting for a write quorum"
    :finishing(_) => "{progress}, waiting to hear from the new set"
    :confirming(step, _) => "{progress}, waiting to confirm that the replacement is {step.name}"
    :rebuilding | :ending_rebuild(_) | :settled => progress
  }
}

fn describe_sets(membership: Membership) -> Text {
  if membership.swap() is none { return "members: {names(membership.old_set)}\n" }
  "old set: {names(membership.old_set)}\nnew set: {names(membership.new_set)}\n"
}

fn machine_row(cluster: Cluster, machine: Machine) -> List<Text> {
  node = machine.node
  if machine.health is :destroyed { return ["{node.id}", "destroyed", "-", "-", "-", "-"] }
  var state: Text = machine.health.name
  if cluster.network.is_isolated(node.id) { state.add(", isolated") }
  if cluster.given_up.has(node.id) {
    state.add(", given up")
  } else if cluster.writer() is some(active) and not active.manifest.membership.has(node.id) {
    state.add(", not a member")
  }

  holes = node.log.holes.keys().sorted()
  held = records.positions(node.log.records())
  ["{node.id}", state, "{node.manifest.epoch()}", "{node.log.complete}", spans(held), spans(holes)]
}

// A line for each durable group. Until a recovery is final, that's each group that it found.
pub fn describe_readings(active: Writer) -> Text {
  is_provisional = active.stage is :finalizing_cut
  point = if is_provisional { active.log.size } else { active.durable }
  var text = group_lines(active.log[..point])
  if point == 0 { text.add("no group is durable\n") }
  if is_provisional {
    text.add("(recovery isn't final: unacknowledged groups may yet be kept or cut off)\n")
  }

  text
}

// `log` has the whole groups that were read from the node.
pub fn describe_disk(node: NodeId, log: [Record]) -> Text {
  groups = if log.is_empty() { "no group to read\n" } else { group_lines(log) }
  "{groups}(from {node} alone: groups may be missing, or not yet acknowledged)"
}

fn group_lines(log: [Record]) -> Text {
  var text = "", start = 0
  for at, record in log {
    if not record.ends_group { continue }
    readings = log[start..at + 1].map(member => "{member.reading}")
    text.add("group {span(start + 1, at + 1)}: {readings.join(" ")}\n")
    start = at + 1
  }

  text
}

fn names(nodes: [NodeId]) -> Text { nodes.map(node => "{node}").join(" ") }

pub fn span(first: Int, last: Int) -> Text {
  if first == last { "{first}" } else { "{first}-{last}" }
}

// Rising positions, as in "1-3, 5".
fn spans(positions: [Int]) -> Text {
  if positions.is_empty() { return "-" }
  var parts = List<Text>(), start = 0
  for at, position in positions {
    if positions.get(at + 1) != position + 1 {
      parts.push(span(positions[start], position))
      start = at + 1
    }
  }

  parts.join(", ")
}

fn numbered(positions: [Int]) -> Text {
  "{if positions.size == 1 { "record" } else { "records" }} {spans(positions)}"
}
