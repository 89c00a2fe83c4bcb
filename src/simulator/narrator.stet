// The steps of swaps and rebuilds that no writer announces. A writer only announces a step of a
// swap that it has confirmed itself. It may crash first, and the next one can't know what's news.
import ../protocol/manifest { Manifest }
import ../protocol/messages { Event }
import ../protocol/writer { Stage, Writer }

// It's only for onlookers. No writer or node is told what it knows.
pub type Narrator {
  told: Manifest = Manifest.founding(),      // The latest one whose steps have been told.
  pub readonly is_rebuilding: Bool = false,  // It has told of a rebuild, but not yet of its end.
}

pub fn Narrator.new() -> Narrator { Narrator {} }

// Adds what's missing from a millisecond's events, which have left the writer like this.
pub fn Narrator.complete(edit self, edit events: List<Event>, active: Writer) {
  if events.find_where(event => event is :cut_is_final(_)) is some(at)
      and @untold_step(active.manifest) is some(step) {
    events.insert(at + 1, step)
  }

  if events.any(event => event is :cut_is_final(_) | :swapped(_, _)) { @told = active.manifest }
  if @is_rebuilding and active.stage is :settled {
    events.push(:rebuilt(active.manifest.membership.old_set))
    @is_rebuilding = false
  }
}

// The events of a rebuild that a writer went ahead with at this stage. From then on, no recovery
// can bring back a swap, or undo the step that ended one.
pub fn Narrator.tell_going_ahead(
  edit self,
  stage: Stage,
  before: Manifest,
  after: Manifest,
) -> List<Event> {
  var events = List<Event>()
  if before.membership.swap() is some(swap) {
    events.push(:swap_decided(:abandoned, swap))
  } else if stage is :confirming(step, swap) {
    events.push(:swap_decided(step, swap))
  } else if @untold_step(before) is some(step) {
    events.push(step)
  }

  for swap in after.given_up.swaps.value[before.given_up.size()..] { events.push(:given_up(swap)) }
  @told = after
  @is_rebuilding = true
  events
}

// The step that a recovery came upon, if any. An `abandon` is news even if its swap was never told
// as begun.
fn Narrator.untold_step(self, manifest: Manifest) -> Event? {
  if manifest.last_abandoned != @told.last_abandoned and manifest.last_abandoned is some(swap) {
    return :swap_decided(:abandoned, swap)
  }

  members = manifest.membership
  if members == @told.membership { return none }
  match @told.membership.swap() {
    some(swap) => :swap_decided(:finished, swap)
    none =>
      :swap_decided(:begun, members.swap() else panic("only a confirmed swap can be finished"))
  }
}
