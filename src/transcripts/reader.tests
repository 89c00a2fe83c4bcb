// A model that knows only what has been printed, as a user does.
import ../protocol/records { SparseLog }
import ../simulator/playing { printed_by }
import ../simulator/simulation { Simulation }
import ./drawing { Mix, follow_script }

// All that someone knows who has read the transcript so far.
pub data Reader {
  old_set: Text = "a1 a2 b1 b2 c1 c2",
  new_set: Text = "a1 a2 b1 b2 c1 c2",
  groups: List<(Int, Text)> = [],  // Where each one ends, and the line that `read` should give it.
  durable: Int = 0,
  found: Int? = none,  // The point found by a recovery that isn't final.
  given_up: List<Text> = [],
  is_rebuilding: Bool = false,
}

fn number(word: Str) -> Int { word.trim_suffix(",").to_int() else panic("it's a number") }

pub fn Reader.note(edit self, command: Str, line: Str) {
  match line.words().list() {
    ["group", span, "is", "sent"] => {
      end = number(span.cut('-').1 else span)
      @groups.push((end, "group {span}: {command.trim_prefix("write ")}"))
    }
    ["group", span, "is", "acknowledged:", _, _, point] => {
      @durable = number(point)
      expect @groups.any(((end, text)) => end == @durable and text.starts_with("group {span}:"))
    }
    ["recovery", "reads", ..] => {
      expect not line.words().any(name => @given_up.has(name))
      @found = number(line.words().last() else panic("it has words"))
    }
    ["recovery", "is", "final:", _, _, point, ..] => {
      expect @found.take() == number(point) and number(point) >= @durable
      @durable = number(point)
      @groups.retain(((end, _)) => end <= number(point))
    }
    ["replacement", "of", leaving, "by", newcomer, "is", step] => {
      swapped = @old_set.words().map(name => if name == leaving { newcomer } else { name })
      expect not @is_rebuilding
      expect step != "begun" or @new_set == @old_set
      expect step != "finished" or @new_set != @old_set
      @new_set = if step == "abandoned" { @old_set } else { swapped.join(" ") }
      if step == "finished" { @old_set = @new_set }
    }
    [member, "is", "given", "up", "for", newcomer] => {
      expect @old_set == @new_set and @old_set.words().has(member)
      @old_set =
        @old_set.words().map(name => if name == member { newcomer } else { name }).join(" ")
      @new_set = @old_set
      @given_up.push(member)
      @is_rebuilding = true
    }
    ["rebuild", "is", "finished:", ..] => {
      expect @is_rebuilding and @found is none and line.ends_with("members {@old_set}")
      @is_rebuilding = false
    }
    else => {}
  }
}

// The groups that were sent and not cut off, up to the first that isn't all on the disk. `epochs`
// has the epoch that each was sent in.
pub fn Reader.expected_on(self, disk: SparseLog, epochs: [Int]) -> List<Text> {
  var lines = List<Text>(), first = 1
  for at, (end, text) in @groups {
    for position in first..=end {
      if disk.get(position)?.epoch != epochs[at] { return lines }
    }

    lines.push(text)
    first = end + 1
  }

  lines
}

fn Reader.check(self, edit world: Simulation) {
  expect printed_by(edit world, "show")[1].contains(", rebuilding") == @is_rebuilding
  stage = world.cluster.writer()?.stage else return
  durable = @groups.filter(((end, _)) => end <= (@found else @durable)).map(((_, text)) => text)
  expect printed_by(edit world, "read").filter(line => line.starts_with("group ")) == durable

  // Otherwise `show` has the members that the writer is still waiting to confirm.
  if stage is not :settled { return }
  shown = printed_by(edit world, "show")
  if @old_set == @new_set {
    expect shown[2] == "members: {@old_set}"
  } else {
    expect shown[2..4] == ["old set: {@old_set}", "new set: {@new_set}"]
  }
}

test "the members and the readings are always what the transcript has said" (seed: Int) {
  for (mix, scripts) in [(Mix.without_rebuilds, 4), (Mix.with_rebuilds, 2)] {
    for index in 0..scripts {
      var reader = Reader {}
      follow_script(seed, index, mix, (step, edit world, edit _) => {
        for line in step.printed { reader.note(step.commands, line) }
        reader.check(edit world)
      })
    }
  }
}
