// The language of scripts, which have one command on each line. README.md describes the commands.
import ../protocol/membership { NodeId, Site }
import ../protocol/records { Position, Reading }
import ../protocol/writer { Group }
import ./cluster { Order, Target, Targets }
import ./network { Percent }

// In milliseconds. It's long enough for each node to gossip with all of its peers.
pub const default_wait = 200

// What can be done to a node.
pub type Action = crash | start | destroy | isolate | lose(Position)

pub type Command =
  | order(Order)
  | act(Action, Targets)
  | crash_writer
  | start_writer
  | loss(Percent)
  | heal
  | wait(milliseconds: Size)
  | show
  | read
  | read_node(NodeId)

pub table Problem | message: LogLine {
  bad_command     | "unknown command, or the wrong number of words after it"
  bad_reading     | "expected readings such as P3=412"
  bad_node        | "expected a node such as a1"
  bad_target      | "expected nodes such as a1, or the sites a, b or c"
  bad_position    | "expected a record's position, from 1 up"
  bad_percent     | "expected a percentage from 0 to 100"
  bad_time        | "expected a number of milliseconds"
}

// Returns none for a line that's blank, or only a comment.
pub fn parse_line(line: Str) -> Command? {
  (code, _) = line.cut('#')
  words = code.words().list()
  match words {
    [] => none
    ["write", ..] => :order(:write(parse_group(words[1..])))
    ["replace", name] => :order(:replace(parse_node(name) else fail Problem.bad_node))
    ["finish"] => :order(:finish)
    ["abandon"] => :order(:abandon)
    ["rebuild", ..] => :order(:rebuild(parse_targets(words[1..])))
    ["crash", "writer"] => :crash_writer
    ["start", "writer"] => :start_writer
    ["crash", ..] => :act(:crash, parse_targets(words[1..]))
    ["start", ..] => :act(:start, parse_targets(words[1..]))
    ["destroy", ..] => :act(:destroy, parse_targets(words[1..]))
    ["isolate", ..] => :act(:isolate, parse_targets(words[1..]))
    ["lose", position, ..] => {
      :act(
        :lose(parse_position(position) else fail Problem.bad_position),
        parse_targets(words[2..]),
      )
    }
    ["loss", percent] => :loss(parse_percent(percent) else fail Problem.bad_percent)
    ["heal"] => :heal
    ["wait"] => :wait(default_wait)
    ["wait", time] => :wait(parse_size(time) else fail Problem.bad_time)
    ["show"] => :show
    ["read"] => :read
    ["read", name] => :read_node(parse_node(name) else fail Problem.bad_node)
    else => fail Problem.bad_command
  }
}

fn parse_size(word: Str) -> Size? { Size.of(try word.parse_digits(10)) }
fn parse_position(word: Str) -> Position? { Position.of(try word.parse_digits(10)) }
fn parse_percent(word: Str) -> Percent? { Percent.of(try parse_size(word)) }

fn parse_reading(word: Str) -> Reading? {
  (pile, some(value)) = word.cut('=') else return none
  Reading { pile: try parse_size(try pile.strip_prefix("P")), value: try value.to_int() }
}

fn parse_group(words: [Str]) -> Group {
  readings = words.map(word => parse_reading(word) else fail Problem.bad_reading)
  Group.of(readings) else fail Problem.bad_reading
}

fn parse_node(word: Str) -> NodeId? {
  site = try Site.all.first_where(candidate => word.starts_with(candidate.name))
  NodeId { site, number: try parse_size(word.trim_prefix(site.name)) }
}

fn parse_target(word: Str) -> Target {
  if Site.from_name(word) is some(site) { return :site(site) }
  :node(parse_node(word) else fail Problem.bad_target)
}

fn parse_targets(words: [Str]) -> Targets {
  Targets.of(words.map(word => parse_target(word))) else fail Problem.bad_target
}

// The line that `parse_line` reads as this command.
pub fn Command.line(self) -> Text {
  match self {
    :order(:write(group)) => "write {group.map(reading => "{reading}").join(" ")}"
    :order(:replace(node)) => "replace {node}"
    :order(:finish) => "finish"
    :order(:abandon) => "abandon"
    :order(:rebuild(targets)) => "rebuild {target_words(targets)}"
    :act(action, targets) => "{action.words()} {target_words(targets)}"
    :crash_writer => "crash writer"
    :start_writer => "start writer"
    :loss(percent) => "loss {percent}"
    :heal => "heal"
    :wait(time) => if time == default_wait { "wait" } else { "wait {time}" }
    :show => "show"
    :read => "read"
    :read_node(node) => "read {node}"
  }
}

fn Action.words(self) -> Text {
  match self {
    :crash => "crash"
    :start => "start"
    :destroy => "destroy"
    :isolate => "isolate"
    :lose(position) => "lose {position}"
  }
}

fn target_words(targets: [Target]) -> Text { targets.map(target => target_word(target)).join(" ") }

fn target_word(target: Target) -> Text {
  match target {
    :site(site) => site.name
    :node(node) => "{node}"
  }
}
