import ../protocol/samples { c2 }

expect parse_line("  # a comment") is none
expect parse_line("lose 4  a\tc2  # both") == Command.act(:lose(4), [:site(:a), :node(c2)])
expect parse_line("lose 72057594037927937 c") == Command.act(:lose(72057594037927937), [:site(:c)])
expect parse_line("write P3=-12") == Command.order(:write([Reading { pile: 3, value: -12 }]))

test "a command reads back as it's printed" (command: Command) {
  expect parse_line(command.line()) == command
}

test "each kind of mistake is named" {
  for line in ["jump", "show a1", "replace", "lose", "wait 1 2", "read a1 a2"] {
    expect parse_line(line) fails :bad_command
  }

  for line in ["write", "write 7", "write P1=", "write P=1", "write P1=9223372036854775808"] {
    expect parse_line(line) fails :bad_reading
  }

  for line in ["crash", "crash d1", "start a-1", "destroy writer", "lose 1", "rebuild"] {
    expect parse_line(line) fails :bad_target
  }

  for line in ["replace a", "read a", "read writer", "read d1"] {
    expect parse_line(line) fails :bad_node
  }

  expect parse_line("lose 0 a1") fails :bad_position
  expect parse_line("loss 101") fails :bad_percent
  expect parse_line("wait -1") fails :bad_time
}
