fn parsed(line: Str) -> Request? { parse(line.bytes) }

test "commands ignore case and extra spaces, but a password doesn't" {
  expect parsed("  PUT  A1 12 ") == :move(:put(Target { spot: Spot { x: -4, y: -4 }, level: 11 }))
  expect parsed("Tip") == :move(:rotate(:tip, 1))
  expect parsed("roll 3") == :move(:rotate(:roll, 3))
  expect parsed("login Ann Rusty-Kettle") == :log_in("ann", "Rusty-Kettle")
}

test "arguments that are out of range are refused with the command's form" {
  line = each(
    "put",
    "put e5 0",
    "put e5 13",
    "put e5 1 1",
    "put é5",
    "put e5 -9223372036854775808",
    "pick 0",
    "pick tin",
    "pick 1 2",
    "pick 9223372036854775808",
    "lift -1",
    "replay 0",
    "turn 0",
    "turn 1 1",
    "why ee 1",
    "why e",
    "plan 13",
    "look around",
    "visit ann bo",
    "close ann",
    "invite",
    "uninvite ann bo",
  )
  expect parsed(line) fails :usage(_)
}

test "open names just one dance" {
  expect parsed("Open BALLET") == :move(:open(:ballet))
  expect parsed(each("open", "open tango", "open disco sand")) fails :no_such_dance
}

test "a line that isn't text isn't a command" { expect parse([0xff, 0xfe]) is none }

test "no arguments crash the parser" (verb: Verb, words: List<Text>) {
  request = parsed("{verb.name} {words.join(" ")}") catch _ { return }
  expect request is not none
}
