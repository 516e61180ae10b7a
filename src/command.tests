expect parse("  JOIN Tea  Ann ") == :join("tea", "ann")
expect parse("join tea abcdefghijkl") == :join("tea", "abcdefghijkl")
expect parse("dance") fails :unknown

test "a name can't be long, or disturb another player's terminal" {
  name = each("abcdefghijklm", "a\u{1b}[2J", "é", "ann:")
  expect parse("join tea {name}") fails :misused(_)
  expect parse("join {name} ann") fails :misused(_)
}

test "no line makes the parser panic" (line: List<u8>) {
  _ = parse(line) catch _ {}
}
