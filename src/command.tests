expect parse("  JOIN Tea  Ann ") == :join("tea", "ann")
expect parse("join tea abcdefghijkl") == :join("tea", "abcdefghijkl")
expect parse("dance") fails :unknown
expect parse("Save Mei B12") == :play(:save(:mei, :b, 12))
expect parse("invite mei tao") == :play(:invite(:mei, :tao))
expect parse("discard swap") == :play(:discard(:swap))
expect (help + "\n" + rules).lines().all(line => line.size <= 80)

test "a move with a bad part gets advice" {
  place = each("c4", "a", "4", "a-4", "é4", "a9223372036854775808", "a4 b4")
  expect parse("save mei {place}") fails :misused(_)
  expect parse(each("invite mei", "invite mei nobody", "discard", "discard ace")) fails :misused(_)
}

test "a name can't be long, or disturb another player's terminal" {
  name = each("abcdefghijklm", "a\u{1b}[2J", "é", "ann:")
  expect parse("join tea {name}") fails :misused(_)
  expect parse("join {name} ann") fails :misused(_)
  expect parse("bot {name}") fails :misused(_)
}

test "no line makes the parser panic" (line: List<u8>) {
  _ = parse(line) catch _ {}
}
