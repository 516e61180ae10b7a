expect parse("  JOIN Tea  Ann ") == :join("tea", "ann")
expect parse("join tea abcdefghijkl") == :join("tea", "abcdefghijkl")
expect parse("dance") fails :unknown
expect parse("Save Mei B12") == :play(:save(:mei, :b, 12))
expect parse("invite mei tao") == :play(:invite(:mei, :tao))
expect parse("discard swap") == :play(:discard(:swap))
expect (help + "\n" + rules).lines().all(line => line.size <= 80)

test "a move with a bad part gets advice" {
  place = each("c4", "a", "4", "a-4", "é4", "a9223372036854775808", "a4 b4")
  expect parse("save mei {place}") fails :misused(_)
  expect parse(each("invite mei", "invite mei nobody", "discard", "discard ace")) fails :misused(_)
}

test "a name can't be long, or disturb another player's terminal" {
  name = each("abcdefghijklm", "a\u{1b}[2J", "é", "ann:")
  expect parse("join tea {name}") fails :misused(_)
  expect parse("join {name} ann") fails :misused(_)
  expect parse("bot {name}") fails :misused(_)
}

test "no line makes the parser panic" (line: List<u8>) {
  _ = parse(line) catch _ {}
}

expect parse(" \tSaY\t Join  TEA, café \t") == :say("Join  TEA, café")
expect parse("say say") == :say("say")
expect parse(each("sayhello", "say:", "says hello")) fails :unknown
expect parse(each("say", "SAY \t ")) fails :misused("Type: say TEXT")

test "up to U+00FF, only a control character can't be said, wherever it stands" {
  code = each(0..0x100)
  char = Char.of(u32(code)) else panic("not a character")
  text = each("a{char}b", "{char}b", "a{char}")
  if code is 9 | 32 and text.size == 2 {
    expect parse("say {text}") == :say(text.trim())
  } else if code < 32 or 127 <= code < 160 {
    expect parse("say {text}") fails :misused("That can't be shown.")
  } else {
    expect parse("say {text}") == :say(text)
  }
}

test "among punctuation, only what breaks a line or overrides its direction can't be said" {
  code = each(0x2000..0x2070)
  char = Char.of(u32(code)) else panic("not a character")
  text = each("a{char}b", "{char}b", "a{char}")
  if 0x2028 <= code <= 0x202e or 0x2066 <= code <= 0x2069 {
    expect parse("say {text}") fails :misused("That can't be shown.")
  } else {
    expect parse("say {text}") == :say(text)
  }
}

test "text in any language is said as it's typed" {
  text = each("饺子", "\u{200f}שלום", "می\u{200c}روم", "\u{3000}🥟\u{3000}", "\u{fffd}")
  expect parse("say {text}") == :say(text)
}

// A stray byte, a character that's cut off, an overlong escape, a surrogate, and U+110000.
const broken_texts: List<List<u8>> = [
  [0x9b],
  [0xe9, 0xa5],
  [0xc0, 0x9b],
  [0xed, 0xa0, 0x80],
  [0xf4, 0x90, 0x80, 0x80],
]

test "text that isn't UTF-8 can't be said" {
  broken = broken_texts[each(0..broken_texts.size)]
  expect parse(concat(["say a", broken, each("", "b")])) fails :misused("That can't be shown.")
}
