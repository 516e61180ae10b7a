// What `say` passes on or refuses, and the limit on talk.
import tasks
import server/scenarios { wait, write_bytes }
import ../main { with_server }
import ./helpers {
  ann_with_bots, expect_both_hear, flood, gather, longest_say, receive, send, start_game,
}
import ./replies { no_room, no_text, too_long, too_much_talk, unshowable, welcome }

test "talk is heard by those in the room at the time, and nobody else" with scenarios {
  with_server(() => {
    gather("tea", ["ann", "bob"])
    gather("cake", ["cy"])
    expect_both_hear("ann", "say Good luck, Bob!\n", "ann says: Good luck, Bob!\n")
    expect receive("cy") == ""
    expect send("dee", "join tea dee\n")
      == welcome + "dee joins tea. Here: ann, bob, dee. When all are here, type: start\n"
    expect send("ann", "help\n").contains("\n  say TEXT ")
  })
}

test "talk keeps its capitals, its inner spaces and its language" with scenarios {
  with_server(() => {
    gather("tea", ["ann", "bob"])
    expect_both_hear(
      "bob",
      "SAY   Two  Spaces, café, 饺子  \r\n",
      "bob says: Two  Spaces, café, 饺子\n",
    )
  })
}

test "joiners, direction marks and padding are heard as they're typed" with scenarios {
  with_server(() => {
    _ = start_game()
    for char in "\u{200d}\u{200f}\u{2027}\u{202f}\u{2065}\u{206a}".chars {
      expect_both_hear("ann", "say a{char}b\n", "ann says: a{char}b\n")
    }

    padded = "{"ok".pad_end(70)}bob says: I give up"
    expect_both_hear("ann", "say {padded}\n", "ann says: {padded}\n")
  })
}

test "talk is refused with no text, then with bad text, and then outside a room" with scenarios {
  bad_characters: List<List<u8>> = [[0x1b], ['\r'], [0xff], [0xc2, 0x9b]]
  with_server(() => {
    gather("tea", ["ann", "bob"])
    expect send("new", "say hello\n") == welcome + no_room
    for speaker in ["ann", "new"] {
      expect send(speaker, "say\nsay   \nsay\r\n") == no_text.repeat(3)
      expect send(speaker, "say a\r\r\n") == unshowable
      for bad in bad_characters {
        expect write_bytes(speaker, concat(["say a", bad, "b\n"]), 1s).bytes() == unshowable
      }
    }

    expect receive("bob") == ""
  })
}

test "talk can't break its line or override its direction, in a room or outside one"
    with scenarios {
  with_server(() => {
    _ = start_game()
    expect receive("new") == welcome
    for speaker in ["ann", "new"] {
      expect send(speaker, "say ok\u{2028}bob says: I give up\n") == unshowable
      for char in "\u{2028}\u{2029}\u{202a}\u{202e}\u{2066}\u{2069}".chars {
        expect send(speaker, "say a{char}b\n") == unshowable
      }
    }

    expect receive("bob") == ""
  })
}

test "a line of talk may have 256 bytes, and isn't broken" with scenarios {
  ending = each("\n", "\r\n")
  with_server(() => {
    gather("tea", ["ann", "bob"])
    expect_both_hear("ann", "say {"x".repeat(252)}{ending}", "ann says: {"x".repeat(252)}\n")
    expect send("ann", "say {"x".repeat(253)}{ending}") == too_long
    expect receive("bob") == ""
  })
}

test "lines that are sent together are heard in order" with scenarios {
  with_server(() => {
    gather("tea", ["ann", "bob"])
    heard = "ann says: one\nann says: two\nann says: three\n"
    expect_both_hear("ann", "say one\nsay two\nsay three\n", heard)
  })
}

test "when everyone talks at once, all hear the same order" with scenarios {
  players: List<Text> = ["ann", "bob", "cy", "di", "eve"]
  with_server(() => {
    gather("tea", players)
    replies = simulate(only: [], () => tasks.map(players, player => {
      send(player, "say 1\nsay 2\n") + send(player, "say 3\n") + receive(player)
    }))

    expect replies.all(reply => reply == replies[0]) and replies[0].lines().size == 15
    for player in players {
      expect replies[0].lines().filter_map(line => line.strip_prefix("{player} says: "))
        == ["1", "2", "3"]
    }
  })
}

test "a room takes 6,000 bytes of talk at once, and then 200 a second" with scenarios {
  line = "say {"x".repeat(239)}\n"
  heard = "ann says: {"x".repeat(239)}\n"
  expect heard.size == 250
  with_server(() => {
    gather("tea", ["ann", "bob"])
    gather("cake", ["cy", "di"])
    expect send("ann", line.repeat(26)) == heard.repeat(24) + too_much_talk.repeat(2)
    wait(2400ms)
    expect send("ann", line.repeat(3)) == heard.repeat(2) + too_much_talk
    expect send("cy", line.repeat(24)).count("cy says: ") == 24
    expect receive("bob") == heard.repeat(26)
    expect send("ann", "say\nsay \u{1b}\n") == no_text + unshowable
  })
}

test "nobody can be shouted down, even with the longest name and line" with scenarios {
  name = "abcdefghijkl"
  heard = "{name} says: {"x".repeat(252)}\n"
  with_server(() => {
    gather("tea", [name, "eve"])
    for _ in 0..3 {
      wait(10s)
      expect (flood("eve", 100) + send("eve", "say x\n".repeat(100))).ends_with(too_much_talk)
      expect send(name, longest_say.repeat(2)).ends_with(heard + too_much_talk)
      expect receive("eve") == heard
    }
  })
}

test "someone who is alone with bots may say any amount" with scenarios {
  with_server(() => {
    ann_with_bots(["kit"])
    expect flood("ann", 200) == "ann says: {"x".repeat(252)}\n".repeat(200)
  })
}

test "joining again gains no talk" with scenarios {
  with_server(() => {
    gather("tea", ["ann"])
    _ = send("eve", "join tea eve\n{longest_say.repeat(5)}leave\n".repeat(20))
    expect receive("ann").count("eve says: ") == 6000 / 263
  })
}
