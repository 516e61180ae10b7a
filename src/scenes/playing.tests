// What players are shown and told in a game.
import tasks
import server/scenarios { close, wait }
import ../main { with_server }
import ./helpers { first_discard, gather, receive, send, send_to_room, start_game }
import ./replies { not_your_turn }

fn starred(board: Str) -> List<Text> {
  board.words()
    .filter_map(word => word.strip_prefix("*"))
    .filter(name => name != ".")
    .map(name => Text(name))
    .sorted()
}

test "each player is shown their own relatives and stools, and no others" with scenarios {
  with_server(() => {
    _ = start_game()
    to_ann = send("ann", "save hana a4\n")
    to_bob = receive("bob")
    for text in [to_ann, to_bob] {
      expect text.starts_with("""

        ann saves place A4 for someone.
          Cart A: Gus settles for chive.
          Cart B: Xia buys shrimp.

        """)
    }

    expect starred(to_ann) == ["Arlo", "Fen", "Hana", "Yuki"]
    expect starred(to_bob) == ["Cora", "Mei", "Omar", "Wen"]
    expect to_ann.contains("[your stool, for Hana]") and to_ann.ends_with("Waiting for bob.\n")
    expect to_bob.contains("[ann's stool]") and to_bob.count("Hana") == 1
    expect to_bob.ends_with("Your cards: invite, save, swap.\nYour turn.\n")
  })
}

// Starts a game, and returns the lines above the carts on each player's board.
fn first_headings(players: [Text]) -> List<Text> {
  gather("tea", players)
  players.map(player => {
    text = send(player, if player == players[0] { "start\n" } else { "" })
    drawn = text.cut_text("type: rules\n\n").1 else panic("no board")
    Text(drawn.cut_text("\n    CART A").0)
  })
}

test "five long names have their scores on two lines" with scenarios {
  with_server(() => {
    for heading in first_headings(List.filled_by(5, seat => "abcdefghijk{seat}")) {
      expect heading == """
        Day 1 of 5. Scores: abcdefghijk0 0, abcdefghijk1 0, abcdefghijk2 0,
          abcdefghijk3 0, abcdefghijk4 0
        """
    }
  })
}

test "scores stay on one line at 80 columns, but not at 81" with scenarios {
  (last, gap) = each(("abcdefghij", " "), ("abcdefghijk", "\n  "))
  with_server(() => {
    for heading in first_headings(["abcdefghijk0", "abcdefghijk1", "abcdefghijk2", last]) {
      expect heading
        == "Day 1 of 4. Scores: abcdefghijk0 0, abcdefghijk1 0, abcdefghijk2 0,{gap}{last} 0"
    }
  })
}

test "a stool brings its guest over, and the room learns whose relatives were served"
    with scenarios {
  with_server(() => {
    _ = start_game()
    _ = send("ann", "save fen a4\n")
    _ = send("bob", "discard save\n")
    _ = send("ann", "discard swap\n")
    expect send("bob", "discard swap\n").contains("""
      bob discards a swap.
        Cart A: Fen hurries over to ann's stool.
        Cart A: Fen leaves hungry. That's ann's relative: +0.
        Cart B: Omar settles for chive. That's bob's relative: +1.
        Cart B: Mei settles for shrimp. That's bob's relative: +1.

      """)
  })
}

test "a player is told why a place can't be saved, and keeps their turn" with scenarios {
  with_server(() => {
    before = start_game()
    for (line, reason) in [
      ("save nobody a4", "No customer has that name."),
      ("save fen c4", "A place is a queue and a number, such as a4 or b6."),
      ("save fen a3", "In that queue you can save a place from 4 to 10."),
      ("save tao a4", "Tao isn't in either queue."),
    ] {
      expect send("ann", "{line}\n") == "No: {reason}\n"
    }

    expect send("ann", "look\n") == before and before.ends_with("Your turn.\n")
  })
}

test "a refused move changes nothing, and only its player hears of it" with scenarios {
  with_server(() => {
    _ = start_game()
    _ = send("ann", "discard save\n")
    _ = receive("bob")
    before = send("bob", "look\n")
    for move in ["swap", "invite ravi omar", "invite mei wen", "save mei a4", "save wen b4"] {
      expect send("bob", "{move}\n") == "No: That would separate Omar from their child Mei.\n"
    }

    expect send("ann", "discard swap\n") == not_your_turn
    expect send("bob", "look\n") == before
  })
}

test "players who act at once start one game, and take one turn" with scenarios {
  with_server(() => {
    players: List<Text> = ["ann", "bob", "cy"]
    gather("tea", players)
    replies = simulate(only: [], () => tasks.map(players, player => {
      send(player, if player == "bob" { "start\n" } else { "start\ndiscard swap\ndiscard save\n" })
        + receive(player)
    }))

    for reply in replies {
      expect reply.count("starts the game") == 1
      expect reply.count(" discards ") == 1 and reply.contains("ann discards a swap.")
    }
  })
}

// Whoever `heard` that it's their turn discards their first card. Returns what each hears next.
fn discard_on_turn(players: [Text], heard: [Text]) -> List<Text> {
  seat = heard.find_where(text => text.ends_with("Your turn.\n")) else panic("nobody's turn")
  send_to_room(players, players[seat], first_discard(heard[seat]))
}

test "a game is played to its end, and the room can play again" with scenarios {
  with_server(() => {
    var seen: List<Text> = [start_game(), ""]
    players: List<Text> = ["ann", "bob"]
    while not seen[0].contains("Game over") { seen = discard_on_turn(players, seen) }
    expect seen[0] == seen[1] and seen[0].contains("Day 2 is over")
    expect send("bob", "start\n").contains("Day 1 of 2. Scores: ann 0, bob 0\n")
  })
}

test "tied players share the win" with scenarios {
  players: List<Text> = ["ann", "bob"]
  with_server(seed: 10, () => {
    gather("tea", players)
    var heard = send_to_room(players, "ann", "start\n")
    for _ in 0..16 {
      wait(3s)
      heard = discard_on_turn(players, heard)
    }

    for text in heard {
      expect text.contains("\nGame over. Scores: ann 7, bob 7. ann and bob share the win!\n")
    }
  })
}

test "a dropped connection gives up its turn, and the last player left wins" with scenarios {
  with_server(() => {
    gather("tea", ["ann", "bob", "cy"])
    _ = send("ann", "start\n")
    close("ann")
    expect receive("bob").ends_with("Your turn.\n")
    _ = receive("cy")
    expect send("bob", "leave\n") == "You leave tea.\n"
    expect receive("cy").contains("Game over. Scores: ann 0, bob 0, cy 0. cy wins!\n")
  })
}
