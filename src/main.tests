// These tests run the real main on a simulated network and clock.
import tasks
import server/scenarios { checkpoint, close, send_sigterm, wait, write_bytes }

const welcome = "Welcome to Two Dumpling Queues! Type: join ROOM NAME, or help\n"

fn with_server(scenario: fn()) {
  scenarios.run(main, settings: ["--listen", "127.0.0.1:8090", "--seed", "1"], scenario)
}

// Sends text on the named connection, which stays open, and returns what arrives within a second.
fn send(connection: Str, text: Str) -> Text {
  write_bytes(connection, text, 1s).bytes().utf8_lossy()
}

fn receive(connection: Str) -> Text { send(connection, "") }

// Seats each player in the room, on a connection of the same name, and reads what they're told.
fn gather(room: Str, players: [Text]) {
  for player in players { _ = send(player, "join {room} {player}\n") }
  for player in players { _ = receive(player) }
}

test "a room hears who comes and goes, and other rooms don't" with scenarios {
  with_server(() => {
    gather("cake", ["cy"])
    expect send("ann", "join tea Ann\r\n") == welcome + "ann joins tea. Here: ann.\n"
    expect send("bob", "join tea bob\n")
      == welcome + "bob joins tea. Here: ann, bob. When all are here, type: start\n"
    expect receive("ann") == "bob joins tea. Here: ann, bob. When all are here, type: start\n"
    expect send("bob", "join cake bob\n") == "No: You're already in a room.\n"
    expect send("bob", "leave\n") == "You leave tea.\n"
    expect receive("ann") == "bob leaves. Here: ann.\n"
    expect send("bob", "leave\n") == "No: You aren't in a room. Type: join ROOM NAME\n"
    expect receive("cy") == ""
  })
}

test "a name is held until its connection ends" with scenarios {
  with_server(() => {
    gather("tea", ["ann", "bob"])
    expect send("other", "join tea BOB\n") == welcome + "No: Someone in that room has that name.\n"
    close("bob")
    expect receive("ann") == "bob leaves. Here: ann.\n"
    expect send("other", "join tea bob\n")
      == "bob joins tea. Here: ann, bob. When all are here, type: start\n"

    reply = write_bytes("other", "quit\n", 1s)
    expect reply.bytes() == "Goodbye.\n" and reply.is_closed()
    expect receive("ann").ends_with("bob leaves. Here: ann.\n")
  })
}

test "of six who join at once, five get a seat" with scenarios {
  with_server(() => {
    replies = simulate(only: [], () => tasks.map_index(6, i => send("p{i}", "join tea p{i}\n")))
    expect replies.count(reply => reply.contains("joins tea")) == 5
    expect replies.count(reply => reply.ends_with("No: That room is full.\n")) == 1
  })
}

test "a player's slips are forgiven, but a stranger's protocol isn't" with scenarios {
  with_server(() => {
    gather("tea", ["ann"])
    expect send("ann", "\n  \nhlep\n") == "No: That isn't a command. Type: help\n"
    expect send("ann", "{"x".repeat(5000)}\njoin\n")
      == "No: That line is too long.\nNo: Type: join ROOM NAME\n"
    expect send("ann", "help\n").starts_with("Commands:\n")

    reply = write_bytes("mailer", "EHLO there\njoin tea bob\n", 1s)
    expect reply.is_closed()
    expect receive("ann") == ""
  })
}

test "only a client without a seat is dropped for silence" with scenarios {
  with_server(() => {
    gather("tea", ["ann"])
    expect receive("idler") == welcome
    wait(11m)
    expect receive("idler") == "You've been silent for too long. Goodbye.\n"
    expect send("ann", "leave\n") == "You leave tea.\n"
  })
}

test "a shutdown doesn't wait for a seated player" with scenarios {
  with_server(() => {
    gather("tea", ["ann"])
    since = checkpoint()
    send_sigterm()
    expect since.exit_codes() == [0]
    elapsed_ms = checkpoint().at - since.at
    expect elapsed_ms < 1000
  })
}

// With this file's seed, Ann's relatives are Hana, Fen, Arlo and Yuki, and Bob's are Cora, Wen,
// Omar and Mei. Omar is at B4, with his child Mei behind him. Returns Ann's board.
fn start_game() -> Text {
  gather("tea", ["ann", "bob"])
  _ = send("ann", "start\n")
  _ = receive("bob")
  send("ann", "look\n")
}

test "a game needs two players, and then its room is closed" with scenarios {
  with_server(() => {
    gather("cake", ["cy"])
    expect send("cy", "start\n") == "No: A game needs at least 2 players.\n"
    expect send("cy", "swap\nlook\n") == "No: There's no game yet. Type: start\n".repeat(2)
    _ = start_game()
    expect send("bob", "start\n") == "No: The game has already started.\n"
    expect send("cy", "leave\njoin tea cy\n").ends_with("That room is in the middle of a game.\n")
  })
}

test "each player is shown their own relatives and stools, and no others" with scenarios {
  with_server(() => {
    _ = start_game()
    to_ann = send("ann", "save hana a4\n")
    to_bob = receive("bob")
    for text in [to_ann, to_bob] {
      expect text.starts_with("""

        ann saves place A4 for someone.
          Cart A: Gus settles for chive.
          Cart B: Xia buys shrimp.

        """)
    }

    expect starred(to_ann) == ["Arlo", "Fen", "Hana", "Yuki"]
    expect starred(to_bob) == ["Cora", "Mei", "Omar", "Wen"]
    expect to_ann.contains("[your stool, for Hana]") and to_ann.ends_with("Waiting for bob.\n")
    expect to_bob.contains("[ann's stool]") and to_bob.count("Hana") == 1
    expect to_bob.ends_with("Your cards: invite, save, swap.\nYour turn.\n")
  })
}

fn starred(board: Str) -> List<Text> {
  board.words()
    .filter_map(word => word.strip_prefix("*"))
    .filter(name => name != ".")
    .map(name => Text(name))
    .sorted()
}

test "a refused move changes nothing, and only its player hears of it" with scenarios {
  with_server(() => {
    _ = start_game()
    _ = send("ann", "discard save\n")
    _ = receive("bob")
    before = send("bob", "look\n")
    for move in ["swap", "invite ravi omar", "invite mei wen", "save mei a4", "save wen b4"] {
      expect send("bob", "{move}\n") == "No: That would separate Omar from their child Mei.\n"
    }

    expect send("ann", "discard swap\n") == "No: It isn't your turn.\n"
    expect send("bob", "look\n") == before
  })
}

test "players who act at once start one game, and take one turn" with scenarios {
  with_server(() => {
    players: List<Text> = ["ann", "bob", "cy"]
    gather("tea", players)
    replies = simulate(only: [], () => tasks.map(players, player => {
      send(player, if player == "bob" { "start\n" } else { "start\ndiscard swap\ndiscard save\n" })
        + receive(player)
    }))

    for reply in replies {
      expect reply.count("starts the game") == 1
      expect reply.count(" discards ") == 1 and reply.contains("ann discards a swap.")
    }
  })
}

test "a game is played to its end, and the room can play again" with scenarios {
  with_server(() => {
    var seen: List<Text> = [start_game(), ""]
    players: List<Text> = ["ann", "bob"]
    while not seen[0].contains("Game over") {
      seat = seen.find_where(text => text.ends_with("Your turn.\n")) else panic("nobody's turn")
      (_, cards) = seen[seat].cut_text("Your cards: ")
      (card, _) = (cards else panic("no cards")).cut(',')
      reply = send(players[seat], "discard {card}\n")
      seen[seat] = reply
      seen[1 - seat] = receive(players[1 - seat])
    }

    expect seen[0] == seen[1] and seen[0].contains("Day 2 is over")
    expect send("bob", "start\n").contains("Day 1 of 2. Scores: ann 0, bob 0\n")
  })
}

test "a dropped connection gives up its turn, and the last player left wins" with scenarios {
  with_server(() => {
    gather("tea", ["ann", "bob", "cy"])
    _ = send("ann", "start\n")
    close("ann")
    expect receive("bob").ends_with("Your turn.\n")
    _ = receive("cy")
    expect send("bob", "leave\n") == "You leave tea.\n"
    expect receive("cy").contains("Game over. Scores: ann 0, bob 0, cy 0. cy wins!\n")
  })
}

test "a silent player discards after three minutes, and each turn has its own time" with scenarios {
  with_server(() => {
    _ = start_game()
    wait(170s)
    expect send("ann", "invite hana hana\nlook\n").ends_with("Your turn.\n")
    expect receive("bob") == ""
    wait(10s)
    expect receive("bob").starts_with("\nann is out of time.\nann discards a swap.\n")
    wait(170s)
    expect send("bob", "discard save\n").starts_with("\nbob discards a save.\n")
  })
}

test "a game in which everyone is silent still ends" with scenarios {
  with_server(() => {
    _ = start_game()
    wait(90m)
    expect receive("ann").contains("Game over.")
  })
}

test "a player who stops reading doesn't delay the others, and loses their seat" with scenarios {
  with_server(() => {
    gather("tea", ["ann", "deaf"])
    for _ in 0..100 {
      expect send("bob", "join tea bob\nleave\n".repeat(20)).count("You leave tea.") == 20
      _ = receive("ann")
    }

    wait(2m)
    expect receive("ann") == "deaf leaves. Here: ann.\n"
  })
}
