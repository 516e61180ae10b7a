// A move that's sent twice.
import random
import tasks
import server/scenarios { checkpoint, wait, write_bytes }
import ../deal { PlayerCount }
import ../game { Game }
import ../main { with_server }
import ../story
import ./helpers { gather, parse_move, random_move, receive, send, send_to_room, start_game }
import ./replies { just_made, not_a_command, not_your_turn, too_long }

// Plays until Bob's move will end day 1. He opens day 2, so the turn after that is his too.
fn with_bob_to_end_day(scenario: fn()) {
  with_server(seed: 3, () => {
    _ = start_game()
    for turn, card in ["invite", "invite", "save", "save", "swap", "save", "save"] {
      (mover, other) = if turn % 2 == 0 { ("ann", "bob") } else { ("bob", "ann") }
      expect send(mover, "discard {card}\n").starts_with("\n{mover} discards ")
      _ = receive(other)
    }

    scenario()
  })
}

test "a move that's sent twice at a day's end is played once" with scenarios {
  with_bob_to_end_day(() => {
    to_bob = send("bob", "discard invite\nDISCARD  invite\n")
    to_ann = receive("ann")
    expect to_ann.count("bob discards an invite.") == 1 and not to_ann.contains("No: ")
    expect to_ann.contains("Day 1 is over, and the carts pack up.")
    expect to_bob.count("bob discards an invite.") == 1 and to_bob.ends_with(just_made)

    shown = send("bob", "look\n")
    expect shown.starts_with("Day 2 of 2. Scores: ann 2, bob 4\n")
    expect shown.lines()[3][4..].starts_with("Fen ")
    expect shown.ends_with("Your cards: invite, swap, swap.\nYour turn.\n")
    wait(3s)
    expect send("bob", "discard invite\n")
      .starts_with("\nbob discards an invite.\n  Cart A: Fen buys pork.")
  })
}

test "a repeat is refused for 2 seconds, which a refusal doesn't extend" with scenarios {
  with_bob_to_end_day(() => {
    moved_ms = checkpoint().at
    _ = send("bob", "discard invite\n")
    wait(Duration.from_ms(moved_ms + 1950 - checkpoint().at))
    expect send("bob", "discard invite\n") == just_made
    expect send("bob", "discard invite\n").starts_with("\nbob discards an invite.\n")
  })
}

test "someone's leaving neither ends nor extends the 2 seconds" with scenarios {
  players: List<Text> = ["ann", "bob", "cy"]
  with_server(() => {
    gather("tea", players)
    _ = send("ann", "start\n")
    for turn in 0..7 {
      _ = send(players[turn % 3], "discard {if turn < 5 { "invite" } else { "save" }}\n")
    }

    expect send("bob", "discard save\n").contains("Day 1 is over")
    wait(1s)
    _ = send("cy", "leave\n")
    expect send("bob", "discard save\n").ends_with("Your turn.\n{just_made}")
    wait(700ms)
    expect send("bob", "discard save\n").starts_with("\nbob discards a save.\n")
  })
}

test "two different moves that are sent together are both played" with scenarios {
  with_bob_to_end_day(() => {
    heard = send("bob", "discard invite\ndiscard swap\n")
    expect heard.starts_with("\nbob discards an invite.\n")
    expect heard.contains("\nbob discards a swap.\n  Cart A: Fen buys pork.")
  })
}

test "using a card repeats using it, but doesn't repeat discarding it" with scenarios {
  first = each("discard swap", "swap")
  with_bob_to_end_day(() => {
    heard = send("bob", "{first}\nswap\n")
    day_two = heard.cut_text("Day 1 is over, and the carts pack up.").1 else panic("no day's end")
    if first == "swap" {
      expect day_two.ends_with("Your turn.\n{just_made}")
    } else {
      expect day_two.contains("\nbob swaps the tails at the crossing.\n  Cart A: Fen buys pork.")
    }
  })
}

test "within a day, a repeat is out of turn, and the next player may make that move"
    with scenarios {
  with_server(() => {
    _ = start_game()
    heard = send("ann", "discard swap\ndiscard swap\n")
    expect heard.count("ann discards a swap.") == 1 and heard.ends_with(not_your_turn)
    expect send("bob", "discard swap\n").contains("\nbob discards a swap.\n")
  })
}

test "any move that's sent twice in one go is played once, however it's spelled" (
  seed: Int,
  player_count: PlayerCount,
) with scenarios {
  with_server(seed, () => {
    var rng = random.stream(seed, 1), played = Game(seed, player_count)
    players = List.filled_by(player_count, seat => "p{seat}")
    gather("tea", players)
    _ = send_to_room(players, "p0", "start\n")
    while played.turn is some(seat) {
      line = random_move(played.view(seat), edit rng)
      turn = played.play(seat, parse_move(line)) catch _ { continue }
      again = if rng.below(2) == 0 { line } else { " {line.upper_ascii().replace(" ", "\t ")} \r" }
      for player in [players[seat]] + players.filter(other => other != players[seat]) {
        is_mover = player == players[seat]
        heard = send(player, if is_mover { "{line}\n{again}\n" } else { "" })
        expect heard.starts_with("\n{story.of_turn(turn, players)}\n\n")
        expect heard.count("\n{players[seat]} ") == 1 and heard.count("No: ") == Int(is_mover)
      }

      wait(2s)
    }
  })
}

// If Bob's move came between Ann's two, it would be her turn again, and she has another save.
test "a move that's sent twice is played once, even if a rival moves at the same time"
    with scenarios {
  again = each("discard save\n", " Discard\tSAVE \r\n")
  with_server(() => {
    _ = start_game()
    replies = simulate(only: [], () => tasks.map(["ann", "bob"], player => {
      send(player, if player == "ann" { "discard save\n{again}" } else { "discard swap\n" })
        + receive(player)
    }))

    expect replies.all(reply => reply.count("ann discards a save.") == 1)
    expect replies[0].count(not_your_turn) == 1
  })
}

test "a repeat is held to the size of any other line, and is run only once it's whole"
    with scenarios {
  (again, rest, refusal) = each(
    ("{"discard save".pad_end(256)}\r\n", "", not_your_turn),
    ("{"discard save".pad_end(257)}\n", "", too_long),
    ("discard save", " now\n", "No: Type: discard swap, discard save or discard invite\n"),
  )
  with_server(() => {
    _ = start_game()
    heard = send("ann", "discard save\n{again}") + send("ann", rest)
    expect heard.ends_with("Waiting for bob.\n{refusal}")
  })
}

test "lines that arrive with a move are each run once, in order, and none after a quit"
    with scenarios {
  with_server(() => {
    _ = start_game()
    lines = "discard save\nsay 1\nswap\nswap\nswap\n\nswap\nhlep\nswap\nquit\nsay 2\n"
    reply = write_bytes("ann", lines, 1s)
    refusals = not_your_turn.repeat(4) + not_a_command + not_your_turn
    expect reply.bytes().ends_with("Waiting for bob.\nann says: 1\n{refusals}Goodbye.\n")
    expect reply.is_closed()
    expect not receive("bob").contains("ann says: 2")
  })
}

// Their replies are more than an outbox holds, so they have to be sent as the lines are read.
test "every move of a long burst is answered, whether or not it's a repeat" with scenarios {
  pair = each("swap\nswap\n", "swap\ndiscard swap\n")
  with_server(() => {
    _ = start_game()
    expect send("bob", pair.repeat(2000)) == not_your_turn.repeat(4000)
  })
}
