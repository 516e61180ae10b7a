// A person's time for a turn, and what happens once they're away. A bot's time is in bots.tests.
import tasks
import server/scenarios { checkpoint, wait, write_bytes }
import ../deal { PlayerCount }
import ../main { with_server }
import ./helpers {
  ann_with_bots, await_timeout, expect_both_hear, first_discard, gather, heard_ms, receive, send,
  send_to_room, sit_out_game, start_game,
}
import ./replies { warning }

test "a silent player discards after three minutes, and each turn has its own time" with scenarios {
  with_server(() => {
    _ = start_game()
    wait(170s)
    expect send("ann", "invite hana hana\nlook\n").ends_with("Your turn.\n")
    expect receive("bob") == ""
    wait(10s)
    expect receive("bob").starts_with("\nann is out of time.\nann discards a swap.\n")
    wait(170s)
    expect send("bob", "discard save\n").starts_with("\nbob discards a save.\n")
  })
}

test "a turn's time starts again if someone leaves, but not for anything else" with scenarios {
  with_server(() => {
    gather("tea", ["ann", "bob", "cy"])
    _ = send("ann", "start\n")
    wait(170s)
    _ = send("cy", "leave\n")
    wait(170s)
    expect not send("bob", "look\nhelp\nstart\nswap\n").contains("out of time")
    _ = send("cy", "join tea cy\n")
    wait(11s)
    expect receive("bob").starts_with("\nann is out of time.\n")
  })
}

test "talk changes no board, and no turn's time" with scenarios {
  with_server(() => {
    gather("tea", ["ann", "bob"])
    started_ms = checkpoint().at
    _ = send("ann", "start\n")
    _ = receive("bob")
    boards = [send("ann", "look\n"), send("bob", "look\n")]
    wait(1m)
    expect_both_hear("bob", "say Your go\n", "bob says: Your go\n")
    wait(1m)
    expect_both_hear("ann", "say swap\n", "ann says: swap\n")
    expect [send("ann", "look\n"), send("bob", "look\n")] == boards

    expect write_bytes("bob", "", 3m).bytes().starts_with("\nann is out of time.\n")
    expect 180_000 <= heard_ms() - started_ms <= 181_000
  })
}

test "a game in which everyone is silent still ends" with scenarios {
  with_server(() => {
    _ = start_game()
    wait(90m)
    expect receive("ann").contains("Game over.")
  })
}

// Ann runs out of time on her first turn, and Bob takes two minutes over his. Returns when her
// second turn began.
fn ann_walks_away() -> Int {
  gather("tea", ["ann", "bob"])
  started_ms = checkpoint().at
  _ = send("ann", "start\n")
  _ = receive("bob")
  for heard in [await_timeout("ann", started_ms, 3m), receive("bob")] {
    expect heard.starts_with("\nann is out of time.\nann discards a swap.\n")
    expect not heard.contains(warning)
  }

  wait(2m)
  bob_discards("swap", "Your turn.\n{warning}")
}

// Expects that Ann's board then ends like this, and returns when her turn began.
fn bob_discards(card: Str, anns_ending: Str) -> Int {
  began_ms = checkpoint().at
  reply = send("bob", "discard {card}\n")
  expect reply.contains("\nbob discards a {card}.\n") and reply.ends_with("Waiting for ann.\n")
  expect receive("ann").ends_with(anns_ending)
  began_ms
}

test "a player who has run out of time is warned, and has 20 seconds" with scenarios {
  with_server(() => {
    began_ms = ann_walks_away()
    for heard in [await_timeout("ann", began_ms, 20s), receive("bob")] {
      expect heard.starts_with("\nann is out of time.\nann discards a save.\n")
    }
  })
}

test "a look gives back the 3 minutes, until they run out again" with scenarios {
  with_server(() => {
    second_ms = ann_walks_away()
    wait(10s)
    expect send("ann", "look\n").ends_with("Your turn.\n")
    _ = await_timeout("ann", second_ms, 3m)
    third_ms = bob_discards("save", "Your turn.\n{warning}")
    _ = await_timeout("ann", third_ms, 20s)
  })
}

test "a look during a rival's turn brings a player back" with scenarios {
  with_server(() => {
    _ = start_game()
    wait(181s)
    expect send("ann", "look\n").starts_with("\nann is out of time.\n")
    began_ms = bob_discards("swap", "Your turn.\n")
    _ = await_timeout("ann", began_ms, 3m)
  })
}

test "talk, help and a refused move don't bring a player back" with scenarios {
  with_server(() => {
    began_ms = ann_walks_away()
    wait(10s)
    replies = send("ann", "say Back!\nhelp\ndiscard lamb\ninvite hana hana\nrules\nstart\n\n")
    expect replies.count("No: ") == 3
    _ = await_timeout("ann", began_ms, 20s)
  })
}

test "a move that's accepted brings a player back" with scenarios {
  with_server(() => {
    _ = ann_walks_away()
    wait(10s)
    expect send("ann", "discard save\n").starts_with("\nann discards a save.\n")
    third_ms = bob_discards("save", "Your turn.\n")
    _ = await_timeout("ann", third_ms, 3m)
  })
}

test "an away player's time starts again if someone leaves" with scenarios {
  (line, limit) = each(("", 20s), ("look\n", 3m))
  with_server(() => {
    gather("tea", ["ann", "bob", "cy"])
    _ = send("ann", "start\n")
    wait(181s)
    _ = send("bob", "discard swap\n")
    _ = send("cy", "discard swap\n")
    expect receive("ann").ends_with("Your turn.\n{warning}")
    wait(15s)
    _ = send("ann", line)

    left_ms = checkpoint().at
    _ = send("cy", "leave\n")
    expect receive("ann").ends_with(if line == "" { warning } else { "Your turn.\n" })
    _ = await_timeout("ann", left_ms, limit)
  })
}

test "an away player who is left alone wins, and isn't warned again" with scenarios {
  with_server(() => {
    _ = ann_walks_away()
    _ = send("bob", "leave\n")
    expect receive("ann") == """

      bob leaves. Here: ann.

      Game over. Scores: ann 0, bob 0. ann wins!
      To play again, type: start

      """
  })
}

test "a game with a silent player takes under 7 minutes, and the next starts afresh"
    with scenarios {
  with_server(() => {
    ann_with_bots(["kit"])
    first_ms = checkpoint().at
    heard = sit_out_game("ann", "start\n")
    expect Duration.from_ms(checkpoint().at - first_ms) < 7m
    expect heard.count("ann is out of time.") == 9 and heard.count(warning) == 8
    expect heard.contains("Game over. Scores: ann 0, kit 13. kit wins!\n")

    second_ms = checkpoint().at
    expect send("ann", "start\n").ends_with("Your turn.\n")
    _ = await_timeout("ann", second_ms, 3m)
  })
}

test "silent players cost one full turn and then 20 seconds each, and the rest keep 3 minutes" (
  seed: Int,
  player_count: PlayerCount,
  is_silent: [Bool; 5],
) with scenarios {
  with_server(seed, () => {
    players = List.filled_by(player_count, seat => "p{seat}")
    gather("tea", players)
    var heard = send_to_room(players, "p0", "start\n")
    var has_had_turn = List.filled(player_count, false)
    while heard.find_where(text => text.contains("\nYour turn.\n")) is some(seat) {
      began_ms = heard_ms()
      if is_silent[seat] {
        limit = if has_had_turn[seat] { 20s } else { 3m }
        heard = tasks.map(players, player => await_timeout(player, began_ms, limit))
      } else {
        wait(179s)
        heard = send_to_room(players, players[seat], first_discard(heard[seat]))
        expect heard.all(text => text.starts_with("\n{players[seat]} discards "))
      }

      has_had_turn[seat] = true
    }

    expect heard.all(text => text.contains("Game over."))
  })
}
