// Who gets a seat in a room, people and bots alike, and when the room closes.
import random
import tasks
import server/scenarios { checkpoint, close, wait, write_bytes }
import ../main { with_server }
import ./helpers {
  ann_with_bots, await_bot, expect_room_closed, gather, heard_ms, is_bot, is_undisturbed, receive,
  roll_call, send, sit_out_game, start_game,
}
import ./replies {
  mid_game, name_taken, no_game, no_room, no_such_bot, room_full, too_few, too_many_joins, welcome,
}

test "a room hears who comes and goes, and other rooms don't" with scenarios {
  with_server(() => {
    gather("cake", ["cy"])
    expect send("ann", "join tea Ann\r\n") == welcome + "ann joins tea. Here: ann.\n"
    expect send("bob", "join tea bob\n")
      == welcome + "bob joins tea. Here: ann, bob. When all are here, type: start\n"
    expect receive("ann") == "bob joins tea. Here: ann, bob. When all are here, type: start\n"
    expect send("bob", "join cake bob\n") == "No: You're already in a room.\n"
    expect send("bob", "leave\n") == "You leave tea.\n"
    expect receive("ann") == "bob leaves. Here: ann.\n"
    expect send("bob", "leave\n") == no_room
    expect receive("cy") == ""
  })
}

test "a name is held until its connection ends" with scenarios {
  with_server(() => {
    gather("tea", ["ann", "bob"])
    expect send("other", "join tea BOB\n") == welcome + name_taken
    close("bob")
    expect receive("ann") == "bob leaves. Here: ann.\n"
    expect send("other", "join tea bob\n")
      == "bob joins tea. Here: ann, bob. When all are here, type: start\n"

    reply = write_bytes("other", "quit\n", 1s)
    expect reply.bytes() == "Goodbye.\n" and reply.is_closed()
    expect receive("ann").ends_with("bob leaves. Here: ann.\n")
  })
}

test "of six who join at once, five get a seat" with scenarios {
  with_server(() => {
    replies = simulate(only: [], () => tasks.map_index(6, i => send("p{i}", "join tea p{i}\n")))
    expect replies.count(reply => reply.contains("joins tea")) == 5
    expect replies.count(reply => reply.ends_with(room_full)) == 1
  })
}

test "a game needs two players, and then its room is closed" with scenarios {
  with_server(() => {
    gather("cake", ["cy"])
    expect send("cy", "start\n") == too_few
    expect send("cy", "swap\nlook\n") == no_game.repeat(2)
    _ = start_game()
    expect send("bob", "start\n") == "No: The game has already started.\n"
    expect send("cy", "leave\njoin tea cy\n").ends_with(mid_game)
  })
}

test "a room takes 20 joins at once, and then one a second" with scenarios {
  with_server(() => {
    gather("tea", ["ann"])
    replies = tasks.map_index(4, i => send("p{i}", "join tea p{i}\nleave\n".repeat(5)))
    expect replies.all(reply => reply.count("You leave tea.") == 5)
    expect send("bob", "join tea bob\n") == welcome + too_many_joins
    expect send("cy", "join cake cy\n") == welcome + "cy joins cake. Here: cy.\n"
    wait(1s)
    expect send("bob", "join tea bob\n").starts_with("bob joins tea.")
  })
}

test "a bot is seated as a person would be, and marked in every list" with scenarios {
  with_server(() => {
    expect send("bob", "bot kit\n") == welcome + no_room
    gather("tea", ["ann"])
    expect send("ann", "start\n") == too_few
    expect send("ann", "bot Kit\n")
      == "ann seats kit, a bot. Here: ann, kit (bot). When all are here, type: start\n"
    expect send("ann", "bot kit\nbot ann\n") == name_taken.repeat(2)
    expect send("ann", "bot\nbot max zed\n") == "No: Type: bot NAME\n".repeat(2)
    expect send("ann", "help\n").contains("\n  bot NAME ")

    expect send("bob", "join tea bob\nbot max\n") == """
      bob joins tea. Here: ann, kit (bot), bob. When all are here, type: start
      bob seats max, a bot. Here: ann, kit (bot), bob, max (bot). When all are here, type: start

      """
    _ = send("ann", "leave\n")
    expect receive("bob") == "ann leaves. Here: kit (bot), bob, max (bot).\n"
    _ = send("bob", "start\n")
    expect send("bob", "bot zed\n") == mid_game
  })
}

test "anyone in its room may dismiss a bot, but not a person" with scenarios {
  with_server(() => {
    ann_with_bots(["kit"])
    expect send("bob", "dismiss kit\n") == welcome + no_room
    expect send("ann", "dismiss ann\ndismiss max\ndismiss k!t\n") == no_such_bot.repeat(3)
    expect send("ann", "dismiss\ndismiss kit now\n") == "No: Type: dismiss NAME\n".repeat(2)
    expect send("ann", "help\n").contains("\n  dismiss NAME ")
    expect send("ann", "dismiss kit\n") == "ann dismisses kit. Here: ann.\n"

    _ = send("ann", "bot kit\n")
    gather("tea", ["bob"])
    expect send("bob", "dismiss KIT\n") == "bob dismisses kit. Here: ann, bob.\n"
    expect receive("ann").ends_with("\nbob dismisses kit. Here: ann, bob.\n")
  })
}

test "seating a bot counts toward a room's limit on joins" with scenarios {
  with_server(() => {
    seated = "ann seats kit, a bot. Here: ann, kit (bot). When all are here, type: start\n"
    expect send("ann", "join tea ann\n" + "bot kit\ndismiss kit\n".repeat(25))
      == welcome
        + "ann joins tea. Here: ann.\n"
        + "{seated}ann dismisses kit. Here: ann.\n".repeat(19)
        + (too_many_joins + no_such_bot).repeat(6)
  })
}

test "a person who joins a full room takes the place of its newest bot" with scenarios {
  with_server(() => {
    ann_with_bots(["b1", "b2", "b3", "b4"])
    expect send("ann", "bot b5\n") == room_full
    expect send("bob", "join tea b4\n") == welcome + name_taken
    expect receive("ann") == ""

    joined = "bob joins tea. Here: ann, b1 (bot), b2 (bot), b3 (bot), bob. "
      + "When all are here, type: start\n"
    expect send("bob", "join tea bob\n") == joined
    expect receive("ann") == "b4 gives up its seat.\n" + joined
    expect send("cy", "join tea cy\n").contains("Here: ann, b1 (bot), b2 (bot), bob, cy.")
  })
}

test "no bot gives up its seat during a game, or for a join that's over the limit" with scenarios {
  (lines, refusal) =
    each(("start\n", mid_game), ("dismiss b4\nbot b4\n".repeat(15), too_many_joins))
  with_server(() => {
    _ = send("ann", "join tea ann\nbot b1\nbot b2\nbot b3\nbot b4\n{lines}")
    expect send("bob", "join tea bob\n") == welcome + refusal
    expect is_undisturbed("ann")
    expect send("ann", "bot b5\n") == if refusal == mid_game { mid_game } else { room_full }
  })
}

test "of five who join a room of bots at once, four get a seat" with scenarios {
  with_server(() => {
    ann_with_bots(["b1", "b2", "b3", "b4"])
    replies = simulate(only: [], () => tasks.map_index(5, i => send("p{i}", "join tea p{i}\n")))
    expect replies.count(reply => reply.contains("joins tea")) == 4
    expect replies.count(reply => reply == welcome + room_full) == 1
    expect receive("ann").lines().filter_map(line => line.strip_suffix(" gives up its seat."))
      == ["b4", "b3", "b2", "b1"]
  })
}

test "bots stay for the next game" with scenarios {
  with_server(() => {
    ann_with_bots(["kit"])
    expect sit_out_game("ann", "start\n") == sit_out_game("ann", "start\n")
  })
}

test "a room closes with its last person, however they go, and so does any game" with scenarios {
  opening = each("", "start\n", "start\ndiscard swap\n")
  parting: Text? = each("leave\n", "quit\n", none)
  with_server(() => {
    ann_with_bots(["kit", "max"])
    _ = send("ann", opening)
    if parting is some(line) { _ = send("ann", line) } else { close("ann") }
    wait(100ms)
    expect_room_closed("kit")
    wait(10m)
    expect is_undisturbed("new")
  })
}

test "a game with bots goes on until its last person has gone" with scenarios {
  with_server(() => {
    ann_with_bots(["kit", "max"])
    gather("tea", ["bob"])
    _ = send("ann", "start\n")
    expect send("ann", "bot zed\ndismiss kit\n") == mid_game.repeat(2)
    _ = receive("bob")

    left_ms = checkpoint().at
    _ = send("ann", "leave\n")
    expect receive("bob").starts_with("\nann leaves. Here: kit (bot), max (bot), bob.\n")
    expect await_bot("bob", left_ms).starts_with("\nkit ")
    by_max = await_bot("bob", heard_ms())
    expect by_max.starts_with("\nmax ") and by_max.ends_with("Your turn.\n")

    close("bob")
    wait(100ms)
    expect_room_closed("kit")
  })
}

type SeatingStep = join | leave | bot | dismiss

// Takes a person's step in a plain list of a room's members. Returns the roll call that the room
// should hear, or none if the step should be refused.
fn take_step(edit seats: List<Text>, person: Text, step: SeatingStep, bot_name: Text) -> Text? {
  if seats.has(person) == (step is :join) { return none }
  match step {
    :join => {
      if seats.size == 5 {
        _ = seats.remove(try seats.find_last_where(name => is_bot(name)))
      }

      seats.push(person)
    }
    :leave => seats.retain(name => name != person)
    :bot if seats.size == 5 or seats.has(bot_name) => return none
    :bot => seats.push(bot_name)
    :dismiss => _ = seats.remove(try seats.find(bot_name))
  }

  if seats.all(name => is_bot(name)) { seats.clear() }
  roll_call(seats)
}

test "whoever comes and goes, a room holds just whom it should, and never only bots" (seed: Int)
    with scenarios {
  with_server(() => {
    var rng = random.new(seed), seats = List<Text>()
    for _ in 0..40 {
      wait(1s)
      person = "p{rng.below(3)}"
      bot_name = "b{rng.below(5)}"
      step = [SeatingStep.join, :join, :leave, :bot, :bot, :bot, :dismiss][rng.below(7)]
      reply = send(person, match step {
        :join => "join tea {person}\n"
        :leave => "leave\n"
        :bot | :dismiss => "{step.name} {bot_name}\n"
      })

      here = take_step(edit seats, person, step, bot_name)
      expect reply.contains("No: ") == (here is none)
      for name in seats.filter(name => not is_bot(name)) {
        heard = if name == person { reply } else { receive(name) }
        expect if here is some(list) { heard.contains(list) } else { name == person or heard == "" }
      }
    }
  })
}
