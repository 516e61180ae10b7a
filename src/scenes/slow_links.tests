// Clients who read slowly or not at all, and strangers who try to flood them.
import tasks
import server/scenarios { checkpoint, close, wait, write_bytes }
import ../command { Command }
import ../main { with_server }
import ./helpers { flood, gather, longest_say, receive, send, start_game }
import ./replies { no_game }

test "a player who stops reading doesn't delay the others, and loses their seat" with scenarios {
  with_server(() => {
    gather("tea", ["ann", "deaf"])
    var heard = ""
    for _ in 0..100 {
      wait(20s)
      expect send("bob", "join tea bob\nleave\n".repeat(20)).count("You leave tea.") == 20
      heard.add(receive("ann"))
    }

    expect heard.lines().filter(line => not line.starts_with("bob ")) == ["deaf leaves. Here: ann."]
    expect heard.count("bob leaves.") == 2000
  })
}

const link_capacity = 64 << 10  // The simulated network holds this much that a client hasn't read.

test "a player who can be sent no more loses their seat within two minutes" with scenarios {
  with_server(() => {
    gather("tea", ["ann", "bob"])

    // Bob is sent all that Ann is, so she can tell when his link is full.
    var unread = 0
    while unread <= link_capacity {
      wait(1s)
      _ = send("eve", "join tea eve\nleave\n")
      heard = receive("ann")
      expect heard.ends_with("eve leaves. Here: ann, bob.\n")
      unread += heard.size
    }

    full_ms = checkpoint().at
    for _ in 0..3 {
      expect send("ann", "look\n") == no_game
      wait(10s)
    }

    expect write_bytes("ann", "", 2m).bytes().utf8_lossy() == "bob leaves. Here: ann.\n"
    expect Duration.from_ms(checkpoint().at - full_ms) <= 2m
  })
}

test "a stranger who keeps coming and going can't get a waiting player cut off" with scenarios {
  with_server(() => {
    gather("tea", ["ann"])
    _ = send("eve", "join tea eve\nstart\nleave\n".repeat(300))
    expect not receive("ann").contains("You fell too far behind.")
    expect send("ann", "leave\n") == "You leave tea.\n"
  })
}

test "a flood of talk can't get a player cut off, or cost them their turn" with scenarios {
  with_server(() => {
    _ = start_game()
    _ = flood("bob", 2000)
    expect send("ann", "discard swap\n").contains("\nann discards a swap.\n")
  })
}

// Counts what Ann is sent from now on, as if her link could carry only 40,000 bytes at once, and
// then 2,000 a second.
type SlowLink { since_ms: Int, received: Int = 0 }

fn SlowLink.new() -> SlowLink { SlowLink { since_ms: checkpoint().at } }

// Reads what has arrived, and expects that the link has kept up and is still open.
fn SlowLink.expect_to_keep_up(edit self) {
  reply = write_bytes("ann", "", 1s)
  @received += reply.bytes().size
  seconds = (checkpoint().at - @since_ms) / 1000
  expect @received <= 40_000 + 2000 * seconds and not reply.is_closed()
}

// A line of the same kind as the command, from a stranger who has it in for the room "tea".
fn line_like(kind: Command, stranger: Str) -> Text {
  match kind {
    :join(..) => "join tea {stranger}\n"
    :bot(_) => "bot b{stranger}\n"
    :dismiss(_) => "dismiss b{stranger}\n"
    :start => "start\n"
    :play(_) => "discard swap\ndiscard save\ndiscard invite\n"
    :say(_) => longest_say
    :look => "look\n"
    :leave => "leave\n"
    :rules => "rules\n"
    :help => "help\n"
    :quit => "quit\n"
  }
}

// The strangers share 600 visits, so a limit on each connection wouldn't be enough.
test "whatever strangers send, a player is sent no more than a slow link can carry" (
  visit: List<Command>,
) with scenarios {
  stranger_count = each(1, 4, 60)
  with_server(() => {
    gather("tea", ["ann"])
    var link = SlowLink()
    for _ in 0..2 {
      _ = tasks.map_index(stranger_count, i => {
        lines = visit.first_items(4).map(kind => line_like(kind, "eve{i}")).join("")
        _ = send("eve{i}", "join tea eve{i}\n{lines}leave\n".repeat(300 / stranger_count))
        close("eve{i}")
      })

      link.expect_to_keep_up()
    }
  })
}

test "talk on top of comings and goings is no more than a slow link can carry" with scenarios {
  talk = each("say x\n".repeat(60), longest_say.repeat(4))
  stayers: List<Text> = each([], ["t0", "t1", "t2"])
  visit = "join tea eve\n{if stayers.is_empty() { "start\n" } else { "" }}{talk}leave\n"
  with_server(() => {
    gather("tea", ["ann"])
    gather("tea", stayers)
    var link = SlowLink()
    for round in 0..120 {
      _ = send("eve", visit.repeat(if round == 0 { 20 } else { 2 }))
      _ = tasks.map(stayers, name => send(name, talk))
      link.expect_to_keep_up()
      wait(800ms)
    }
  })
}

// A join costs its room the most, about 1,670 bytes, when each leaver has a full board sent.
test "talk fits on a slow link even with four strangers who start games together" with scenarios {
  strangers = List.filled_by(4, i => "abcdefghijk{i}")
  with_server(() => {
    gather("tea", ["ann"])
    wait(1s)
    var link = SlowLink()
    for round in 0..40 {
      if round >= 5 { wait(3700ms) }  // The first 20 joins are used up, so they wait for four more.
      for lines in ["join tea NAME\n", "start\n{longest_say.repeat(8)}leave\n"] {
        _ = tasks.map(strangers, name => send(name, lines.replace("NAME", name)))
      }

      link.expect_to_keep_up()
    }
  })
}
