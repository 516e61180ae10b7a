// When a silent connection is closed.
import tasks
import server/scenarios { checkpoint, wait, write_bytes }
import ../main { with_server }
import ./helpers {
  ann_with_bots, expect_both_hear, expect_room_closed, gather, is_closed_for_silence,
  is_undisturbed, receive, send, sit_out_game,
}
import ./replies { silence_goodbye, welcome }

test "only a client without a seat is dropped for ten minutes of silence" with scenarios {
  with_server(() => {
    gather("tea", ["ann"])
    expect receive("idler") == welcome
    wait(11m)
    expect receive("idler") == silence_goodbye
    expect send("ann", "leave\n") == "You leave tea.\n"
  })
}

test "an hour of silence in a room ends the connection, and frees its name" with scenarios {
  with_server(() => {
    gather("tea", ["ann"])
    wait(59m)
    expect is_undisturbed("ann")
    wait(2m)
    expect is_closed_for_silence("ann")
    expect send("other", "join tea ann\n") == welcome + "ann joins tea. Here: ann.\n"
  })
}

test "a blank line starts the hour again, but hearing others come and go doesn't" with scenarios {
  with_server(() => {
    gather("tea", ["ann"])
    wait(30m)
    gather("tea", ["bob"])
    wait(30m)
    expect is_closed_for_silence("ann")
    expect receive("bob") == "ann leaves. Here: bob.\n"
    wait(20m)
    expect send("bob", "\n") == ""
    wait(50m)
    expect is_undisturbed("bob")
  })
}

test "talking starts the speaker's hour again, but not a listener's" with scenarios {
  with_server(() => {
    gather("tea", ["ann", "bob"])
    wait(50m)
    expect_both_hear("ann", "say Still there?\n", "ann says: Still there?\n")
    wait(10m)
    expect is_closed_for_silence("bob")
    expect receive("ann") == "bob leaves. Here: ann.\n"
    wait(49m)
    expect is_undisturbed("ann")
  })
}

test "silent players stay for their whole game, and for an hour after it" with scenarios {
  with_server(() => {
    gather("tea", ["ann"])
    wait(59m)
    _ = send("bob", "join tea bob\nstart\n")
    for player in ["ann", "bob"] {
      heard = sit_out_game(player, "")
      expect heard.contains("Day 2 is over") and heard.contains("Game over.")
    }

    wait(59m)
    expect is_undisturbed("ann") and is_undisturbed("bob")
    wait(2m)
    expect is_closed_for_silence("ann") and is_closed_for_silence("bob")
  })
}

test "bots are never closed for silence, but go when the last person is" with scenarios {
  with_server(() => {
    ann_with_bots(["kit"])
    wait(50m)
    gather("tea", ["bob"])
    wait(59m)
    expect receive("bob") == "ann leaves. Here: kit (bot), bob.\n"
    wait(2m)
    expect is_closed_for_silence("bob")
    expect_room_closed("kit")
  })
}

test "a bot beats a silent player, who still has an hour after the game" with scenarios {
  with_server(() => {
    ann_with_bots(["kit"])
    heard = sit_out_game("ann", "start\n")
    expect heard.contains("Day 2 is over") and heard.contains("kit wins!")
    expect not heard.contains("kit is out of time")
    wait(59m)
    expect is_undisturbed("ann")
    wait(2m)
    expect is_closed_for_silence("ann")
    expect_room_closed("kit")
  })
}

table Typing   | text: Str {
  start        | "start\n"
  leave        | "leave\n"
  join         | "join tea NAME\n"
  blank        | "\n"
  unknown      | "hlep\n"
  misused      | "save\n"
  overlong     | "LONG\n"
  part_of_line | "x"
  part_of_long | "LONG"
}

table Pause    | time: Duration {
  moment       | 2s
  under_ten    | 9m
  half_an_hour | 31m
  under_hour   | 59m
}

// A client that works out, from just what it types and is told, when it should be cut off.
type Idler {
  name: Text,
  silent_since_ms: Int,
  place: IdlerPlace = :outside,
  is_closed: Bool = false,
}

type IdlerPlace = outside | in_room | in_game

fn Idler.type_and_pause(edit self, typing: Typing, pause: Duration) {
  if @is_closed { return }
  text = typing.text.replace("NAME", @name).replace("LONG", "x".repeat(300))
  typed_ms = checkpoint().at
  @hear(write_bytes(@name, text, 100ms))
  if text.ends_with("\n") or @place is :outside { @silent_since_ms = typed_ms }
  @listen(pause)
}

fn Idler.listen(edit self, time: Duration) {
  until_ms = checkpoint().at + time.ms()
  while not @is_closed and checkpoint().at < until_ms {
    @hear(write_bytes(@name, "", Duration.from_ms(until_ms - checkpoint().at)))
  }
}

fn Idler.hear(edit self, reply: scenarios.Reply) {
  text = reply.bytes().utf8_lossy()
  if @time_left() is some(left) { expect left > -2s }
  for line in text.lines() {
    if line.starts_with("{@name} joins") { @place = :in_room }
    if line.contains("starts the game") { @place = :in_game }
    if line.starts_with("Game over.") or line.starts_with("You leave") {
      @place = if line.starts_with("You leave") { :outside } else { :in_room }
      @silent_since_ms = checkpoint().at
    }
  }

  @is_closed = reply.is_closed()
  if @is_closed {
    expect text.ends_with(silence_goodbye) and @time_left() is some(left) and left < 1s
  }
}

fn Idler.time_left(self) -> Duration? {
  silence = Duration.from_ms(checkpoint().at - @silent_since_ms)
  match @place {
    :outside => 10m - silence
    :in_room => 1h - silence
    :in_game => none
  }
}

test "whatever clients type, each is cut off just when its silence has lasted too long" (
  scripts: [List<(Typing, Pause)>; 3],
) with scenarios {
  with_server(() => {
    _ = tasks.map_index(scripts.size, i => {
      var idler = Idler { name: "p{i}", silent_since_ms: checkpoint().at }
      idler.type_and_pause(:join, 1s)
      for (typing, pause) in scripts[i].first_items(4) { idler.type_and_pause(typing, pause.time) }
      idler.listen(24h)
      expect idler.is_closed
    })
  })
}
