// These tests run the real main on a simulated network and clock.
import random { Rng }
import tasks
import server/scenarios { checkpoint, close, send_sigterm, wait, write_bytes }
import ./board
import ./bot
import ./command { Command }
import ./deal { PlayerCount }
import ./game { Game, Move, Seat, Turn }
import ./story
import ./scenes/helpers {
  ann_with_bots, await_bot, await_timeout, expect_both_hear, expect_room_closed, first_discard,
  flood, gather, heard_ms, is_bot, is_closed_for_silence, is_undisturbed, longest_say, parse_move,
  random_move, receive, roll_call, send, send_to_room, sit_out_game, start_game,
}
import ./scenes/replies {
  just_made, mid_game, name_taken, no_game, no_room, no_such_bot, no_text, not_a_command,
  not_your_turn, room_full, silence_goodbye, too_few, too_long, too_many_joins, too_much_talk,
  unshowable, warning, welcome,
}

// Runs the scene against a new server. With no seed, each of its games is dealt at random.
pub fn with_server(seed: Int? = 1, scene: fn()) {
  var settings: List<Text> = ["--listen", "127.0.0.1:8090"]
  if seed is some(number) { settings.append(["--seed", "{number}"]) }
  scenarios.run(main, settings: settings, scene)
}

test "a room hears who comes and goes, and other rooms don't" with scenarios {
  with_server(() => {
    gather("cake", ["cy"])
    expect send("ann", "join tea Ann\r\n") == welcome + "ann joins tea. Here: ann.\n"
    expect send("bob", "join tea bob\n")
      == welcome + "bob joins tea. Here: ann, bob. When all are here, type: start\n"
    expect receive("ann") == "bob joins tea. Here: ann, bob. When all are here, type: start\n"
    expect send("bob", "join cake bob\n") == "No: You're already in a room.\n"
    expect send("bob", "leave\n") == "You leave tea.\n"
    expect receive("ann") == "bob leaves. Here: ann.\n"
    expect send("bob", "leave\n") == no_room
    expect receive("cy") == ""
  })
}

test "a name is held until its connection ends" with scenarios {
  with_server(() => {
    gather("tea", ["ann", "bob"])
    expect send("other", "join tea BOB\n") == welcome + name_taken
    close("bob")
    expect receive("ann") == "bob leaves. Here: ann.\n"
    expect send("other", "join tea bob\n")
      == "bob joins tea. Here: ann, bob. When all are here, type: start\n"

    reply = write_bytes("other", "quit\n", 1s)
    expect reply.bytes() == "Goodbye.\n" and reply.is_closed()
    expect receive("ann").ends_with("bob leaves. Here: ann.\n")
  })
}

test "of six who join at once, five get a seat" with scenarios {
  with_server(() => {
    replies = simulate(only: [], () => tasks.map_index(6, i => send("p{i}", "join tea p{i}\n")))
    expect replies.count(reply => reply.contains("joins tea")) == 5
    expect replies.count(reply => reply.ends_with(room_full)) == 1
  })
}

test "a player's slips are forgiven" with scenarios {
  with_server(() => {
    gather("tea", ["ann"])
    expect send("ann", "\n  \nhlep\n") == not_a_command
    expect send("ann", "{"x".repeat(5000)}\njoin\n") == too_long + "No: Type: join ROOM NAME\n"
    expect send("ann", "help\n").starts_with("Commands:\n")
  })
}

test "a newcomer's slips are forgiven too" with scenarios {
  with_server(() => {
    expect receive("ann") == welcome
    for slip in ["help me", "?", "jion den ann", "hello"] {
      expect send("ann", "{slip}\n") == not_a_command
    }

    expect send("ann", "join den ann\n") == "ann joins den. Here: ann.\n"
  })
}

test "an unknown line of up to 256 bytes is just refused, before the first command as after it" (
  junk: List<u8>,
) with scenarios {
  // No command begins like this, and nor does HTTP, TLS or STUN.
  slip = concat(["hlep?", junk.filter(byte => byte != '\n'), " ".repeat(each(0, 256))])
  line = concat([slip.first_items(256), each("\n", "\r\n")])
  with_server(() => {
    reply = write_bytes("ann", concat([line, line, "join tea ann\n", line]), 1s)
    expect reply.bytes().utf8_lossy()
      == welcome + not_a_command.repeat(2) + "ann joins tea. Here: ann.\n" + not_a_command
    expect not reply.is_closed()
  })
}

test "a line may have 256 bytes, and no more" with scenarios {
  with_server(() => {
    gather("tea", ["ann"])
    expect send("ann", "{"leave".pad_end(257)}\n") == too_long
    expect send("ann", "{"leave".pad_end(256)}\n") == "You leave tea.\n"
  })
}

test "no part of an overlong line is run, however it arrives" with scenarios {
  line = "leave".pad_start(each(257, 261, 512, 513, 517, 5000)) + each("\n", "\r\n")
  cut = each(1, 256, 257, line.size - 1)
  with_server(() => {
    gather("tea", ["ann"])
    expect send("ann", line[..cut]) == ""
    expect send("ann", line[cut..]) == too_long
    expect send("ann", "leave\n") == "You leave tea.\n"
  })
}

test "a player who is partway through an overlong line is told of their turn" with scenarios {
  with_server(() => {
    _ = start_game()
    expect send("bob", "x".repeat(300)) == ""
    _ = send("ann", "discard save\n")
    expect receive("bob").ends_with("Your turn.\n")
  })
}

test "an overlong first line is as much a stranger's protocol as a short one" with scenarios {
  with_server(() => {
    gather("tea", ["ann"])
    expect write_bytes("mailer", "EHLO {"x".repeat(300)}\njoin tea bob\n", 1s).is_closed()
    expect receive("ann") == ""
  })
}

test "nothing is run after an overlong line that comes before the first command" (junk: List<u8>)
    with scenarios {
  earlier = each("", "hello\n", "\njoin\n")
  padding = " ".repeat(each(256, 5000))
  line = concat(["?", junk.filter(byte => byte != '\n'), padding, each("\n", "\r\n")])
  with_server(() => {
    gather("tea", ["ann"])
    expect write_bytes("stranger", concat([earlier, line, "join tea bob\n"]), 1s).is_closed()
    expect receive("ann") == ""
  })
}

test "a room hears nothing of a browser, or of a newcomer whose slip is overlong" with scenarios {
  opening = each("POST / HTTP/1.1\n", "hello\n{"x".repeat(257)}\n")
  with_server(() => {
    gather("tea", ["ann"])
    expect write_bytes("stranger", "{opening}join tea bob\n", 1s).is_closed()
    expect receive("ann") == ""
  })
}

// The TLS ClientHello and the STUN request each have a newline in their length.
const browser_openings: List<List<u8>> = [
  concat(["POST / HTTP/1.1\r\n"]),
  concat(["GET /{"x".repeat(300)} HTTP/1.1\r\n"]),
  [0x16, 3, 1, 2, '\n', 1, 0, 2, 6, 3, 3],
  [0, 1, '\n', 0, 0x21, 0x12, 0xa4, 0x42],
]

test "nothing is run after an opening of HTTP, TLS or STUN, however it arrives" with scenarios {
  opening = browser_openings[each(0..browser_openings.size)]
  cut = each(0..6)
  with_server(() => {
    gather("tea", ["ann"])
    _ = write_bytes("browser", opening[..cut], 1s)
    expect write_bytes("browser", concat([opening[cut..], "\njoin tea bob\n"]), 1s).is_closed()
    expect receive("ann") == ""
  })
}

test "only a client without a seat is dropped for ten minutes of silence" with scenarios {
  with_server(() => {
    gather("tea", ["ann"])
    expect receive("idler") == welcome
    wait(11m)
    expect receive("idler") == silence_goodbye
    expect send("ann", "leave\n") == "You leave tea.\n"
  })
}

test "an hour of silence in a room ends the connection, and frees its name" with scenarios {
  with_server(() => {
    gather("tea", ["ann"])
    wait(59m)
    expect is_undisturbed("ann")
    wait(2m)
    expect is_closed_for_silence("ann")
    expect send("other", "join tea ann\n") == welcome + "ann joins tea. Here: ann.\n"
  })
}

test "a blank line starts the hour again, but hearing others come and go doesn't" with scenarios {
  with_server(() => {
    gather("tea", ["ann"])
    wait(30m)
    gather("tea", ["bob"])
    wait(30m)
    expect is_closed_for_silence("ann")
    expect receive("bob") == "ann leaves. Here: bob.\n"
    wait(20m)
    expect send("bob", "\n") == ""
    wait(50m)
    expect is_undisturbed("bob")
  })
}

test "silent players stay for their whole game, and for an hour after it" with scenarios {
  with_server(() => {
    gather("tea", ["ann"])
    wait(59m)
    _ = send("bob", "join tea bob\nstart\n")
    for player in ["ann", "bob"] {
      heard = sit_out_game(player, "")
      expect heard.contains("Day 2 is over") and heard.contains("Game over.")
    }

    wait(59m)
    expect is_undisturbed("ann") and is_undisturbed("bob")
    wait(2m)
    expect is_closed_for_silence("ann") and is_closed_for_silence("bob")
  })
}

table Typing   | text: Str {
  start        | "start\n"
  leave        | "leave\n"
  join         | "join tea NAME\n"
  blank        | "\n"
  unknown      | "hlep\n"
  misused      | "save\n"
  overlong     | "LONG\n"
  part_of_line | "x"
  part_of_long | "LONG"
}

table Pause    | time: Duration {
  moment       | 2s
  under_ten    | 9m
  half_an_hour | 31m
  under_hour   | 59m
}

// A client that works out, from just what it types and is told, when it should be cut off.
type Idler {
  name: Text,
  silent_since_ms: Int,
  place: IdlerPlace = :outside,
  is_closed: Bool = false,
}

type IdlerPlace = outside | in_room | in_game

fn Idler.type_and_pause(edit self, typing: Typing, pause: Duration) {
  if @is_closed { return }
  text = typing.text.replace("NAME", @name).replace("LONG", "x".repeat(300))
  typed_ms = checkpoint().at
  @hear(write_bytes(@name, text, 100ms))
  if text.ends_with("\n") or @place is :outside { @silent_since_ms = typed_ms }
  @listen(pause)
}

fn Idler.listen(edit self, time: Duration) {
  until_ms = checkpoint().at + time.ms()
  while not @is_closed and checkpoint().at < until_ms {
    @hear(write_bytes(@name, "", Duration.from_ms(until_ms - checkpoint().at)))
  }
}

fn Idler.hear(edit self, reply: scenarios.Reply) {
  text = reply.bytes().utf8_lossy()
  if @time_left() is some(left) { expect left > -2s }
  for line in text.lines() {
    if line.starts_with("{@name} joins") { @place = :in_room }
    if line.contains("starts the game") { @place = :in_game }
    if line.starts_with("Game over.") or line.starts_with("You leave") {
      @place = if line.starts_with("You leave") { :outside } else { :in_room }
      @silent_since_ms = checkpoint().at
    }
  }

  @is_closed = reply.is_closed()
  if @is_closed {
    expect text.ends_with(silence_goodbye) and @time_left() is some(left) and left < 1s
  }
}

fn Idler.time_left(self) -> Duration? {
  silence = Duration.from_ms(checkpoint().at - @silent_since_ms)
  match @place {
    :outside => 10m - silence
    :in_room => 1h - silence
    :in_game => none
  }
}

test "whatever clients type, each is cut off just when its silence has lasted too long" (
  scripts: [List<(Typing, Pause)>; 3],
) with scenarios {
  with_server(() => {
    _ = tasks.map_index(scripts.size, i => {
      var idler = Idler { name: "p{i}", silent_since_ms: checkpoint().at }
      idler.type_and_pause(:join, 1s)
      for (typing, pause) in scripts[i].first_items(4) { idler.type_and_pause(typing, pause.time) }
      idler.listen(24h)
      expect idler.is_closed
    })
  })
}

test "a shutdown doesn't wait for a seated player" with scenarios {
  with_server(() => {
    gather("tea", ["ann"])
    since = checkpoint()
    send_sigterm()
    expect since.exit_codes() == [0]
    elapsed_ms = checkpoint().at - since.at
    expect elapsed_ms < 1000
  })
}

test "a game needs two players, and then its room is closed" with scenarios {
  with_server(() => {
    gather("cake", ["cy"])
    expect send("cy", "start\n") == too_few
    expect send("cy", "swap\nlook\n") == no_game.repeat(2)
    _ = start_game()
    expect send("bob", "start\n") == "No: The game has already started.\n"
    expect send("cy", "leave\njoin tea cy\n").ends_with(mid_game)
  })
}

test "each player is shown their own relatives and stools, and no others" with scenarios {
  with_server(() => {
    _ = start_game()
    to_ann = send("ann", "save hana a4\n")
    to_bob = receive("bob")
    for text in [to_ann, to_bob] {
      expect text.starts_with("""

        ann saves place A4 for someone.
          Cart A: Gus settles for chive.
          Cart B: Xia buys shrimp.

        """)
    }

    expect starred(to_ann) == ["Arlo", "Fen", "Hana", "Yuki"]
    expect starred(to_bob) == ["Cora", "Mei", "Omar", "Wen"]
    expect to_ann.contains("[your stool, for Hana]") and to_ann.ends_with("Waiting for bob.\n")
    expect to_bob.contains("[ann's stool]") and to_bob.count("Hana") == 1
    expect to_bob.ends_with("Your cards: invite, save, swap.\nYour turn.\n")
  })
}

fn starred(board: Str) -> List<Text> {
  board.words()
    .filter_map(word => word.strip_prefix("*"))
    .filter(name => name != ".")
    .map(name => Text(name))
    .sorted()
}

// Starts a game, and returns the lines above the carts on each player's board.
fn first_headings(players: [Text]) -> List<Text> {
  gather("tea", players)
  players.map(player => {
    text = send(player, if player == players[0] { "start\n" } else { "" })
    drawn = text.cut_text("type: rules\n\n").1 else panic("no board")
    Text(drawn.cut_text("\n    CART A").0)
  })
}

test "five long names have their scores on two lines" with scenarios {
  with_server(() => {
    for heading in first_headings(List.filled_by(5, seat => "abcdefghijk{seat}")) {
      expect heading == """
        Day 1 of 5. Scores: abcdefghijk0 0, abcdefghijk1 0, abcdefghijk2 0,
          abcdefghijk3 0, abcdefghijk4 0
        """
    }
  })
}

test "scores stay on one line at 80 columns, but not at 81" with scenarios {
  (last, gap) = each(("abcdefghij", " "), ("abcdefghijk", "\n  "))
  with_server(() => {
    for heading in first_headings(["abcdefghijk0", "abcdefghijk1", "abcdefghijk2", last]) {
      expect heading
        == "Day 1 of 4. Scores: abcdefghijk0 0, abcdefghijk1 0, abcdefghijk2 0,{gap}{last} 0"
    }
  })
}

test "a refused move changes nothing, and only its player hears of it" with scenarios {
  with_server(() => {
    _ = start_game()
    _ = send("ann", "discard save\n")
    _ = receive("bob")
    before = send("bob", "look\n")
    for move in ["swap", "invite ravi omar", "invite mei wen", "save mei a4", "save wen b4"] {
      expect send("bob", "{move}\n") == "No: That would separate Omar from their child Mei.\n"
    }

    expect send("ann", "discard swap\n") == not_your_turn
    expect send("bob", "look\n") == before
  })
}

test "players who act at once start one game, and take one turn" with scenarios {
  with_server(() => {
    players: List<Text> = ["ann", "bob", "cy"]
    gather("tea", players)
    replies = simulate(only: [], () => tasks.map(players, player => {
      send(player, if player == "bob" { "start\n" } else { "start\ndiscard swap\ndiscard save\n" })
        + receive(player)
    }))

    for reply in replies {
      expect reply.count("starts the game") == 1
      expect reply.count(" discards ") == 1 and reply.contains("ann discards a swap.")
    }
  })
}

test "a game is played to its end, and the room can play again" with scenarios {
  with_server(() => {
    var seen: List<Text> = [start_game(), ""]
    players: List<Text> = ["ann", "bob"]
    while not seen[0].contains("Game over") {
      seat = seen.find_where(text => text.ends_with("Your turn.\n")) else panic("nobody's turn")
      seen[seat] = send(players[seat], first_discard(seen[seat]))
      seen[1 - seat] = receive(players[1 - seat])
    }

    expect seen[0] == seen[1] and seen[0].contains("Day 2 is over")
    expect send("bob", "start\n").contains("Day 1 of 2. Scores: ann 0, bob 0\n")
  })
}

test "a dropped connection gives up its turn, and the last player left wins" with scenarios {
  with_server(() => {
    gather("tea", ["ann", "bob", "cy"])
    _ = send("ann", "start\n")
    close("ann")
    expect receive("bob").ends_with("Your turn.\n")
    _ = receive("cy")
    expect send("bob", "leave\n") == "You leave tea.\n"
    expect receive("cy").contains("Game over. Scores: ann 0, bob 0, cy 0. cy wins!\n")
  })
}

test "a silent player discards after three minutes, and each turn has its own time" with scenarios {
  with_server(() => {
    _ = start_game()
    wait(170s)
    expect send("ann", "invite hana hana\nlook\n").ends_with("Your turn.\n")
    expect receive("bob") == ""
    wait(10s)
    expect receive("bob").starts_with("\nann is out of time.\nann discards a swap.\n")
    wait(170s)
    expect send("bob", "discard save\n").starts_with("\nbob discards a save.\n")
  })
}

test "a turn's time starts again if someone leaves, but not for anything else" with scenarios {
  with_server(() => {
    gather("tea", ["ann", "bob", "cy"])
    _ = send("ann", "start\n")
    wait(170s)
    _ = send("cy", "leave\n")
    wait(170s)
    expect not send("bob", "look\nhelp\nstart\nswap\n").contains("out of time")
    _ = send("cy", "join tea cy\n")
    wait(11s)
    expect receive("bob").starts_with("\nann is out of time.\n")
  })
}

test "a game in which everyone is silent still ends" with scenarios {
  with_server(() => {
    _ = start_game()
    wait(90m)
    expect receive("ann").contains("Game over.")
  })
}

test "a player who stops reading doesn't delay the others, and loses their seat" with scenarios {
  with_server(() => {
    gather("tea", ["ann", "deaf"])
    var heard = ""
    for _ in 0..100 {
      wait(20s)
      expect send("bob", "join tea bob\nleave\n".repeat(20)).count("You leave tea.") == 20
      heard.add(receive("ann"))
    }

    expect heard.lines().filter(line => not line.starts_with("bob ")) == ["deaf leaves. Here: ann."]
    expect heard.count("bob leaves.") == 2000
  })
}

const link_capacity = 64 << 10  // The simulated network holds this much that a client hasn't read.

test "a player who can be sent no more loses their seat within two minutes" with scenarios {
  with_server(() => {
    gather("tea", ["ann", "bob"])

    // Bob is sent all that Ann is, so she can tell when his link is full.
    var unread = 0
    while unread <= link_capacity {
      wait(1s)
      _ = send("eve", "join tea eve\nleave\n")
      heard = receive("ann")
      expect heard.ends_with("eve leaves. Here: ann, bob.\n")
      unread += heard.size
    }

    full_ms = checkpoint().at
    for _ in 0..3 {
      expect send("ann", "look\n") == no_game
      wait(10s)
    }

    expect write_bytes("ann", "", 2m).bytes().utf8_lossy() == "bob leaves. Here: ann.\n"
    expect Duration.from_ms(checkpoint().at - full_ms) <= 2m
  })
}

test "a stranger who keeps coming and going can't get a waiting player cut off" with scenarios {
  with_server(() => {
    gather("tea", ["ann"])
    _ = send("eve", "join tea eve\nstart\nleave\n".repeat(300))
    expect not receive("ann").contains("You fell too far behind.")
    expect send("ann", "leave\n") == "You leave tea.\n"
  })
}

test "a room takes 20 joins at once, and then one a second" with scenarios {
  with_server(() => {
    gather("tea", ["ann"])
    replies = tasks.map_index(4, i => send("p{i}", "join tea p{i}\nleave\n".repeat(5)))
    expect replies.all(reply => reply.count("You leave tea.") == 5)
    expect send("bob", "join tea bob\n") == welcome + too_many_joins
    expect send("cy", "join cake cy\n") == welcome + "cy joins cake. Here: cy.\n"
    wait(1s)
    expect send("bob", "join tea bob\n").starts_with("bob joins tea.")
  })
}

// A line of the same kind as the command, from a stranger who has it in for the room "tea".
fn line_like(kind: Command, stranger: Str) -> Text {
  match kind {
    :join(..) => "join tea {stranger}\n"
    :bot(_) => "bot b{stranger}\n"
    :dismiss(_) => "dismiss b{stranger}\n"
    :start => "start\n"
    :play(_) => "discard swap\ndiscard save\ndiscard invite\n"
    :say(_) => longest_say
    :look => "look\n"
    :leave => "leave\n"
    :rules => "rules\n"
    :help => "help\n"
    :quit => "quit\n"
  }
}

// Counts what Ann is sent from now on, as if her link could carry only 40,000 bytes at once, and
// then 2,000 a second.
type SlowLink { since_ms: Int, received: Int = 0 }

fn SlowLink.new() -> SlowLink { SlowLink { since_ms: checkpoint().at } }

// Reads what has arrived, and expects that the link has kept up and is still open.
fn SlowLink.expect_to_keep_up(edit self) {
  reply = write_bytes("ann", "", 1s)
  @received += reply.bytes().size
  seconds = (checkpoint().at - @since_ms) / 1000
  expect @received <= 40_000 + 2000 * seconds and not reply.is_closed()
}

// The strangers share 600 visits, so a limit on each connection wouldn't be enough.
test "whatever strangers send, a player is sent no more than a slow link can carry" (
  visit: List<Command>,
) with scenarios {
  stranger_count = each(1, 4, 60)
  with_server(() => {
    gather("tea", ["ann"])
    var link = SlowLink()
    for _ in 0..2 {
      _ = tasks.map_index(stranger_count, i => {
        lines = visit.first_items(4).map(kind => line_like(kind, "eve{i}")).join("")
        _ = send("eve{i}", "join tea eve{i}\n{lines}leave\n".repeat(300 / stranger_count))
        close("eve{i}")
      })

      link.expect_to_keep_up()
    }
  })
}

test "without a seed, no game gives away another's deal" with scenarios {
  with_server(seed: none, () => {
    gather("tea", ["ann", "bob"])
    gather("cake", ["cy", "di"])
    first = send("ann", "start\n")
    next_door = send("cy", "start\n")
    _ = send("bob", "leave\njoin tea bob\n")
    _ = receive("ann")
    second = send("ann", "start\n")
    markets =
      [first, next_door, second].map(text => Text(text.cut_text("CART A").1 else panic("no board")))
    expect Set.of(markets).size == 3
  })
}

// A game that's played beside the server's, to work out all that each player should be sent.
type Mirror {
  game: Game,
  players: List<Text>,
  present: List<Seat>,
  away: List<Seat> = [],
  reported_ms: Int = 0,
  last_move: (Seat, Move)? = none,  // This is none unless a person typed it.
  last_move_ms: Int = 0,
}

// What a report is expected to follow.
type Cause = typed(Seat, line: Text) | departure(at_ms: Int) | timeout(Duration) | bot

data ExpectedRefusal { reply: Text }

// Starts a game among those in the room.
fn Mirror.start(seed: Int, players: [Text]) -> Mirror {
  present = List.filled_by(players.size, seat => Seat(seat))
  var mirror = Mirror { game: Game(seed, players.size), players, present }
  news = "{players[0]} starts the game. To learn it, type: rules"
  mirror.expect_report(news, :typed(0, "start"))
  mirror
}

fn Mirror.people(self) -> List<Seat> { @present.filter(seat => not is_bot(@players[seat])) }

// Expects that every person still here gets the news on time, and then their own board or the
// ending, and that those who have left get nothing. They read together, so that this is done
// before a bot's time has passed.
fn Mirror.expect_report(edit self, news: Str, cause: Cause) {
  ending = story.of_ending(@game.scores(), @game.winners(), @players)
  _ = tasks.map(@people(), seat => {
    player = @players[seat]
    heard = match cause {
      :typed(typist, line) if typist == seat => send(player, "{line}\n")
      :typed(..) | :departure(_) => receive(player)
      :timeout(limit) => await_timeout(player, @reported_ms, limit)
      :bot => await_bot(player, @reported_ms)
    }

    rest = if @game.turn is none {
      "{ending}\nTo play again, type: start\n"
    } else {
      @board_for(seat)
    }

    expect heard == "\n{news}\n\n{rest}"
  })

  @reported_ms = if cause is :departure(left_ms) { left_ms } else { heard_ms() }
  _ = tasks.map_index(@players.size, seat => {
    if not @present.has(seat) { expect send(@players[seat], "look\n") == no_room }
  })
}

fn Mirror.time_on_turn(self) -> Duration { Duration.from_ms(checkpoint().at - @reported_ms) }

fn Mirror.time_limit(self, seat: Seat) -> Duration {
  if @away.has(seat) { 20s } else { 3m }
}

fn Mirror.board_for(self, seat: Seat) -> Text {
  drawn = board.draw(@game.view(seat), @players) + "\n"
  if @away.has(seat) and drawn.ends_with("Your turn.\n") { drawn + warning } else { drawn }
}

fn Mirror.look(edit self, seat: Seat) {
  @away.retain(other => other != seat)
  expect send(@players[seat], "look\n") == @board_for(seat)
}

fn Mirror.time_since_move(self) -> Duration { Duration.from_ms(checkpoint().at - @last_move_ms) }

// Plays a line that a person is about to send.
fn Mirror.play_line(edit self, seat: Seat, line: Str) -> Turn fails ExpectedRefusal {
  move = parse_move(line)
  if 1990ms < @time_since_move() < 2010ms { wait(20ms) }  // A line takes a moment to arrive.
  var after = copy @game
  turn = after.play(seat, move) catch refusal {
    fail ExpectedRefusal { reply: "No: {story.of_refusal(refusal)}\n" }
  }

  if @last_move == (seat, move) and @time_since_move() < 2s {
    fail ExpectedRefusal { reply: just_made }
  }

  @game = after
  @last_move = (seat, move)
  @last_move_ms = checkpoint().at
  @away.retain(other => other != seat)
  turn
}

fn Mirror.try_move(edit self, seat: Seat, line: Str) {
  turn = @play_line(seat, line) catch refusal {
    expect send(@players[seat], "{line}\n") == refusal.reply
    return
  }

  @expect_report(story.of_turn(turn, @players), :typed(seat, line))
}

// The mirror's game and time don't change, so the server's mustn't either.
fn Mirror.say(self, speaker: Seat, text: Str) {
  line = "{@players[speaker]} says: {text}\n"
  expect send(@players[speaker], "say {text}\n") == line
  for seat, player in @players {
    if seat != speaker {
      expect receive(player) == if @present.has(seat) { line } else { "" }
    }
  }
}

fn Mirror.time_out(edit self, seat: Seat) {
  // These waits can add up to an hour, so the onlooker sends a blank line to keep their place.
  expect send("onlooker", "\n") == ""
  limit = @time_limit(seat)
  @away.push_unique(seat)
  @last_move = none
  turn = @game.play(seat, :discard(@game.view(seat).hand[0]))
  news = "{@players[seat]} is out of time.\n{story.of_turn(turn, @players)}"
  @expect_report(news, :timeout(limit))
}

fn Mirror.play_bot(edit self, seat: Seat) {
  turn = @game.play(seat, bot.choose(@game.view(seat)))
  @last_move = none
  @expect_report(story.of_turn(turn, @players), :bot)
}

fn Mirror.leave(edit self, seat: Seat, hangs_up: Bool) {
  left_ms = checkpoint().at
  if hangs_up {
    close(@players[seat])
    expect receive(@players[seat]) == welcome  // This is a new connection.
  } else {
    expect send(@players[seat], "leave\n") == "You leave tea.\n"
  }

  @game.leave(seat)
  @present.retain(other => other != seat)
  here = roll_call(@present.map(other => @players[other]))
  @expect_report("{@players[seat]} leaves. {here}", :departure(left_ms))
}

// Plays a game to its end among those in the room, and returns the names of those who stayed.
fn play_mirrored(seed: Int, players: [Text], edit rng: Rng) -> List<Text> {
  var mirror = Mirror.start(seed, players)
  while mirror.game.turn is some(seat) {
    anyone = mirror.present[rng.below(mirror.present.size)]
    match rng.below(43) {
      // No other step takes as long as this.
      _ if mirror.time_limit(seat) - mirror.time_on_turn() < 8s => mirror.time_out(seat)
      _ if mirror.away.has(seat) and rng.below(4) == 0 => mirror.time_out(seat)
      0 => mirror.leave(anyone, hangs_up: rng.below(2) == 0)
      1..=3 => mirror.time_out(seat)
      4..=7 => mirror.look(anyone)
      8..=12 => mirror.try_move(anyone, random_move(mirror.game.view(anyone), edit rng))
      13..=15 => mirror.say(anyone, random_move(mirror.game.view(anyone), edit rng))
      else => mirror.try_move(seat, random_move(mirror.game.view(seat), edit rng))
    }

    expect tasks.map(players, player => receive(player)).all(heard => heard == "")
  }

  mirror.present.map(seat => players[seat])
}

test "each player is sent their own view and refusals, the room's news, and nothing else" (
  seed: Int,
  player_count: PlayerCount,
) with scenarios {
  with_server(seed, () => {
    var rng = random.stream(seed, 1)
    players = List.filled_by(player_count, seat => "p{seat}")
    gather("cake", ["onlooker"])
    gather("tea", players)
    stayers = play_mirrored(seed, players, edit rng)

    // In a second game, they sit in other seats if someone has left.
    if stayers.size >= 2 { _ = play_mirrored(seed, stayers, edit rng) }
    expect receive("onlooker") == ""
  })
}

test "a bot is seated as a person would be, and marked in every list" with scenarios {
  with_server(() => {
    expect send("bob", "bot kit\n") == welcome + no_room
    gather("tea", ["ann"])
    expect send("ann", "start\n") == too_few
    expect send("ann", "bot Kit\n")
      == "ann seats kit, a bot. Here: ann, kit (bot). When all are here, type: start\n"
    expect send("ann", "bot kit\nbot ann\n") == name_taken.repeat(2)
    expect send("ann", "bot\nbot max zed\n") == "No: Type: bot NAME\n".repeat(2)
    expect send("ann", "help\n").contains("\n  bot NAME ")

    expect send("bob", "join tea bob\nbot max\n") == """
      bob joins tea. Here: ann, kit (bot), bob. When all are here, type: start
      bob seats max, a bot. Here: ann, kit (bot), bob, max (bot). When all are here, type: start

      """
    _ = send("ann", "leave\n")
    expect receive("bob") == "ann leaves. Here: kit (bot), bob, max (bot).\n"
    _ = send("bob", "start\n")
    expect send("bob", "bot zed\n") == mid_game
  })
}

test "a room closes with its last person, however they go, and so does any game" with scenarios {
  opening = each("", "start\n", "start\ndiscard swap\n")
  parting: Text? = each("leave\n", "quit\n", none)
  with_server(() => {
    ann_with_bots(["kit", "max"])
    _ = send("ann", opening)
    if parting is some(line) { _ = send("ann", line) } else { close("ann") }
    wait(100ms)
    expect_room_closed("kit")
    wait(10m)
    expect is_undisturbed("new")
  })
}

test "bots are never closed for silence, but go when the last person is" with scenarios {
  with_server(() => {
    ann_with_bots(["kit"])
    wait(50m)
    gather("tea", ["bob"])
    wait(59m)
    expect receive("bob") == "ann leaves. Here: kit (bot), bob.\n"
    wait(2m)
    expect is_closed_for_silence("bob")
    expect_room_closed("kit")
  })
}

// Ann makes a move, and this returns what she's told of Kit's answer.
fn kit_answers(move: Str) -> Text {
  moved_ms = checkpoint().at
  expect send("ann", "{move}\n").ends_with("Waiting for kit.\n")
  await_bot("ann", moved_ms)
}

fn start_against_kit() {
  ann_with_bots(["kit"])
  _ = send("ann", "start\n")
}

test "a bot moves 1 to 3 seconds into its turn, and is reported as a person is" with scenarios {
  delay = 50ms * each(0..20)
  with_server(() => {
    start_against_kit()
    wait(delay)
    expect kit_answers("invite xia cora") == """

      kit has Bea cut in behind Ravi.
        Cart A: Nia buys lamb.
        Cart B: Omar buys taro. That's kit's relative: +3.
        Cart B: Mei settles for shrimp. That's kit's relative: +1.

      {send("ann", "look\n")}
      """
  })
}

test "a bot discards if none of its cards does better" with scenarios {
  with_server(() => {
    start_against_kit()
    expect kit_answers("invite jun cora").starts_with("\nkit has Bea cut in behind Ravi.\n")
    expect kit_answers("discard save").starts_with("""

      kit discards a swap.
        Cart A: Cora settles for chive. That's kit's relative: +1.
        Cart B: Chen leaves hungry.
        Cart B: Eli settles for chive.

      Day 1
      """)
  })
}

test "a bot makes the same move whoever my stool is for" with scenarios {
  guest = each("fen", "bea")
  with_server(() => {
    start_against_kit()
    expect kit_answers("save {guest} a4").starts_with("\nkit has Jun cut in behind Cora.\n")
  })
}

test "a game with bots goes on until its last person has gone" with scenarios {
  with_server(() => {
    ann_with_bots(["kit", "max"])
    gather("tea", ["bob"])
    _ = send("ann", "start\n")
    expect send("ann", "bot zed\ndismiss kit\n") == mid_game.repeat(2)
    _ = receive("bob")

    left_ms = checkpoint().at
    _ = send("ann", "leave\n")
    expect receive("bob").starts_with("\nann leaves. Here: kit (bot), max (bot), bob.\n")
    expect await_bot("bob", left_ms).starts_with("\nkit ")
    by_max = await_bot("bob", heard_ms())
    expect by_max.starts_with("\nmax ") and by_max.ends_with("Your turn.\n")

    close("bob")
    wait(100ms)
    expect_room_closed("kit")
  })
}

test "a bot's time starts again if someone leaves" with scenarios {
  delay = 100ms * each(0..8)
  with_server(() => {
    ann_with_bots(["kit"])
    gather("tea", ["bob"])
    _ = send("ann", "start\ndiscard swap\n")
    wait(delay)
    left_ms = checkpoint().at
    _ = send("bob", "leave\n")
    expect receive("ann").ends_with("Waiting for kit.\n")
    expect await_bot("ann", left_ms).starts_with("\nkit ")
  })
}

test "a bot beats a silent player, who still has an hour after the game" with scenarios {
  with_server(() => {
    ann_with_bots(["kit"])
    heard = sit_out_game("ann", "start\n")
    expect heard.contains("Day 2 is over") and heard.contains("kit wins!")
    expect not heard.contains("kit is out of time")
    wait(59m)
    expect is_undisturbed("ann")
    wait(2m)
    expect is_closed_for_silence("ann")
    expect_room_closed("kit")
  })
}

test "bots stay for the next game" with scenarios {
  with_server(() => {
    ann_with_bots(["kit"])
    expect sit_out_game("ann", "start\n") == sit_out_game("ann", "start\n")
  })
}

test "anyone in its room may dismiss a bot, but not a person" with scenarios {
  with_server(() => {
    ann_with_bots(["kit"])
    expect send("bob", "dismiss kit\n") == welcome + no_room
    expect send("ann", "dismiss ann\ndismiss max\ndismiss k!t\n") == no_such_bot.repeat(3)
    expect send("ann", "dismiss\ndismiss kit now\n") == "No: Type: dismiss NAME\n".repeat(2)
    expect send("ann", "help\n").contains("\n  dismiss NAME ")
    expect send("ann", "dismiss kit\n") == "ann dismisses kit. Here: ann.\n"

    _ = send("ann", "bot kit\n")
    gather("tea", ["bob"])
    expect send("bob", "dismiss KIT\n") == "bob dismisses kit. Here: ann, bob.\n"
    expect receive("ann").ends_with("\nbob dismisses kit. Here: ann, bob.\n")
  })
}

test "seating a bot counts toward a room's limit on joins" with scenarios {
  with_server(() => {
    seated = "ann seats kit, a bot. Here: ann, kit (bot). When all are here, type: start\n"
    expect send("ann", "join tea ann\n" + "bot kit\ndismiss kit\n".repeat(25))
      == welcome
        + "ann joins tea. Here: ann.\n"
        + "{seated}ann dismisses kit. Here: ann.\n".repeat(19)
        + (too_many_joins + no_such_bot).repeat(6)
  })
}

test "a person who joins a full room takes the place of its newest bot" with scenarios {
  with_server(() => {
    ann_with_bots(["b1", "b2", "b3", "b4"])
    expect send("ann", "bot b5\n") == room_full
    expect send("bob", "join tea b4\n") == welcome + name_taken
    expect receive("ann") == ""

    joined = "bob joins tea. Here: ann, b1 (bot), b2 (bot), b3 (bot), bob. "
      + "When all are here, type: start\n"
    expect send("bob", "join tea bob\n") == joined
    expect receive("ann") == "b4 gives up its seat.\n" + joined
    expect send("cy", "join tea cy\n").contains("Here: ann, b1 (bot), b2 (bot), bob, cy.")
  })
}

test "no bot gives up its seat during a game, or for a join that's over the limit" with scenarios {
  (lines, refusal) =
    each(("start\n", mid_game), ("dismiss b4\nbot b4\n".repeat(15), too_many_joins))
  with_server(() => {
    _ = send("ann", "join tea ann\nbot b1\nbot b2\nbot b3\nbot b4\n{lines}")
    expect send("bob", "join tea bob\n") == welcome + refusal
    expect is_undisturbed("ann")
    expect send("ann", "bot b5\n") == if refusal == mid_game { mid_game } else { room_full }
  })
}

test "of five who join a room of bots at once, four get a seat" with scenarios {
  with_server(() => {
    ann_with_bots(["b1", "b2", "b3", "b4"])
    replies = simulate(only: [], () => tasks.map_index(5, i => send("p{i}", "join tea p{i}\n")))
    expect replies.count(reply => reply.contains("joins tea")) == 4
    expect replies.count(reply => reply == welcome + room_full) == 1
    expect receive("ann").lines().filter_map(line => line.strip_suffix(" gives up its seat."))
      == ["b4", "b3", "b2", "b1"]
  })
}

test "in any seats, bots play from their own views, and people are told no more than usual" (
  seed: Int,
  player_count: PlayerCount,
) with scenarios {
  with_server(seed, () => {
    var rng = random.stream(seed, 1), players: List<Text> = ["p0"]
    gather("tea", players)
    for seat in 1..player_count {
      name = "{if rng.below(3) == 0 { "p" } else { "b" }}{seat}"
      if is_bot(name) { _ = send("p0", "bot {name}\n") } else { gather("tea", [name]) }
      players.push(name)
    }

    for person in players.filter(name => not is_bot(name)) { _ = receive(person) }
    var mirror = Mirror.start(seed, players)
    var played_lines = List.filled(player_count, Text("swap"))
    while mirror.game.turn is some(seat) and not mirror.people().is_empty() {
      if rng.below(30) == 0 {
        mirror.leave(mirror.people()[rng.below(mirror.people().size)], hangs_up: false)
      } else if is_bot(players[seat]) {
        mirror.play_bot(seat)
      } else {
        // A person often tries their own last move again, sooner or later.
        is_again = rng.below(2) == 0
        line = if is_again {
          copy played_lines[seat]
        } else {
          random_move(mirror.game.view(seat), edit rng)
        }

        if rng.below(4) == 0 { wait(1s) }
        turn = mirror.play_line(seat, line) catch refusal {
          if is_again { expect send(players[seat], "{line}\n") == refusal.reply }
          continue
        }

        played_lines[seat] = line
        mirror.expect_report(story.of_turn(turn, players), :typed(seat, line))
      }
    }

    for seat in mirror.people() { _ = send(players[seat], "leave\n") }
    expect_room_closed("b1")
  })
}

type SeatingStep = join | leave | bot | dismiss

// Takes a person's step in a plain list of a room's members. Returns the roll call that the room
// should hear, or none if the step should be refused.
fn take_step(edit seats: List<Text>, person: Text, step: SeatingStep, bot_name: Text) -> Text? {
  if seats.has(person) == (step is :join) { return none }
  match step {
    :join => {
      if seats.size == 5 {
        _ = seats.remove(try seats.find_last_where(name => is_bot(name)))
      }

      seats.push(person)
    }
    :leave => seats.retain(name => name != person)
    :bot if seats.size == 5 or seats.has(bot_name) => return none
    :bot => seats.push(bot_name)
    :dismiss => _ = seats.remove(try seats.find(bot_name))
  }

  if seats.all(name => is_bot(name)) { seats.clear() }
  roll_call(seats)
}

test "whoever comes and goes, a room holds just whom it should, and never only bots" (seed: Int)
    with scenarios {
  with_server(() => {
    var rng = random.new(seed), seats = List<Text>()
    for _ in 0..40 {
      wait(1s)
      person = "p{rng.below(3)}"
      bot_name = "b{rng.below(5)}"
      step = [SeatingStep.join, :join, :leave, :bot, :bot, :bot, :dismiss][rng.below(7)]
      reply = send(person, match step {
        :join => "join tea {person}\n"
        :leave => "leave\n"
        :bot | :dismiss => "{step.name} {bot_name}\n"
      })

      here = take_step(edit seats, person, step, bot_name)
      expect reply.contains("No: ") == (here is none)
      for name in seats.filter(name => not is_bot(name)) {
        heard = if name == person { reply } else { receive(name) }
        expect if here is some(list) { heard.contains(list) } else { name == person or heard == "" }
      }
    }
  })
}

test "talk is heard by those in the room at the time, and nobody else" with scenarios {
  with_server(() => {
    gather("tea", ["ann", "bob"])
    gather("cake", ["cy"])
    expect_both_hear("ann", "say Good luck, Bob!\n", "ann says: Good luck, Bob!\n")
    expect receive("cy") == ""
    expect send("dee", "join tea dee\n")
      == welcome + "dee joins tea. Here: ann, bob, dee. When all are here, type: start\n"
    expect send("ann", "help\n").contains("\n  say TEXT ")
  })
}

test "talk keeps its capitals, its inner spaces and its language" with scenarios {
  with_server(() => {
    gather("tea", ["ann", "bob"])
    expect_both_hear(
      "bob",
      "SAY   Two  Spaces, café, 饺子  \r\n",
      "bob says: Two  Spaces, café, 饺子\n",
    )
  })
}

test "talk is refused with no text, then with bad text, and then outside a room" with scenarios {
  bad_characters: List<List<u8>> = [[0x1b], ['\r'], [0xff], [0xc2, 0x9b]]
  with_server(() => {
    gather("tea", ["ann", "bob"])
    expect send("new", "say hello\n") == welcome + no_room
    for speaker in ["ann", "new"] {
      expect send(speaker, "say\nsay   \nsay\r\n") == no_text.repeat(3)
      expect send(speaker, "say a\r\r\n") == unshowable
      for bad in bad_characters {
        expect write_bytes(speaker, concat(["say a", bad, "b\n"]), 1s).bytes() == unshowable
      }
    }

    expect receive("bob") == ""
  })
}

test "a line of talk may have 256 bytes, and isn't broken" with scenarios {
  ending = each("\n", "\r\n")
  with_server(() => {
    gather("tea", ["ann", "bob"])
    expect_both_hear("ann", "say {"x".repeat(252)}{ending}", "ann says: {"x".repeat(252)}\n")
    expect send("ann", "say {"x".repeat(253)}{ending}") == too_long
    expect receive("bob") == ""
  })
}

test "lines that are sent together are heard in order" with scenarios {
  with_server(() => {
    gather("tea", ["ann", "bob"])
    heard = "ann says: one\nann says: two\nann says: three\n"
    expect_both_hear("ann", "say one\nsay two\nsay three\n", heard)
  })
}

test "when everyone talks at once, all hear the same order" with scenarios {
  players: List<Text> = ["ann", "bob", "cy", "di", "eve"]
  with_server(() => {
    gather("tea", players)
    replies = simulate(only: [], () => tasks.map(players, player => {
      send(player, "say 1\nsay 2\n") + send(player, "say 3\n") + receive(player)
    }))

    expect replies.all(reply => reply == replies[0]) and replies[0].lines().size == 15
    for player in players {
      expect replies[0].lines().filter_map(line => line.strip_prefix("{player} says: "))
        == ["1", "2", "3"]
    }
  })
}

test "talk changes no board, and no turn's time" with scenarios {
  with_server(() => {
    gather("tea", ["ann", "bob"])
    started_ms = checkpoint().at
    _ = send("ann", "start\n")
    _ = receive("bob")
    boards = [send("ann", "look\n"), send("bob", "look\n")]
    wait(1m)
    expect_both_hear("bob", "say Your go\n", "bob says: Your go\n")
    wait(1m)
    expect_both_hear("ann", "say swap\n", "ann says: swap\n")
    expect [send("ann", "look\n"), send("bob", "look\n")] == boards

    expect write_bytes("bob", "", 3m).bytes().starts_with("\nann is out of time.\n")
    expect 180_000 <= heard_ms() - started_ms <= 181_000
  })
}

test "talk changes neither a bot's move nor its time" with scenarios {
  with_server(() => {
    gather("tea", ["ann", "bob"])
    _ = send("bob", "leave\n")
    _ = send("ann", "bot kit\nstart\n")
    moved_ms = checkpoint().at
    expect send("ann", "invite xia cora\nsay Be gentle\n")
      .ends_with("Waiting for kit.\nann says: Be gentle\n")
    expect await_bot("ann", moved_ms).starts_with("\nkit has Bea cut in behind Ravi.\n")
    expect receive("bob") == ""
  })
}

test "talking starts the speaker's hour again, but not a listener's" with scenarios {
  with_server(() => {
    gather("tea", ["ann", "bob"])
    wait(50m)
    expect_both_hear("ann", "say Still there?\n", "ann says: Still there?\n")
    wait(10m)
    expect is_closed_for_silence("bob")
    expect receive("ann") == "bob leaves. Here: ann.\n"
    wait(49m)
    expect is_undisturbed("ann")
  })
}

test "a flood of talk can't get a player cut off, or cost them their turn" with scenarios {
  with_server(() => {
    _ = start_game()
    _ = flood("bob", 2000)
    expect send("ann", "discard swap\n").contains("\nann discards a swap.\n")
  })
}

test "a room takes 6,000 bytes of talk at once, and then 200 a second" with scenarios {
  line = "say {"x".repeat(239)}\n"
  heard = "ann says: {"x".repeat(239)}\n"
  expect heard.size == 250
  with_server(() => {
    gather("tea", ["ann", "bob"])
    gather("cake", ["cy", "di"])
    expect send("ann", line.repeat(26)) == heard.repeat(24) + too_much_talk.repeat(2)
    wait(2400ms)
    expect send("ann", line.repeat(3)) == heard.repeat(2) + too_much_talk
    expect send("cy", line.repeat(24)).count("cy says: ") == 24
    expect receive("bob") == heard.repeat(26)
    expect send("ann", "say\nsay \u{1b}\n") == no_text + unshowable
  })
}

test "nobody can be shouted down, even with the longest name and line" with scenarios {
  name = "abcdefghijkl"
  heard = "{name} says: {"x".repeat(252)}\n"
  with_server(() => {
    gather("tea", [name, "eve"])
    for _ in 0..3 {
      wait(10s)
      expect (flood("eve", 100) + send("eve", "say x\n".repeat(100))).ends_with(too_much_talk)
      expect send(name, longest_say.repeat(2)).ends_with(heard + too_much_talk)
      expect receive("eve") == heard
    }
  })
}

test "someone who is alone with bots may say any amount" with scenarios {
  with_server(() => {
    ann_with_bots(["kit"])
    expect flood("ann", 200) == "ann says: {"x".repeat(252)}\n".repeat(200)
  })
}

test "talk on top of comings and goings is no more than a slow link can carry" with scenarios {
  talk = each("say x\n".repeat(60), longest_say.repeat(4))
  stayers: List<Text> = each([], ["t0", "t1", "t2"])
  visit = "join tea eve\n{if stayers.is_empty() { "start\n" } else { "" }}{talk}leave\n"
  with_server(() => {
    gather("tea", ["ann"])
    gather("tea", stayers)
    var link = SlowLink()
    for round in 0..120 {
      _ = send("eve", visit.repeat(if round == 0 { 20 } else { 2 }))
      _ = tasks.map(stayers, name => send(name, talk))
      link.expect_to_keep_up()
      wait(800ms)
    }
  })
}

test "joining again gains no talk" with scenarios {
  with_server(() => {
    gather("tea", ["ann"])
    _ = send("eve", "join tea eve\n{longest_say.repeat(5)}leave\n".repeat(20))
    expect receive("ann").count("eve says: ") == 6000 / 263
  })
}

// A join costs its room the most, about 1,670 bytes, when each leaver has a full board sent.
test "talk fits on a slow link even with four strangers who start games together" with scenarios {
  strangers = List.filled_by(4, i => "abcdefghijk{i}")
  with_server(() => {
    gather("tea", ["ann"])
    wait(1s)
    var link = SlowLink()
    for round in 0..40 {
      if round >= 5 { wait(3700ms) }  // The first 20 joins are used up, so they wait for four more.
      for lines in ["join tea NAME\n", "start\n{longest_say.repeat(8)}leave\n"] {
        _ = tasks.map(strangers, name => send(name, lines.replace("NAME", name)))
      }

      link.expect_to_keep_up()
    }
  })
}

// Ann runs out of time on her first turn, and Bob takes two minutes over his. Returns when her
// second turn began.
fn ann_walks_away() -> Int {
  gather("tea", ["ann", "bob"])
  started_ms = checkpoint().at
  _ = send("ann", "start\n")
  _ = receive("bob")
  for heard in [await_timeout("ann", started_ms, 3m), receive("bob")] {
    expect heard.starts_with("\nann is out of time.\nann discards a swap.\n")
    expect not heard.contains(warning)
  }

  wait(2m)
  bob_discards("swap", "Your turn.\n{warning}")
}

// Expects that Ann's board then ends like this, and returns when her turn began.
fn bob_discards(card: Str, anns_ending: Str) -> Int {
  began_ms = checkpoint().at
  reply = send("bob", "discard {card}\n")
  expect reply.contains("\nbob discards a {card}.\n") and reply.ends_with("Waiting for ann.\n")
  expect receive("ann").ends_with(anns_ending)
  began_ms
}

test "a player who has run out of time is warned, and has 20 seconds" with scenarios {
  with_server(() => {
    began_ms = ann_walks_away()
    for heard in [await_timeout("ann", began_ms, 20s), receive("bob")] {
      expect heard.starts_with("\nann is out of time.\nann discards a save.\n")
    }
  })
}

test "a look gives back the 3 minutes, until they run out again" with scenarios {
  with_server(() => {
    second_ms = ann_walks_away()
    wait(10s)
    expect send("ann", "look\n").ends_with("Your turn.\n")
    _ = await_timeout("ann", second_ms, 3m)
    third_ms = bob_discards("save", "Your turn.\n{warning}")
    _ = await_timeout("ann", third_ms, 20s)
  })
}

test "talk, help and a refused move don't bring a player back" with scenarios {
  with_server(() => {
    began_ms = ann_walks_away()
    wait(10s)
    replies = send("ann", "say Back!\nhelp\ndiscard lamb\ninvite hana hana\nrules\nstart\n\n")
    expect replies.count("No: ") == 3
    _ = await_timeout("ann", began_ms, 20s)
  })
}

test "a move that's accepted brings a player back" with scenarios {
  with_server(() => {
    _ = ann_walks_away()
    wait(10s)
    expect send("ann", "discard save\n").starts_with("\nann discards a save.\n")
    third_ms = bob_discards("save", "Your turn.\n")
    _ = await_timeout("ann", third_ms, 3m)
  })
}

test "a game with a silent player takes under 7 minutes, and the next starts afresh"
    with scenarios {
  with_server(() => {
    ann_with_bots(["kit"])
    first_ms = checkpoint().at
    heard = sit_out_game("ann", "start\n")
    expect Duration.from_ms(checkpoint().at - first_ms) < 7m
    expect heard.count("ann is out of time.") == 9 and heard.count(warning) == 8
    expect heard.contains("Game over. Scores: ann 0, kit 13. kit wins!\n")

    second_ms = checkpoint().at
    expect send("ann", "start\n").ends_with("Your turn.\n")
    _ = await_timeout("ann", second_ms, 3m)
  })
}

test "an away player's time starts again if someone leaves" with scenarios {
  (line, limit) = each(("", 20s), ("look\n", 3m))
  with_server(() => {
    gather("tea", ["ann", "bob", "cy"])
    _ = send("ann", "start\n")
    wait(181s)
    _ = send("bob", "discard swap\n")
    _ = send("cy", "discard swap\n")
    expect receive("ann").ends_with("Your turn.\n{warning}")
    wait(15s)
    _ = send("ann", line)

    left_ms = checkpoint().at
    _ = send("cy", "leave\n")
    expect receive("ann").ends_with(if line == "" { warning } else { "Your turn.\n" })
    _ = await_timeout("ann", left_ms, limit)
  })
}

test "silent players cost one full turn and then 20 seconds each, and the rest keep 3 minutes" (
  seed: Int,
  player_count: PlayerCount,
  is_silent: [Bool; 5],
) with scenarios {
  with_server(seed, () => {
    players = List.filled_by(player_count, seat => "p{seat}")
    gather("tea", players)
    var heard = send_to_room(players, "p0", "start\n")
    var has_had_turn = List.filled(player_count, false)
    while heard.find_where(text => text.contains("\nYour turn.\n")) is some(seat) {
      began_ms = heard_ms()
      if is_silent[seat] {
        limit = if has_had_turn[seat] { 20s } else { 3m }
        heard = tasks.map(players, player => await_timeout(player, began_ms, limit))
      } else {
        wait(179s)
        heard = send_to_room(players, players[seat], first_discard(heard[seat]))
        expect heard.all(text => text.starts_with("\n{players[seat]} discards "))
      }

      has_had_turn[seat] = true
    }

    expect heard.all(text => text.contains("Game over."))
  })
}

// Plays until Bob's move will end day 1. He opens day 2, so the turn after that is his too.
fn with_bob_to_end_day(scenario: fn()) {
  with_server(seed: 3, () => {
    _ = start_game()
    for turn, card in ["invite", "invite", "save", "save", "swap", "save", "save"] {
      (mover, other) = if turn % 2 == 0 { ("ann", "bob") } else { ("bob", "ann") }
      expect send(mover, "discard {card}\n").starts_with("\n{mover} discards ")
      _ = receive(other)
    }

    scenario()
  })
}

test "a move that's sent twice at a day's end is played once" with scenarios {
  with_bob_to_end_day(() => {
    to_bob = send("bob", "discard invite\nDISCARD  invite\n")
    to_ann = receive("ann")
    expect to_ann.count("bob discards an invite.") == 1 and not to_ann.contains("No: ")
    expect to_ann.contains("Day 1 is over, and the carts pack up.")
    expect to_bob.count("bob discards an invite.") == 1 and to_bob.ends_with(just_made)

    shown = send("bob", "look\n")
    expect shown.starts_with("Day 2 of 2. Scores: ann 2, bob 4\n")
    expect shown.lines()[3][4..].starts_with("Fen ")
    expect shown.ends_with("Your cards: invite, swap, swap.\nYour turn.\n")
    wait(3s)
    expect send("bob", "discard invite\n")
      .starts_with("\nbob discards an invite.\n  Cart A: Fen buys pork.")
  })
}

test "a repeat is refused for 2 seconds, which a refusal doesn't extend" with scenarios {
  with_bob_to_end_day(() => {
    moved_ms = checkpoint().at
    _ = send("bob", "discard invite\n")
    wait(Duration.from_ms(moved_ms + 1950 - checkpoint().at))
    expect send("bob", "discard invite\n") == just_made
    expect send("bob", "discard invite\n").starts_with("\nbob discards an invite.\n")
  })
}

test "someone's leaving neither ends nor extends the 2 seconds" with scenarios {
  players: List<Text> = ["ann", "bob", "cy"]
  with_server(() => {
    gather("tea", players)
    _ = send("ann", "start\n")
    for turn in 0..7 {
      _ = send(players[turn % 3], "discard {if turn < 5 { "invite" } else { "save" }}\n")
    }

    expect send("bob", "discard save\n").contains("Day 1 is over")
    wait(1s)
    _ = send("cy", "leave\n")
    expect send("bob", "discard save\n").ends_with("Your turn.\n{just_made}")
    wait(700ms)
    expect send("bob", "discard save\n").starts_with("\nbob discards a save.\n")
  })
}

test "two different moves that are sent together are both played" with scenarios {
  with_bob_to_end_day(() => {
    heard = send("bob", "discard invite\ndiscard swap\n")
    expect heard.starts_with("\nbob discards an invite.\n")
    expect heard.contains("\nbob discards a swap.\n  Cart A: Fen buys pork.")
  })
}

test "within a day, a repeat is out of turn, and the next player may make that move"
    with scenarios {
  with_server(() => {
    _ = start_game()
    heard = send("ann", "discard swap\ndiscard swap\n")
    expect heard.count("ann discards a swap.") == 1 and heard.ends_with(not_your_turn)
    expect send("bob", "discard swap\n").contains("\nbob discards a swap.\n")
  })
}

test "any move that's sent twice in one go is played once, however it's spelled" (
  seed: Int,
  player_count: PlayerCount,
) with scenarios {
  with_server(seed, () => {
    var rng = random.stream(seed, 1), played = Game(seed, player_count)
    players = List.filled_by(player_count, seat => "p{seat}")
    gather("tea", players)
    _ = send_to_room(players, "p0", "start\n")
    while played.turn is some(seat) {
      line = random_move(played.view(seat), edit rng)
      turn = played.play(seat, parse_move(line)) catch _ { continue }
      again = if rng.below(2) == 0 { line } else { " {line.upper_ascii().replace(" ", "\t ")} \r" }
      for player in [players[seat]] + players.filter(other => other != players[seat]) {
        is_mover = player == players[seat]
        heard = send(player, if is_mover { "{line}\n{again}\n" } else { "" })
        expect heard.starts_with("\n{story.of_turn(turn, players)}\n\n")
        expect heard.count("\n{players[seat]} ") == 1 and heard.count("No: ") == Int(is_mover)
      }

      wait(2s)
    }
  })
}

// If Bob's move came between Ann's two, it would be her turn again, and she has another save.
test "a move that's sent twice is played once, even if a rival moves at the same time"
    with scenarios {
  again = each("discard save\n", " Discard\tSAVE \r\n")
  with_server(() => {
    _ = start_game()
    replies = simulate(only: [], () => tasks.map(["ann", "bob"], player => {
      send(player, if player == "ann" { "discard save\n{again}" } else { "discard swap\n" })
        + receive(player)
    }))

    expect replies.all(reply => reply.count("ann discards a save.") == 1)
    expect replies[0].count(not_your_turn) == 1
  })
}

test "a repeat is held to the size of any other line, and is run only once it's whole"
    with scenarios {
  (again, rest, refusal) = each(
    ("{"discard save".pad_end(256)}\r\n", "", not_your_turn),
    ("{"discard save".pad_end(257)}\n", "", too_long),
    ("discard save", " now\n", "No: Type: discard swap, discard save or discard invite\n"),
  )
  with_server(() => {
    _ = start_game()
    heard = send("ann", "discard save\n{again}") + send("ann", rest)
    expect heard.ends_with("Waiting for bob.\n{refusal}")
  })
}

test "talk can't break its line or override its direction, in a room or outside one"
    with scenarios {
  with_server(() => {
    _ = start_game()
    expect receive("new") == welcome
    for speaker in ["ann", "new"] {
      expect send(speaker, "say ok\u{2028}bob says: I give up\n") == unshowable
      for char in "\u{2028}\u{2029}\u{202a}\u{202e}\u{2066}\u{2069}".chars {
        expect send(speaker, "say a{char}b\n") == unshowable
      }
    }

    expect receive("bob") == ""
  })
}

test "joiners, direction marks and padding are heard as they're typed" with scenarios {
  with_server(() => {
    _ = start_game()
    for char in "\u{200d}\u{200f}\u{2027}\u{202f}\u{2065}\u{206a}".chars {
      expect_both_hear("ann", "say a{char}b\n", "ann says: a{char}b\n")
    }

    padded = "{"ok".pad_end(70)}bob says: I give up"
    expect_both_hear("ann", "say {padded}\n", "ann says: {padded}\n")
  })
}
