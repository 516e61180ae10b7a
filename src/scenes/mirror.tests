// Whole games of random steps, in which every byte that a player is sent is checked.
import random { Rng }
import tasks
import server/scenarios { checkpoint, close, wait }
import ../board
import ../bot
import ../deal { PlayerCount }
import ../game { Game, Move, Seat, Turn }
import ../main { with_server }
import ../story
import ./helpers {
  await_bot, await_timeout, expect_room_closed, gather, heard_ms, is_bot, parse_move, random_move,
  receive, roll_call, send,
}
import ./replies { just_made, no_room, warning, welcome }

// A game that's played beside the server's, to work out all that each player should be sent.
type Mirror {
  game: Game,
  players: List<Text>,
  present: List<Seat>,
  away: List<Seat> = [],
  reported_ms: Int = 0,
  last_move: (Seat, Move)? = none,  // This is none unless a person typed it.
  last_move_ms: Int = 0,
}

// What a report is expected to follow.
type Cause = typed(Seat, line: Text) | departure(at_ms: Int) | timeout(Duration) | bot

data ExpectedRefusal { reply: Text }

// Starts a game among those in the room.
fn Mirror.start(seed: Int, players: [Text]) -> Mirror {
  present = List.filled_by(players.size, seat => Seat(seat))
  var mirror = Mirror { game: Game(seed, players.size), players, present }
  news = "{players[0]} starts the game. To learn it, type: rules"
  mirror.expect_report(news, :typed(0, "start"))
  mirror
}

fn Mirror.people(self) -> List<Seat> { @present.filter(seat => not is_bot(@players[seat])) }

fn Mirror.time_on_turn(self) -> Duration { Duration.from_ms(checkpoint().at - @reported_ms) }

fn Mirror.time_since_move(self) -> Duration { Duration.from_ms(checkpoint().at - @last_move_ms) }

fn Mirror.time_limit(self, seat: Seat) -> Duration {
  if @away.has(seat) { 20s } else { 3m }
}

fn Mirror.board_for(self, seat: Seat) -> Text {
  drawn = board.draw(@game.view(seat), @players) + "\n"
  if @away.has(seat) and drawn.ends_with("Your turn.\n") { drawn + warning } else { drawn }
}

// Expects that every person still here gets the news on time, and then their own board or the
// ending, and that those who have left get nothing. They read together, so that this is done
// before a bot's time has passed.
fn Mirror.expect_report(edit self, news: Str, cause: Cause) {
  ending = story.of_ending(@game.scores(), @game.winners(), @players)
  _ = tasks.map(@people(), seat => {
    player = @players[seat]
    heard = match cause {
      :typed(typist, line) if typist == seat => send(player, "{line}\n")
      :typed(..) | :departure(_) => receive(player)
      :timeout(limit) => await_timeout(player, @reported_ms, limit)
      :bot => await_bot(player, @reported_ms)
    }

    rest = if @game.turn is none {
      "{ending}\nTo play again, type: start\n"
    } else {
      @board_for(seat)
    }

    expect heard == "\n{news}\n\n{rest}"
  })

  @reported_ms = if cause is :departure(left_ms) { left_ms } else { heard_ms() }
  _ = tasks.map_index(@players.size, seat => {
    if not @present.has(seat) { expect send(@players[seat], "look\n") == no_room }
  })
}

fn Mirror.look(edit self, seat: Seat) {
  @away.retain(other => other != seat)
  expect send(@players[seat], "look\n") == @board_for(seat)
}

// Plays a line that a person is about to send.
fn Mirror.play_line(edit self, seat: Seat, line: Str) -> Turn fails ExpectedRefusal {
  move = parse_move(line)
  if 1990ms < @time_since_move() < 2010ms { wait(20ms) }  // A line takes a moment to arrive.
  var after = copy @game
  turn = after.play(seat, move) catch refusal {
    fail ExpectedRefusal { reply: "No: {story.of_refusal(refusal)}\n" }
  }

  if @last_move == (seat, move) and @time_since_move() < 2s {
    fail ExpectedRefusal { reply: just_made }
  }

  @game = after
  @last_move = (seat, move)
  @last_move_ms = checkpoint().at
  @away.retain(other => other != seat)
  turn
}

fn Mirror.try_move(edit self, seat: Seat, line: Str) {
  turn = @play_line(seat, line) catch refusal {
    expect send(@players[seat], "{line}\n") == refusal.reply
    return
  }

  @expect_report(story.of_turn(turn, @players), :typed(seat, line))
}

// The mirror's game and time don't change, so the server's mustn't either.
fn Mirror.say(self, speaker: Seat, text: Str) {
  line = "{@players[speaker]} says: {text}\n"
  expect send(@players[speaker], "say {text}\n") == line
  for seat, player in @players {
    if seat != speaker {
      expect receive(player) == if @present.has(seat) { line } else { "" }
    }
  }
}

fn Mirror.time_out(edit self, seat: Seat) {
  // These waits can add up to an hour, so the onlooker sends a blank line to keep their place.
  expect send("onlooker", "\n") == ""
  limit = @time_limit(seat)
  @away.push_unique(seat)
  @last_move = none
  turn = @game.play(seat, :discard(@game.view(seat).hand[0]))
  news = "{@players[seat]} is out of time.\n{story.of_turn(turn, @players)}"
  @expect_report(news, :timeout(limit))
}

fn Mirror.play_bot(edit self, seat: Seat) {
  turn = @game.play(seat, bot.choose(@game.view(seat)))
  @last_move = none
  @expect_report(story.of_turn(turn, @players), :bot)
}

fn Mirror.leave(edit self, seat: Seat, hangs_up: Bool) {
  left_ms = checkpoint().at
  if hangs_up {
    close(@players[seat])
    expect receive(@players[seat]) == welcome  // This is a new connection.
  } else {
    expect send(@players[seat], "leave\n") == "You leave tea.\n"
  }

  @game.leave(seat)
  @present.retain(other => other != seat)
  here = roll_call(@present.map(other => @players[other]))
  @expect_report("{@players[seat]} leaves. {here}", :departure(left_ms))
}

// Plays a game to its end among those in the room, and returns the names of those who stayed.
fn play_mirrored(seed: Int, players: [Text], edit rng: Rng) -> List<Text> {
  var mirror = Mirror.start(seed, players)
  while mirror.game.turn is some(seat) {
    anyone = mirror.present[rng.below(mirror.present.size)]
    match rng.below(43) {
      // No other step takes as long as this.
      _ if mirror.time_limit(seat) - mirror.time_on_turn() < 8s => mirror.time_out(seat)
      _ if mirror.away.has(seat) and rng.below(4) == 0 => mirror.time_out(seat)
      0 => mirror.leave(anyone, hangs_up: rng.below(2) == 0)
      1..=3 => mirror.time_out(seat)
      4..=7 => mirror.look(anyone)
      8..=12 => mirror.try_move(anyone, random_move(mirror.game.view(anyone), edit rng))
      13..=15 => mirror.say(anyone, random_move(mirror.game.view(anyone), edit rng))
      else => mirror.try_move(seat, random_move(mirror.game.view(seat), edit rng))
    }

    expect tasks.map(players, player => receive(player)).all(heard => heard == "")
  }

  mirror.present.map(seat => players[seat])
}

test "each player is sent their own view and refusals, the room's news, and nothing else" (
  seed: Int,
  player_count: PlayerCount,
) with scenarios {
  with_server(seed, () => {
    var rng = random.stream(seed, 1)
    players = List.filled_by(player_count, seat => "p{seat}")
    gather("cake", ["onlooker"])
    gather("tea", players)
    stayers = play_mirrored(seed, players, edit rng)

    // In a second game, they sit in other seats if someone has left.
    if stayers.size >= 2 { _ = play_mirrored(seed, stayers, edit rng) }
    expect receive("onlooker") == ""
  })
}

test "in any seats, bots play from their own views, and people are told no more than usual" (
  seed: Int,
  player_count: PlayerCount,
) with scenarios {
  with_server(seed, () => {
    var rng = random.stream(seed, 1), players: List<Text> = ["p0"]
    gather("tea", players)
    for seat in 1..player_count {
      name = "{if rng.below(3) == 0 { "p" } else { "b" }}{seat}"
      if is_bot(name) { _ = send("p0", "bot {name}\n") } else { gather("tea", [name]) }
      players.push(name)
    }

    for person in players.filter(name => not is_bot(name)) { _ = receive(person) }
    var mirror = Mirror.start(seed, players)
    var played_lines = List.filled(player_count, Text("swap"))
    while mirror.game.turn is some(seat) and not mirror.people().is_empty() {
      if rng.below(30) == 0 {
        mirror.leave(mirror.people()[rng.below(mirror.people().size)], hangs_up: false)
      } else if is_bot(players[seat]) {
        mirror.play_bot(seat)
      } else {
        // A person often tries their own last move again, sooner or later.
        is_again = rng.below(2) == 0
        line = if is_again {
          copy played_lines[seat]
        } else {
          random_move(mirror.game.view(seat), edit rng)
        }

        if rng.below(4) == 0 { wait(1s) }
        turn = mirror.play_line(seat, line) catch refusal {
          if is_again { expect send(players[seat], "{line}\n") == refusal.reply }
          continue
        }

        played_lines[seat] = line
        mirror.expect_report(story.of_turn(turn, players), :typed(seat, line))
      }
    }

    for seat in mirror.people() { _ = send(players[seat], "leave\n") }
    expect_room_closed("b1")
  })
}
