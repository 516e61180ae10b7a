// A game in progress in a room: who sits where, whose time is running, and what was played last.
// Each way of making a move returns the news of it, for the whole room.
import ./board
import ./bot
import ./command { Refused }
import ./game { Game, Move, Refusal, Seat, Turn }
import ./story

const turn_time = 3m
const away_turn_time = 20s
const away_warning = "You have 20 seconds. For the full 3 minutes, type: look"

// Whoever ends a day may open the next, so a move that's sent twice isn't always out of turn.
const repeat_time = 2s

// A bot has to move 1 to 3 seconds into its turn. This and the interval in clocks.stet leave a
// margin at both ends, and most of it for a busy server.
const bot_pause = 1250ms

// A person is away once they've run out of time, until they move or look.
pub type Occupant = person | away_person | bot

type TypedMove { seat: Seat, move: Move, typed_at: MonotonicTime }

// `players` and `occupants` have an item for each seat, including those that have been left.
pub type Sitting {
  game: Game,
  players: List<Text>,
  occupants: List<Occupant>,
  shown_at: MonotonicTime,
  last_move: TypedMove? = none,  // This is none if the game's last move was a bot's or a timeout's.
}

pub fn Sitting.new(seed: Int, take players: List<Text>, take occupants: List<Occupant>) -> Sitting {
  Sitting { game: Game(seed, players.size), players, occupants, shown_at: Clock.monotonic() }
}

fn Sitting.seat_of(self, name: Text) -> Seat {
  @players.find(name) else panic("nobody joins a room during its game")
}

fn Sitting.seat_on_turn(self) -> Seat { @game.turn else panic("a sitting ends with its game") }

fn Sitting.is_turn_of(self, occupant: Occupant) -> Bool {
  @game.turn is some(seat) and @occupants[seat] == occupant
}

pub fn Sitting.restart_turn_time(edit self) { @shown_at = Clock.monotonic() }

pub fn Sitting.is_overdue(self, now: MonotonicTime) -> Bool {
  now - @shown_at >= if @is_turn_of(:away_person) { away_turn_time } else { turn_time }
}

pub fn Sitting.is_bot_due(self, now: MonotonicTime) -> Bool {
  @is_turn_of(:bot) and now - @shown_at >= bot_pause
}

pub fn Sitting.board_for(self, name: Text) -> Text {
  seat = @seat_of(name)
  drawn = board.draw(@game.view(seat), @players)
  if @game.turn == seat and @is_turn_of(:away_person) { "{drawn}\n{away_warning}" } else { drawn }
}

// The final scores and the winners, or none while the game goes on.
pub fn Sitting.ending(self) -> Text? {
  if @game.turn is not none { return none }
  story.of_ending(@game.scores(), @game.winners(), @players)
}

// Brings a person back if they were away, and returns their board.
pub fn Sitting.look(edit self, name: Text) -> Text {
  @occupants[@seat_of(name)] = :person
  @board_for(name)
}

pub fn Sitting.leave(edit self, name: Text) { @game.leave(@seat_of(name)) }

// Every move is made here, so that `last_move` is always right. `typed_at` is none unless a person
// typed it.
fn Sitting.make_move(edit self, seat: Seat, move: Move, typed_at: MonotonicTime?) -> Turn
    fails Refusal {
  turn = @game.play(seat, move)
  @last_move = typed_at.map(time => TypedMove { seat, move, typed_at: time })
  turn
}

fn Sitting.is_repeat(self, seat: Seat, move: Move, now: MonotonicTime) -> Bool {
  last = @last_move else return false
  last.seat == seat and last.move == move and now - last.typed_at < repeat_time
}

fn Sitting.play_typed(edit self, seat: Seat, move: Move, now: MonotonicTime) -> Turn fails Refused {
  claim if fails { identical(self, old self) }

  // A move is remembered, and can't be made again for 2 seconds. Only the game refuses any other.
  claim if succeeds { @last_move == TypedMove { seat, move, typed_at: now } }
  claim if old @last_move is some(last)
      and (last.seat, last.move) == (seat, move)
      and now - last.typed_at < 2s {
    fails
  } else if game.refusal_of(old @game, seat, move) returns refusal {
    succeeds == (refusal is none)
  }

  // Every other refusal comes first.
  if @is_repeat(seat, move, now) and game.refusal_of(@game, seat, move) is none {
    fail Refused { reason: "You've just made that move. Try again in a few seconds." }
  }

  turn = @make_move(seat, move, now) catch refusal {
    fail Refused { reason: story.of_refusal(refusal) }
  }

  @occupants[seat] = :person
  turn
}

pub fn Sitting.play(edit self, name: Text, move: Move) -> Text fails Refused {
  turn = @play_typed(@seat_of(name), move, Clock.monotonic())
  story.of_turn(turn, @players)
}

pub fn Sitting.play_bot(edit self) -> Text {
  seat = @seat_on_turn()
  move = bot.choose(@game.view(seat))
  turn = @make_move(seat, move, none) catch _ { panic("a bot's move is always legal") }
  story.of_turn(turn, @players)
}

// Discards a card for the player whose turn it is.
pub fn Sitting.time_out(edit self) -> Text {
  seat = @seat_on_turn()
  if @is_turn_of(:person) { @occupants[seat] = :away_person }
  card = @game.view(seat).hand[0]
  turn = @make_move(seat, :discard(card), none) catch _ { panic("a discard is always allowed") }
  "{@players[seat]} is out of time.\n{story.of_turn(turn, @players)}"
}
