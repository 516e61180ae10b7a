// What the scenes of several subjects share. Each connection is named for its player.
import random { Rng }
import tasks
import server/scenarios { checkpoint, write_bytes, write_bytes_until }
import ../command
import ../game { Card, Move, View }
import ../market { Side }
import ./replies { silence_goodbye, welcome }

// Sends text on the named connection, which stays open, and returns what arrives within a second.
pub fn send(connection: Str, text: Str) -> Text {
  write_bytes(connection, text, 1s).bytes().utf8_lossy()
}

pub fn receive(connection: Str) -> Text { send(connection, "") }

// Sends one player's text while they all read, and returns what each hears.
pub fn send_to_room(players: [Text], sender: Str, text: Str) -> List<Text> {
  tasks.map(players, player => send(player, if player == sender { text } else { "" }))
}

// Whether the connection is still open, and has been sent nothing since it was last read.
pub fn is_undisturbed(connection: Str) -> Bool {
  reply = write_bytes(connection, "", 1s)
  reply.bytes().is_empty() and not reply.is_closed()
}

pub fn is_closed_for_silence(connection: Str) -> Bool {
  reply = write_bytes(connection, "", 1s)
  reply.bytes().ends_with(silence_goodbye) and reply.is_closed()
}

// Expects that Ann and Bob each hear just these lines when the speaker sends the text.
pub fn expect_both_hear(speaker: Str, text: Str, lines: Str) {
  expect send(speaker, text) == lines
  expect receive(if speaker == "ann" { "bob" } else { "ann" }) == lines
}

// A read ends once nothing has arrived for 100 ms, and the simulated client notices that up to
// 60 ms late. So `heard_ms` is never early, and is late by `reading_error` at most.
const read_pause = 100ms
const reading_error = 60ms

// When the reply that has just been read arrived.
pub fn heard_ms() -> Int { checkpoint().at - read_pause.ms() }

// Expects to hear nothing for a second after `since_ms`, and then a turn before three have passed.
// Returns that turn's report, and what follows it.
pub fn await_bot(connection: Str, since_ms: Int) -> Text {
  text = write_bytes(connection, "", 4s).bytes().utf8_lossy()
  expect 1000 <= heard_ms() - since_ms <= 3000
  text
}

// Expects to hear nothing for `limit` after `since_ms`, and then within a second that someone is
// out of time. Returns that report, and what follows it.
pub fn await_timeout(connection: Str, since_ms: Int, limit: Duration) -> Text {
  text = write_bytes(connection, "", 4m).bytes().utf8_lossy()
  waited = Duration.from_ms(heard_ms() - since_ms)
  expect limit - reading_error <= waited <= limit + 1s + reading_error
  expect text.contains(" is out of time.\n")
  text
}

// Reads until the end of a game.
pub fn sit_out_game(connection: Str, opening: Str) -> Text {
  write_bytes_until(connection, opening, 3h, so_far => so_far.bytes().contains("Game over."))
    .bytes()
    .utf8_lossy()
}

// Seats each player in the room, on a connection of the same name, and reads what they're told.
pub fn gather(room: Str, players: [Text]) {
  for player in players { _ = send(player, "join {room} {player}\n") }
  for player in players { _ = receive(player) }
}

// Seats Ann in the room "tea", and then these bots.
pub fn ann_with_bots(bots: [Text]) {
  gather("tea", ["ann"])
  for name in bots {
    expect send("ann", "bot {name}\n").starts_with("ann seats {name}, a bot.")
  }
}

// Starts a game for Ann and Bob, and returns her board. With seed 1, her relatives are Hana, Fen,
// Arlo and Yuki, and his are Cora, Wen, Omar and Mei. Omar is at B4, with his child Mei behind him.
pub fn start_game() -> Text {
  gather("tea", ["ann", "bob"])
  _ = send("ann", "start\n")
  _ = receive("bob")
  send("ann", "look\n")
}

// Expects that a newcomer, on the connection "new", can take this name in "tea" and is alone there.
pub fn expect_room_closed(name: Str) {
  expect send("new", "join tea {name}\n") == welcome + "{name} joins tea. Here: {name}.\n"
}

// The line that discards the first card on a board.
pub fn first_discard(board_text: Str) -> Text {
  cards = board_text.cut_text("Your cards: ").1 else panic("no cards")
  "discard {cards.cut(',').0}\n"
}

pub fn parse_move(line: Str) -> Move {
  request = command.parse(line) catch _ { panic("not a command: {line}") }
  :play(move) = request else panic("not a move: {line}")
  move
}

pub fn random_move(view: View, edit rng: Rng) -> Text {
  names = (view.lanes[0].queue + view.lanes[1].queue).filter_map(
    place => if place is :customer(person) { person.name } else { none }
  )
  one = names[rng.below(names.size)].name
  other = names[rng.below(names.size)].name
  card = Card.all[rng.below(Card.all.size)]
  if rng.below(8) == 0 { return "discard {card.name}" }
  match card {
    :swap => "swap"
    :save => "save {one} {Side.all[rng.below(2)].name}{3 + rng.below(3)}"
    :invite => "invite {one} {other}"
  }
}

pub const longest_say = "say {"x".repeat(252)}\n"

// Sends `count` of the longest lines, reading as it goes, and returns the replies.
pub fn flood(speaker: Str, count: Int) -> Text {
  var replies = ""
  for _ in 0..count / 100 { replies.add(send(speaker, longest_say.repeat(100))) }
  replies
}

// Where seats are drawn at random, a bot's name begins with "b", and a person's with "p".
pub fn is_bot(name: Str) -> Bool { name.starts_with("b") }

pub fn roll_call(names: [Text]) -> Text {
  "Here: {names.map(name => "{name}{if is_bot(name) { " (bot)" } else { "" }}").join(", ")}."
}
