// The lines that players type.
import ./customer { Name }
import ./game { Card, Move }
import ./market { Side }

pub const max_label_size = 12

// The name of a player or a room. Others see it, so it can't hold spaces or control characters.
pub type Label = Text
  where 1 <= it.size <= max_label_size and it.bytes.all(byte => byte is 'a'..='z' | '0'..='9')

// What a player says to their room. With a control character, or one that breaks the line or
// overrides its direction, it could pass for another's line.
pub type Remark = Text
  where not it.is_empty()
    and it.chars.all(
      char => Int(char) is not 0..=0x1f | 0x7f..=0x9f | 0x2028..=0x202e | 0x2066..=0x2069
    )

pub type Command =
  | join(room: Label, player: Label)
  | bot(Label)
  | dismiss(Text)
  | start
  | play(Move)
  | say(Remark)
  | look
  | leave
  | rules
  | help
  | quit

// A `misused` line begins as a command does, and holds advice on how to finish it.
pub type BadLine = unknown | too_long | misused(Text)

// Why a command was refused, in words for the player who sent it.
pub data Refused { reason: Text }

pub const help = """
  Commands:
    join ROOM NAME       sit down in a room, which opens if it's new
    bot NAME             seat a computer player in the room
    dismiss NAME         send a computer player away
    start                begin a game, once 2 to 5 players are in the room
    swap                 swap the queues' tails at the crossing
    save NAME PLACE      save a place for a customer, as in: save mei b4
    invite NAME FRIEND   have NAME cut in behind FRIEND, as in: invite mei tao
    discard CARD         spend your turn trading a card for a new one
    say TEXT             talk to everyone in the room
    look                 show the market again
    leave                leave the room, and any game for good
    rules                explain the game
    help                 show this list
    quit                 hang up
  """

pub const rules = """
  Two queues lead to two carts, and four of the customers are secretly your
  relatives. "pork > taro" means that a customer wants pork, or failing that taro.
  You score 3 for a relative's first choice, and 1 for their second.

  On your turn, you have 3 minutes to play a card or discard one. Then you draw.
    swap    Everyone behind the crossing changes queues.
    save    Put a stool behind the crossing, or at the back of a shorter queue.
            Only you know who it's for. When it reaches a cart, they come over
            from wherever they stand.
    invite  A customer cuts in right behind a friend, who is anyone in the same
            club (chess, opera or tango), in either queue.
  You may move anyone, but no move may separate a parent from the child behind.

  Then cart A serves its front place, and cart B does too. A parent and child are
  served together. Customers buy the best that's in stock there, or leave hungry.

  A day ends when the carts have nothing that anyone in line likes. There's a day
  for each player, with new relatives each time, and the highest total wins.
  """

pub fn parse(line: [u8]) -> Command fails BadLine {
  // A remark is all that follows the three letters of its command, but for the blanks at its ends.
  claim if succeeds and result is :say(remark) {
    remark.bytes == line.trim_start()[3..].trim_chars(ascii_set(" \t"))
  }

  // What's said keeps its capitals, its inner spaces and any bad bytes, so it isn't split up.
  if line.words().first() is some(word) and word.equals_no_case_ascii("say") {
    return :say(parse_remark(line.trim_start()[word.size..]))
  }

  text = line.utf8_lossy().lower_ascii()
  match text.words().list() {
    ["join", room, player] => :join(parse_label(room), parse_label(player))
    ["join", ..] => fail BadLine.misused("Type: join ROOM NAME")
    ["bot", name] => :bot(parse_label(name))
    ["bot", ..] => fail BadLine.misused("Type: bot NAME")
    ["dismiss", name] => :dismiss(name)
    ["dismiss", ..] => fail BadLine.misused("Type: dismiss NAME")
    ["start"] => :start
    ["swap"] => :play(:swap)
    ["save", guest, place] => :play(parse_save(parse_name(guest), place))
    ["save", ..] => fail BadLine.misused("Type: save NAME PLACE, as in: save mei b4")
    ["invite", guest, host] => :play(:invite(parse_name(guest), parse_name(host)))
    ["invite", ..] => fail BadLine.misused("Type: invite NAME FRIEND, as in: invite mei tao")
    ["discard", word] if Card.from_name(word) is some(card) => :play(:discard(card))
    ["discard", ..] => fail BadLine.misused("Type: discard swap, discard save or discard invite")
    ["look"] => :look
    ["leave"] => :leave
    ["rules"] => :rules
    ["help"] => :help
    ["quit"] => :quit
    else => fail BadLine.unknown
  }
}

spec fn has_unshowable(text: Str) -> Bool {
  text.chars.any(char => {
    code = Int(char)
    code <= 0x1f or 0x7f <= code <= 0x9f or 0x2028 <= code <= 0x202e or 0x2066 <= code <= 0x2069
  })
}

const blanks = ascii_set(" \t")

fn parse_remark(rest: [u8]) -> Remark fails BadLine {
  spec typed = rest.trim_chars(ascii_set(" \t"))
  claim if succeeds { result.bytes == typed }
  claim succeeds == (typed.size > 0 and typed.utf8() is some(text) and not has_unshowable(text))

  bytes = rest.trim_chars(blanks)
  if bytes.is_empty() { fail BadLine.misused("Type: say TEXT") }
  if bytes.utf8() is some(text) and Remark.of(text) is some(remark) { return remark }
  fail BadLine.misused("That can't be shown.")
}

fn parse_label(word: Str) -> Label fails BadLine {
  Label.of(word) else fail BadLine.misused("A name is 1 to {max_label_size} letters or digits.")
}

fn parse_name(word: Str) -> Name fails BadLine {
  Name.from_name(word) else fail BadLine.misused("No customer has that name.")
}

fn parse_save(guest: Name, place: Str) -> Move fails BadLine {
  for side in Side.all {
    digits = place.strip_prefix(side.name) else continue
    if digits.parse_digits(10) is some(number) { return :save(guest, side, number) }
  }

  fail BadLine.misused("A place is a queue and a number, such as a4 or b6.")
}
