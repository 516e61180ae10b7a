// Draws what one player may see of the market, in 80 columns.
import ./customer { Customer, Name }
import ./deal { menu }
import ./game { SeenLane, SeenPlace, View }
import ./market { Side }
import ./queue { head_size }

const board_width = 80
const column_width = 38

pub fn proper(name: Name) -> Text { name.name[..1].upper_ascii() + name.name[1..] }

pub fn letter(side: Side) -> Text { side.name.upper_ascii() }

// `players` has the name of each seat's player, here and below.
pub fn scoreboard(scores: [Int], players: [Text]) -> Text {
  List.filled_by(players.size, seat => "{players[seat]} {scores[seat]}").join(", ")
}

pub fn draw(view: View, players: [Text]) -> Text {
  [a, b] = view.lanes
  heading = "Day {view.day} of {players.size}. Scores: {scoreboard(view.scores, players)}"
  var lines: List<Text> = [
    wrap_at_commas(heading),
    row("", " CART A", " CART B"),
    row("", stock_list(a, :a), stock_list(b, :b)),
  ]

  for at in 0..max(a.queue.size, b.queue.size) {
    if at == head_size {
      lines.push("    {"-".repeat(31)} >< crossing {"-".repeat(31)}")
    }

    lines.push(
      row("{at + 1}", cell(a.queue.get(at), view, players), cell(b.queue.get(at), view, players))
    )
  }

  cards = view.hand.map(card => card.name).sorted().join(", ")
  lines.push("Your relatives have a *. Your cards: {cards}.")
  if view.turn is some(seat) {
    lines.push(if seat == view.seat { "Your turn." } else { "Waiting for {players[seat]}." })
  }

  lines.join("\n")
}

fn wrap_at_commas(line: Str) -> Text {
  var wrapped = "", rest = Text(line)
  while rest.size > board_width {
    comma = rest[..board_width].find_last(',') else panic("any one name and score fit in a line")
    wrapped.add("{rest[..comma]},\n")
    rest = "  {rest[comma + 1..].trim_start()}"
  }

  wrapped + rest
}

fn row(number: Str, left: Str, right: Str) -> Text {
  "{number.pad_start(2)} {left.pad_end(column_width)} {right}".trim_end()
}

fn stock_list(lane: SeenLane, side: Side) -> Text {
  " " + menu(side).map(kind => "{lane.stock.count(other => other == kind)} {kind.name}").join(", ")
}

fn cell(place: SeenPlace?, view: View, players: [Text]) -> Text {
  match place {
    none => ""
    some(:customer(person)) => customer_cell(person, view.relatives.has(person.name))
    some(:own_stool(guest)) => " [your stool, for {proper(guest)}]"
    some(:stool(saver)) => " [{players[saver]}'s stool]"
  }
}

fn customer_cell(person: Customer, is_relative: Bool) -> Text {
  star = if is_relative { "*" } else { " " }
  likes = "{person.first_choice.name} > {person.second_choice.name}"
  note = match person.kin {
    :alone => ""
    :parent_of(_) => " parent"
    :child_of(_) => " child"
  }

  "{star}{proper(person.name).pad_end(5)} {likes.pad_end(15)} {person.club.name}{note}"
}
