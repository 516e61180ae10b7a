// Puts turns and refusals into words. `players` has the name of each seat's player.
import ./board { letter, proper, scoreboard }
import ./customer { Customer }
import ./game { Action, Credit, DayEnd, Refusal, Seat, Service, Turn }
import ./market { Objection, Visit }

pub fn of_turn(turn: Turn, players: [Text]) -> Text {
  var lines: List<Text> = ["{players[turn.seat]} {of_action(turn.action)}."]
  for service in turn.services { lines.append(of_service(service, turn.credits, players)) }
  if turn.day_end is some(day_end) { lines.append(of_day_end(day_end, players)) }
  lines.join("\n")
}

fn of_action(action: Action) -> Text {
  match action {
    :swapped => "swaps the tails at the crossing"
    :saved(side, place) => "saves place {letter(side)}{place} for someone"
    :invited(guest, host) => "has {proper(guest)} cut in behind {proper(host)}"
    :discarded(card) => "discards {if card is :invite { "an" } else { "a" }} {card.name}"
  }
}

fn of_service(service: Service, credits: [Credit], players: [Text]) -> List<Text> {
  var lines = List<Text>()
  if service.stool_of is some(seat) {
    stool = "{players[seat]}'s stool"
    lines.push(match service.visits.first() {
      some(visit) => "{proper(visit.customer.name)} hurries over to {stool}."
      none => "Nobody comes for {stool}."
    })
  }

  for visit in service.visits { lines.push(of_visit(visit, credits, players)) }
  lines.map(line => "  Cart {letter(service.side)}: {line}")
}

fn of_visit(visit: Visit, credits: [Credit], players: [Text]) -> Text {
  name = proper(visit.customer.name)
  outcome = match visit.bought {
    some(kind) if kind == visit.customer.first_choice => "{name} buys {kind.name}."
    some(kind) => "{name} settles for {kind.name}."
    none => "{name} leaves hungry."
  }

  credit = credits.first_where(credit => credit.relative == visit.customer.name) else return outcome
  "{outcome} That's {players[credit.seat]}'s relative: +{credit.points}."
}

fn of_day_end(day_end: DayEnd, players: [Text]) -> List<Text> {
  var lines: List<Text> = ["Day {day_end.day} is over, and the carts pack up."]
  for seat, names in day_end.unserved {
    if names.is_empty() { continue }
    lines.push("  Left in line from {players[seat]}'s family: {names.map(proper).join(", ")}.")
  }

  lines
}

pub fn of_ending(scores: [Int], winners: [Seat], players: [Text]) -> Text {
  names = winners.map(seat => players[seat]).join(" and ")
  verdict = if winners.size == 1 { "{names} wins!" } else { "{names} share the win!" }
  "Game over. Scores: {scoreboard(scores, players)}. {verdict}"
}

pub fn of_refusal(refusal: Refusal) -> Text {
  match refusal {
    :game_over => "The game is over."
    :not_your_turn => "It isn't your turn."
    :no_card(card) => "You have no {card.name} card."
    :objection(objection) => of_objection(objection)
  }
}

fn of_objection(objection: Objection) -> Text {
  match objection {
    :separates(person) => "That would separate {pair_of(person)}."
    :not_waiting(name) => "{proper(name)} isn't in either queue."
    :not_friends => "It takes two friends, who are in the same club."
    :already_there => "They're already standing there."
    :no_such_place(first, last) if first == last => "In that queue you can only save place {first}."
    :no_such_place(first, last) => "In that queue you can save a place from {first} to {last}."
  }
}

fn pair_of(person: Customer) -> Text {
  (parent, child) = match person.kin {
    :parent_of(child_name) => (person.name, child_name)
    :child_of(parent_name) => (parent_name, person.name)
    :alone => panic("only a parent or a child can be separated")
  }

  "{proper(parent)} from their child {proper(child)}"
}
