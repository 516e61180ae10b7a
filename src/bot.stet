// How a computer player chooses its move. All that it's given is its own View, so it can't cheat.
import ./customer { Customer, Name }
import ./game { Card, Game, Move, Seat, SeenLane, View }
import ./market { Lane, Market, Side }
import ./queue { Place, Stool }

// The guest of a stool that nobody will come for. No real customer's first choice is chive.
const nobody = Customer { name: :ada, first_choice: :chive, second_choice: :chive, club: :chess }

// The points that the rest of a day brings a bot's relatives, and all the other customers.
data Forecast { own: Int = 0, others: Int = 0 }

fn Forecast.beats(self, other: Forecast) -> Bool {
  @own > other.own or (@own == other.own and @others < other.others)
}

// A tie goes to the discard, or else to the move that's tried first.
pub fn choose(view: View) -> Move uses nothing {
  require not view.hand.is_empty()
  claim imagine(view) returns _ and game.passes_rehearsal(imagine(view), view, result)

  market = imagine(view)
  var choice = Move.discard(spare_card(view.hand)), best = forecast(market, view.relatives)
  for move in moves_to_try(view) {
    invariant game.passes_rehearsal(market, view, choice)

    var trial = copy market
    _ = game.act(edit trial, view.seat, move) catch _ { continue }
    outcome = forecast(trial, view.relatives)
    if outcome.beats(best) {
      choice = move
      best = outcome
    }
  }

  choice
}

// In any game, the move that a bot chooses on its turn is accepted.
pub proof fn is_never_refused(real: Game, seat: Seat) {
  require real.turn == seat
  claim if real.view(seat) returns view
      and choose(view) returns move
      and game.refusal_of(real, seat, move) returns refusal {
    refusal is none
  }

  if real.view(seat) returns view and choose(view) returns move {
    game.rehearsed_move_is_accepted(real, seat, imagine(view), move)
  }
}

// Its move doesn't depend on its rivals' secrets, or on the cards and days to come.
pub proof fn never_cheats(one: Game, other: Game, seat: Seat) {
  require game.games_look_alike(one, other, seat)
  claim choose(one.view(seat)) == choose(other.view(seat))

  game.view_keeps_secrets(one, other, seat)
}

fn spare_card(hand: [Card]) -> Card {
  if hand.has(:swap) { :swap } else if hand.has(:save) { :save } else { :invite }
}

fn customers_in(view: View) -> List<Customer> {
  (view.lanes[0].queue + view.lanes[1].queue).filter_map(place => if place is :customer(person) {
    person
  } else {
    none
  })
}

// Every way to use a card in the hand, legal or not. A board doesn't show the order of the cards or
// of the relatives, so the order of these mustn't depend on either.
fn moves_to_try(view: View) -> List<Move> {
  claim every move in result { game.has_card_for(view, move) }

  customers = customers_in(view)
  var moves = List<Move>()
  if view.hand.has(:swap) { moves.push(:swap) }
  for guest in customers {
    if view.hand.has(:save) {
      for side in Side.all {
        last = view.lanes[Int(side)].queue.size + 1
        for place in 1..=last { moves.push(:save(guest.name, side, place)) }
      }
    }

    if view.hand.has(:invite) {
      for host in customers { moves.push(:invite(guest.name, host.name)) }
    }
  }

  moves
}

// The market as the view shows it, in which nobody will come for a rival's stool.
fn imagine(view: View) -> Market {
  claim game.is_mock_up(result, view)

  Market.of_lanes([imagine_lane(view.lanes[0], view), imagine_lane(view.lanes[1], view)])
}

fn imagine_lane(lane: SeenLane, view: View) -> Lane {
  queue = lane.queue.map(place => match place {
    :customer(person) => Place.customer(person)
    :own_stool(name) => :stool(Stool { guest: guest_named(name, view), saver: view.seat })
    :stool(saver) => :stool(Stool { guest: nobody, saver })
  })

  Lane { stock: lane.stock, queue }
}

// A stool's guest may have been served already.
fn guest_named(name: Name, view: View) -> Customer {
  customers_in(view).first_where(person => person.name == name) else nobody
}

// Plays out the day as if everyone only discarded. It needn't look for the day's end, since nobody
// who's served after that would find anything to buy.
fn forecast(take market: Market, relatives: [Name]) -> Forecast {
  var points = Forecast {}
  while market.lanes.any(lane => not lane.queue.is_empty()) {
    for side in Side.all {
      for visit in market.serve(side) {
        if relatives.has(visit.customer.name) {
          points.own += game.points_for(visit)
        } else {
          points.others += game.points_for(visit)
        }
      }
    }
  }

  points
}
