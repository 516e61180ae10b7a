// A whole game: hands, turns, scores and days. Its secrets are private to this module.
// All of its code that runs is in this file. The parts in game_checks/ only check it.
part game_checks/terms, game_checks/reference_steps, game_checks/move_lemmas
part game_checks/secrets, game_checks/secrets_lemmas, game_checks/rehearsal

import random { Rng }
import ./customer { Customer, Dumpling, Name }
import ./deal { Deal, PlayerCount, max_players, min_players }
import ./market { Lane, Market, Objection, Side, Visit, is_in_crowd }
import ./queue { Place, first_separated, head, tail }

pub const first_choice_points = 3
pub const second_choice_points = 1
const copies_in_deck = 8

pub type Seat = Size
pub type Card = swap | save | invite

pub type Move =
  | swap
  | save(guest: Name, side: Side, place: Int)
  | invite(guest: Name, host: Name)
  | discard(Card)

pub type Refusal = game_over | not_your_turn | no_card(Card) | objection(Objection)

// A move as everyone sees it, which leaves out who a place is saved for.
pub type Action =
  | swapped
  | saved(side: Side, place: Int)
  | invited(guest: Name, host: Name)
  | discarded(Card)

// What one cart did after a move. `stool_of` is set if a stool was at its front.
pub data Service { side: Side, stool_of: Seat?, visits: List<Visit> }

// A relative who has been served, and so is no longer a secret.
pub data Credit { seat: Seat, relative: Name, points: Int }

// `unserved` has each player's relatives who were still in line.
pub data DayEnd { day: Int, unserved: List<List<Name>> }

// All that the whole room learns from a turn.
pub data Turn {
  seat: Seat,
  action: Action,
  services: [Service; 2],
  credits: List<Credit>,
  day_end: DayEnd?,
}

// A place as one player sees it. Only their own stools show a guest.
pub type SeenPlace = customer(Customer) | own_stool(guest: Name) | stool(saver: Seat)

pub data SeenLane { stock: List<Dumpling>, queue: List<SeenPlace> }

// All that one player may know.
pub data View {
  seat: Seat,
  day: Int,
  turn: Seat?,
  scores: List<Int>,
  lanes: [SeenLane; 2],
  hand: List<Card>,
  relatives: List<Name>,
}

type Player { hand: List<Card>, relatives: List<Name>, score: Int = 0, has_left: Bool = false }

pub type Game {
  players: List<Player>,
  market: Market,
  rng: Rng,
  deck: List<Card> = [],
  day: Int = 1,
  pub readonly turn: Seat? = 0,  // This is none once the game is over.
} where min_players <= players.size <= max_players
  // The game never waits for a player who has left.
  claim if @turn is some(seat) { seat < @players.size and not @players[seat].has_left }

  // There's always a card to discard, and a last day.
  claim every player in @players { player.hand.size == 3 }
  claim 1 <= @day <= @players.size

  // Everyone's relatives are in today's crowd, and nobody is related to two players.
  claim every player in @players {
    every name in player.relatives { is_in_crowd(@market, name) }
  }
  claim every seat, player in @players {
    every other_seat, other in @players {
      seat == other_seat or every name in player.relatives { not other.relatives.has(name) }
    }
  }

pub fn Game.new(seed: i128, player_count: PlayerCount) -> Game {
  claim is_new_day(result) and result.day == 1 and result.turn == 0
  claim result.players.size == player_count
  claim every player in result.players { player.score == 0 and not player.has_left }

  var rng = random.new(seed)
  first_day = deal.deal(edit rng, player_count)
  players = first_day.families.map(relatives => Player { hand: copy Card.all[..], relatives })
  Game { players, market: first_day.market, rng }
}

table card_for(move: Move) -> Card {
  :swap          => :swap
  :save(..)      => :save
  :invite(..)    => :invite
  :discard(card) => card
}

// Makes a move, has both carts serve, and passes the turn on.
pub fn Game.play(edit self, seat: Seat, move: Move) -> Turn fails Refusal {
  // That leaves a score's overflow, and the deal's check that nobody is lined up twice.
  claim never panics except [score, deal.join_shorter_queue]
  claim if fails { identical(self, old self) }

  // A move needs the turn and the card. With those, it's refused just when the market objects, and
  // for its reason. The market never objects to a discard.
  claim if old @turn is none {
    fails :game_over
  } else if old @turn != seat {
    fails :not_your_turn
  } else if not (old @players)[seat].hand.has(card_for(move)) {
    fails :no_card(card) and card == card_for(move)
  } else if after_move(old @market, seat, move) fails objection {
    fails :objection(given) and given == objection
  } else {
    succeeds
  }

  // The market changes by just the move and one service at each cart, and the turn reports those.
  claim if succeeds {
    after_move(old @market, seat, move) returns moved and after_both_serve(moved) returns _ and {
      (served, services) = after_both_serve(moved)
      result.services == services and if result.day_end is none { @market == served }
    }
  }

  // Relatives only change with the day, which ends just when the carts can serve nobody.
  claim if succeeds {
    (served, _) = after_both_serve(after_move(old @market, seat, move))
    (result.day_end is not none) == served.is_over()
      and if served.is_over() and old @day != @players.size {
        @day == old @day + 1 and is_new_day(self)
      } else {
        @day == old @day
          and @market == served
          and every at, player in old @players { @players[at].relatives == player.relatives }
      }
  }

  // The move costs its player that card, and nobody else anything.
  claim if succeeds {
    is_paid_for(move, (old @players)[seat].hand, @players[seat].hand)
      and every at, player in old @players {
        @players[at].has_left == player.has_left
          and (at == seat or @players[at].hand == player.hand)
      }
  }

  // The turn goes around the table, each day is opened by its own seat, and the last ends the game.
  claim if succeeds {
    if result.day_end is none {
      is_next(@players, seat + 1, @turn)
    } else if old @day == @players.size {
      @turn is none
    } else {
      is_next(@players, old @day, @turn)
    }
  }

  // Silent players discard, so this means that their day can't go on for good.
  claim if succeeds and move is :discard(_) and result.day_end is none {
    places_in(@market) < places_in(old @market)
  }

  // Nor can the bots at their table undo that, however many places they save.
  claim if succeeds and result.day_end is none { places_in(@market) <= places_in(old @market) }

  claim @players.size == old @players.size
  claim if succeeds {
    every at, player in old @players {
      @players[at].score
        == player.score
          + earned(player.relatives, result.services[0].visits + result.services[1].visits)
    }
  }

  // The room is told of just the relatives who were served, and of the rest once the day is over.
  claim if succeeds {
    result.credits
      == credits_for(old @players, result.services[0].visits + result.services[1].visits)
  }

  claim if succeeds and result.day_end is some(day_end) {
    (served, _) = after_both_serve(after_move(old @market, seat, move))
    day_end.day == old @day
      and day_end.unserved.size == @players.size
      and every at, player in old @players {
        day_end.unserved[at] == still_waiting(served, player.relatives)
      }
  }

  claim if succeeds { result.seat == seat and is_seen_as(move, result.action) }

  turn = @turn else fail Refusal.game_over
  if seat != turn { fail Refusal.not_your_turn }
  card = card_for(move)
  in_hand = @players[seat].hand.find(card) else fail Refusal.no_card(card)
  action = act(edit @market, seat, move) catch objection { fail Refusal.objection(objection) }

  // These steps make the proofs quicker and steadier.
  prove after_move(old @market, seat, move) returns moved and moved == @market
  spec moved_market = @market
  @players[seat].hand[in_hand] = draw(edit @deck, edit @rng)
  services = [serve(edit @market, :a), serve(edit @market, :b)]
  prove after_both_serve(moved_market) returns _
    and after_both_serve(moved_market) == (@market, services)
  credits = score(edit @players, services[0].visits + services[1].visits)
  @turn = next_to_play(@players, seat + 1)
  day_end = if @market.is_over() { @end_day() } else { none }
  Turn { seat, action, services, credits, day_end }
}

// Why this move would be refused, or none if it would be played.
pub fn refusal_of(game: Game, seat: Seat, move: Move) -> Refusal? {
  var trial = copy game
  _ = trial.play(seat, move) catch refusal { return refusal }
  none
}

pub fn act(edit market: Market, seat: Seat, move: Move) -> Action fails Objection {
  match move {
    :swap => {
      market.swap_tails()
      :swapped
    }
    :save(guest, side, place) => {
      market.save_place(guest, side, place, seat)
      :saved(side, place)
    }
    :invite(guest, host) => {
      market.invite(guest, host)
      :invited(guest, host)
    }
    :discard(card) => :discarded(card)
  }
}

fn draw(edit deck: List<Card>, edit rng: Rng) -> Card {
  if deck.is_empty() {
    for card in Card.all { deck.grow_by(copies_in_deck, card) }
    rng.shuffle(edit deck)
  }

  deck.pop() else panic("the deck has just been refilled")
}

fn serve(edit market: Market, side: Side) -> Service {
  claim after_service(old market, side) returns _
    and after_service(old market, side) == (market, result)

  front = market.lane(side).queue.first()
  stool_of: Seat? = if front is some(:stool(stool)) { stool.saver } else { none }
  Service { side, stool_of, visits: market.serve(side) }
}

pub fn points_for(visit: Visit) -> Int {
  bought = visit.bought else return 0
  if bought == visit.customer.first_choice { first_choice_points } else { second_choice_points }
}

fn score(edit players: [Player], visits: [Visit]) -> List<Credit> {
  claim every at, player in old players {
    players[at] == Player { ..player, score: players[at].score }
      and players[at].score == player.score + earned(player.relatives, visits)
  }

  claim result == credits_for(old players, visits)

  var credits = List<Credit>()
  for seat in 0..players.size {
    invariant credits == credits_for((old players)[..seat], visits)
    invariant every at, player in old players {
      players[at] == Player { ..player, score: players[at].score }
        and players[at].score
          == player.score + if at < seat { earned(player.relatives, visits) } else { 0 }
    }

    spec before = players
    for done, visit in visits {
      invariant players[seat].score
        == before[seat].score + earned(before[seat].relatives, visits[..done])
      invariant every at, player in before {
        players[at] == Player { ..player, score: players[at].score }
          and (at == seat or players[at].score == player.score)
      }

      invariant credits
        == credits_for((old players)[..seat], visits)
          + credits_to(seat, (old players)[seat].relatives, visits[..done])

      if not players[seat].relatives.has(visit.customer.name) { continue }
      players[seat].score += points_for(visit)
      credits.push(Credit { seat, relative: visit.customer.name, points: points_for(visit) })
    }
  }

  credits
}

// There's a day for each player, so that each goes first once.
fn Game.end_day(edit self) -> DayEnd {
  claim result.day == old @day and result.unserved.size == @players.size
  claim every seat, player in old @players {
    result.unserved[seat] == still_waiting(old @market, player.relatives)
  }

  // The new market and the new families come from one deal.
  claim if old @day != @players.size {
    dealt = next_deal(old self)
    @market == dealt.market
      and every seat, player in @players { player.relatives == dealt.families[seat] }
  }

  waiting = @market.waiting().map(person => person.name)
  unserved = @players.map(player => player.relatives.filter(name => waiting.has(name)))
  day_end = DayEnd { day: @day, unserved }
  if @day == @players.size {
    @turn = none
    return day_end
  }

  next_day = deal.deal(edit @rng, @players.size)
  @market = next_day.market
  for seat, edit player in @players { player.relatives = next_day.families[seat] }
  @turn = next_to_play(@players, @day)
  @day += 1
  day_end
}

// The first player who's still here, from a seat onward. It's none if too few are left to play.
fn next_to_play(players: [Player], from: Int) -> Seat? {
  claim is_next(players, from, result)

  seats = seats_present(players)
  if seats.size < min_players { return none }
  seats.first_where(seat => seat >= from) else seats[0]
}

fn seats_present(players: [Player]) -> List<Seat> {
  claim every seat in result { seat < players.size and not players[seat].has_left }
  claim every seat, player in players { player.has_left or result.has(seat) }
  claim every at in 0..result.size {
    every earlier in 0..at { result[earlier] < result[at] }
  }

  List.filled_by(players.size, seat => Seat(seat)).filter(seat => not players[seat].has_left)
}

// The player's turns are skipped from now on. Their relatives and stools stay in the queues.
pub fn Game.leave(edit self, seat: Seat) {
  spec leaver = Player { ..(old @players)[seat], has_left: true }
  claim identical(self, Game { ..old self, players: @players, turn: @turn })
  claim @players == (old @players).with_item_at(seat, leaver)
  claim if old @turn is some(turn) { is_next(@players, turn, @turn) } else { @turn is none }

  @players[seat].has_left = true
  if @turn is some(turn) { @turn = next_to_play(@players, turn) }
}

pub fn Game.scores(self) -> List<Int> { @players.map(player => player.score) }

// The best scorers among those who stayed.
pub fn Game.winners(self) -> List<Seat> {
  claim every seat in result { seat < @players.size }
  claim every seat, player in @players {
    result.has(seat)
      == (not player.has_left
        and every rival in @players { rival.has_left or rival.score <= player.score })
  }

  seats = seats_present(@players)
  best = seats.map(seat => @players[seat].score).max()
  seats.filter(seat => @players[seat].score == best)
}

pub fn Game.view(self, seat: Seat) -> View {
  // A view that showed nothing would keep every secret, so it also has to be true.
  claim every side in 0..2 {
    is_shown_truly(@market.lanes[side], result.lanes[side], seat)
  }

  claim result.seat == seat and result.day == @day and result.turn == @turn
  claim result.hand == @players[seat].hand and result.relatives == @players[seat].relatives
  claim result.scores.size == @players.size
    and every at, player in @players { result.scores[at] == player.score }

  View {
    seat,
    day: @day,
    turn: @turn,
    scores: @scores(),
    lanes: [see_lane(@market.lanes[0], seat), see_lane(@market.lanes[1], seat)],
    hand: @players[seat].hand,
    relatives: @players[seat].relatives,
  }
}

fn see_lane(lane: Lane, seat: Seat) -> SeenLane {
  queue = lane.queue.map(place => match place {
    :customer(person) => SeenPlace.customer(person)
    :stool(stool) if stool.saver == seat => :own_stool(stool.guest.name)
    :stool(stool) => :stool(stool.saver)
  })

  SeenLane { stock: lane.stock, queue }
}
