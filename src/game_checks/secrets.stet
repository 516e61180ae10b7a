// Proves that what a player is shown doesn't depend on their rivals' secrets. Each proof compares
// two games that differ only in those. They rest on secrets_lemmas.stet and move_lemmas.stet.
part of game

// The places are the same, unless they're a rival's stools for different guests.
spec fn look_alike(one: Place, other: Place, seat: Seat) -> Bool {
  one == other
    or (one is :stool(x) and other is :stool(y) and x.saver == y.saver and x.saver != seat)
}

spec fn queues_look_alike(one: [Place], other: [Place], seat: Seat) -> Bool {
  one.size == other.size and every at, place in one { look_alike(place, other[at], seat) }
}

spec fn markets_look_alike(one: Market, other: Market, seat: Seat) -> Bool {
  one.crowd == other.crowd and one.served == other.served and every side in 0..2 {
    one.lanes[side].stock == other.lanes[side].stock
      and queues_look_alike(one.lanes[side].queue, other.lanes[side].queue, seat)
  }
}

// The games may differ in the rivals' hands, relatives and guests, and in the cards and days to
// come.
pub spec fn games_look_alike(one: Game, other: Game, seat: Seat) -> Bool {
  one.day == other.day
    and one.turn == other.turn
    and seat < one.players.size
    and one.players.size == other.players.size
    and one.players[seat] == other.players[seat]
    and markets_look_alike(one.market, other.market, seat)
    and every at, player in one.players {
      player.score == other.players[at].score and player.has_left == other.players[at].has_left
    }
}

// A view doesn't depend on the rivals' hands, relatives or guests, or on the cards and days to
// come.
pub proof fn view_keeps_secrets(one: Game, other: Game, seat: Seat) {
  require one.day == other.day, one.turn == other.turn
  require seat < one.players.size, one.players.size == other.players.size
  require one.players[seat] == other.players[seat]
  require every at, player in one.players { player.score == other.players[at].score }
  require every side in 0..2 {
    x = one.market.lanes[side]
    y = other.market.lanes[side]
    x.stock == y.stock and queues_look_alike(x.queue, y.queue, seat)
  }

  claim one.view(seat) == other.view(seat)
}

// Nor does whether a move is refused, or why, so a player can't find a secret by trying moves.
pub proof fn refusals_keep_secrets(one: Game, other: Game, seat: Seat, move: Move) {
  require games_look_alike(one, other, seat)
  claim if refusal_of(one, seat, move) returns in_one
      and refusal_of(other, seat, move) returns in_other {
    in_one == in_other
  }

  objections_agree(one.market, other.market, seat, move)
}

// The moves are the same, unless a rival saves the same place for different guests.
spec fn moves_look_alike(one: Move, other: Move, mover: Seat, seat: Seat) -> Bool {
  one == other
    or (mover != seat
      and one is :save(_, side, place)
      and other is :save(_, other_side, other_place)
      and (side, place) == (other_side, other_place))
}

spec fn customers_of(service: Service) -> [Customer] { service.visits.map(visit => visit.customer) }

// What the rules do give away: who comes up to each cart and whose relatives they are, and when
// the day ends, everyone's relatives.
spec fn reveal_the_same(one: Game, turn: Turn, other: Game, other_turn: Turn) -> Bool {
  customers_of(turn.services[0]) == customers_of(other_turn.services[0])
    and customers_of(turn.services[1]) == customers_of(other_turn.services[1])
    and every at in 0..min(one.players.size, other.players.size) {
      relatives = one.players[at].relatives
      other_relatives = other.players[at].relatives
      (turn.day_end is none or relatives == other_relatives)
        and every visit in turn.services[0].visits + turn.services[1].visits {
          relatives.has(visit.customer.name) == other_relatives.has(visit.customer.name)
        }
    }
}

fn played(game: Game, seat: Seat, move: Move) -> (Game, Turn)? {
  var trial = copy game
  turn = trial.play(seat, move) catch _ { return none }
  (trial, turn)
}

// A turn tells the room nothing more. For the rest of the day the games still look alike, apart
// from any card that this player draws, so no later board, refusal or turn tells either.
pub proof fn turns_keep_secrets(
  one: Game,
  other: Game,
  seat: Seat,
  mover: Seat,
  move: Move,
  other_move: Move,
) {
  require games_look_alike(one, other, seat), moves_look_alike(move, other_move, mover, seat)
  claim if played(one, mover, move) returns some((after, turn))
      and played(other, mover, other_move) returns some((other_after, other_turn))
      and reveal_the_same(one, turn, other, other_turn) {
    turn == other_turn
      and if turn.day_end is none
          and (mover != seat or after.players[seat].hand == other_after.players[seat].hand) {
            games_look_alike(after, other_after, seat)
          }
  }

  turn_in_full(one, mover, move)
  turn_in_full(other, mover, other_move)
  if played(one, mover, move) returns some((after, turn))
      and played(other, mover, other_move) returns some((other_after, other_turn))
      and reveal_the_same(one, turn, other, other_turn) {
    moved = after_move(one.market, mover, move)
    other_moved = after_move(other.market, mover, other_move)
    moves_agree(one.market, other.market, seat, mover, move, other_move)
    both_services_agree(moved, other_moved, seat)
    play = Play { before: one, move, served: after_both_serve(moved).0, after, turn }
    other_play = Play {
      before: other,
      move: other_move,
      served: after_both_serve(other_moved).0,
      after: other_after,
      turn: other_turn,
    }

    reports_agree(play, other_play, seat, mover)
    if turn.day_end is none { games_stay_alike(play, other_play, seat, mover) }
  }
}
