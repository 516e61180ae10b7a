// Proves that what a player is shown doesn't depend on their rivals' secrets. Each proof compares
// two games that differ only in those. The lemmas that they rest on are in secrets_lemmas.stet.
part of game

// The places are the same, unless they're a rival's stools for different guests.
spec fn look_alike(one: Place, other: Place, seat: Seat) -> Bool {
  one == other
    or (one is :stool(x) and other is :stool(y) and x.saver == y.saver and x.saver != seat)
}

spec fn queues_look_alike(one: [Place], other: [Place], seat: Seat) -> Bool {
  one.size == other.size and every at, place in one { look_alike(place, other[at], seat) }
}

spec fn markets_look_alike(one: Market, other: Market, seat: Seat) -> Bool {
  one.crowd == other.crowd and one.served == other.served and every side in 0..2 {
    one.lanes[side].stock == other.lanes[side].stock
      and queues_look_alike(one.lanes[side].queue, other.lanes[side].queue, seat)
  }
}

// The games may differ in the rivals' hands, relatives and guests, and in the cards and days to
// come.
spec fn games_look_alike(one: Game, other: Game, seat: Seat) -> Bool {
  one.day == other.day
    and one.turn == other.turn
    and seat < one.players.size
    and one.players.size == other.players.size
    and one.players[seat] == other.players[seat]
    and markets_look_alike(one.market, other.market, seat)
    and every at, player in one.players {
      player.score == other.players[at].score and player.has_left == other.players[at].has_left
    }
}

// A view doesn't depend on the rivals' hands, relatives or guests, or on the cards and days to
// come.
pub proof fn view_keeps_secrets(one: Game, other: Game, seat: Seat) {
  require one.day == other.day, one.turn == other.turn
  require seat < one.players.size, one.players.size == other.players.size
  require one.players[seat] == other.players[seat]
  require every at, player in one.players { player.score == other.players[at].score }
  require every side in 0..2 {
    x = one.market.lanes[side]
    y = other.market.lanes[side]
    x.stock == y.stock and queues_look_alike(x.queue, y.queue, seat)
  }

  claim one.view(seat) == other.view(seat)
}

fn refusal_of(game: Game, seat: Seat, move: Move) -> Refusal? {
  var trial = copy game
  _ = trial.play(seat, move) catch refusal { return refusal }
  none
}

// Nor does whether a move is refused, or why, so a player can't find a secret by trying moves.
pub proof fn refusals_keep_secrets(one: Game, other: Game, seat: Seat, move: Move) {
  require games_look_alike(one, other, seat)
  claim if refusal_of(one, seat, move) returns in_one
      and refusal_of(other, seat, move) returns in_other {
    in_one == in_other
  }

  objections_agree(one.market, other.market, seat, move)
}
