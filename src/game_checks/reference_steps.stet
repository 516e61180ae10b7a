// A turn's steps, written plainly. Only claims and proofs call these. They check `act` and `serve`,
// and mustn't be merged with them, since one slip would then change both.
part of game

// The market once this player's card has done its work, before anyone is served.
fn after_move(market: Market, seat: Seat, move: Move) -> Market fails Objection {
  var after = copy market
  if move is :swap { after.swap_tails() }
  if move is :save(guest, side, place) { after.save_place(guest, side, place, saver: seat) }
  if move is :invite(guest, host) { after.invite(guest, host) }
  after
}

// The market once a cart has served its front place, and what happened there.
fn after_service(market: Market, side: Side) -> (Market, Service) {
  var after = copy market
  visits = after.serve(side)
  if market.lanes[Int(side)].queue.first() is some(:stool(stool)) {
    return (after, Service { side, stool_of: stool.saver, visits })
  }

  (after, Service { side, stool_of: none, visits })
}

fn after_both_serve(market: Market) -> (Market, [Service; 2]) {
  (halfway, at_a) = after_service(market, :a)
  (after, at_b) = after_service(halfway, :b)
  (after, [at_a, at_b])
}
