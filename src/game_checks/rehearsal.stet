// Proves that a view is enough to find a legal move: one that works in a mock-up of the market,
// which is built from the view alone, is accepted in the real game.
part of game

// The market has the view's stock, and its customers and stools in their places. The stools may be
// for anyone.
pub spec fn is_mock_up(market: Market, view: View) -> Bool {
  every side in 0..2 {
    lane = market.lanes[side]
    seen = view.lanes[side]
    lane.stock == seen.stock
      and lane.queue.size == seen.queue.size
      and every at, place in seen.queue {
        if place is :customer(person) {
          lane.queue[at] == :customer(person)
        } else {
          lane.queue[at] is :stool(_)
        }
      }
  }
}

pub spec fn has_card_for(view: View, move: Move) -> Bool { view.hand.has(card_for(move)) }

pub spec fn passes_rehearsal(market: Market, view: View, move: Move) -> Bool {
  has_card_for(view, move) and after_move(market, view.seat, move) returns _
}

pub proof fn rehearsed_move_is_accepted(game: Game, seat: Seat, mock_up: Market, move: Move) {
  require game.turn == seat
  claim if game.view(seat) returns view
      and is_mock_up(mock_up, view)
      and passes_rehearsal(mock_up, view, move)
      and refusal_of(game, seat, move) returns refusal {
    refusal is none
  }

  if game.view(seat) returns view
      and is_mock_up(mock_up, view)
      and passes_rehearsal(mock_up, view, move) {
    allowed_alike(mock_up, game.market, seat, move)
  }
}

spec fn stand_alike(one: Market, other: Market) -> Bool {
  every side in 0..2 {
    queue.differ_only_in_stools(one.lanes[side].queue, other.lanes[side].queue)
  }
}

// A mock-up's crowd lacks those who have been served, but no move can name them.
proof fn same_are_waiting(one: Market, other: Market, name: Name) {
  require stand_alike(one, other)
  claim if waiting_named(one, name) is some(person) { waiting_named(other, name) == person }

  if waiting_named(one, name) is some(person) {
    prove one.lanes[0].queue.count_of(:customer(person))
        + one.lanes[1].queue.count_of(:customer(person))
      == 1
    prove other.lanes[0].queue.count_of(:customer(person))
        + other.lanes[1].queue.count_of(:customer(person))
      > 0
    prove other.crowd.has(person) and not other.served.has(person)
  }
}

proof fn cutting_in_ignores_stools(one: [Place], other: [Place], guest: Customer, host: Customer) {
  require queue.differ_only_in_stools(one, other)
  claim stays_put(one, guest, host) == stays_put(other, guest, host)
  claim first_separated(cut_in(one, guest, host)) == first_separated(cut_in(other, guest, host))

  queue.finding_ignores_stools(stepped_out(one, guest), stepped_out(other, guest), host)
}

proof fn allowed_alike(one: Market, other: Market, seat: Seat, move: Move) {
  require stand_alike(one, other), after_move(one, seat, move) returns _
  claim objection_to(other, seat, move) is none

  if move is :save(guest, _, _) { same_are_waiting(one, other, guest) }
  if move is :invite(guest_name, host_name)
      and waiting_named(one, guest_name) is some(guest)
      and waiting_named(one, host_name) is some(host)
      and are_waiting_friends(one, guest, host) {
    same_are_waiting(one, other, guest_name)  // The other market has the same guest,
    same_are_waiting(one, other, host_name)   // and the same host.
    objection_is_to_cutting_in(one, seat, guest, host)
    objection_is_to_cutting_in(other, seat, guest, host)
    cutting_in_ignores_stools(one.lanes[0].queue, other.lanes[0].queue, guest, host)
    cutting_in_ignores_stools(one.lanes[1].queue, other.lanes[1].queue, guest, host)
  }
}
