// Lemmas for secrets.stet. They take a turn a part at a time, and show that two games which look
// alike agree on each: the objections, the move, the services, and then what's reported.
part of game

proof fn objections_agree(one: Market, other: Market, seat: Seat, move: Move) {
  require markets_look_alike(one, other, seat)
  claim objection_to(one, seat, move) == objection_to(other, seat, move)

  if move is :swap { swap_objections_agree(one, other, seat) }
  if move is :save(guest, side, place) {
    save_objections_agree(one, other, seat, guest, side, place)
  }

  if move is :invite(guest, host) { invite_objections_agree(one, other, seat, guest, host) }
}

proof fn swap_objections_agree(one: Market, other: Market, seat: Seat) {
  require markets_look_alike(one, other, seat)
  claim objection_to(one, seat, :swap) == objection_to(other, seat, :swap)

  [a, b] = one.lanes
  [c, d] = other.lanes
  queue.separation_ignores_stools(head(a.queue) + tail(b.queue), head(c.queue) + tail(d.queue))
  queue.separation_ignores_stools(head(b.queue) + tail(a.queue), head(d.queue) + tail(c.queue))
}

proof fn save_objections_agree(
  one: Market,
  other: Market,
  seat: Seat,
  guest: Name,
  side: Side,
  place: Int,
) {
  require markets_look_alike(one, other, seat)

  spec move = Move.save(guest, side, place)
  claim objection_to(one, seat, move) == objection_to(other, seat, move)
}

proof fn cutting_in_agrees(
  one: [Place],
  other: [Place],
  seat: Seat,
  guest: Customer,
  host: Customer,
) {
  require queues_look_alike(one, other, seat)
  claim queues_look_alike(cut_in(one, guest, host), cut_in(other, guest, host), seat)
  claim stays_put(one, guest, host) == stays_put(other, guest, host)
  claim first_separated(cut_in(one, guest, host)) == first_separated(cut_in(other, guest, host))

  queue.finding_ignores_stools(one, other, guest)
  queue.finding_ignores_stools(stepped_out(one, guest), stepped_out(other, guest), host)
}

proof fn invite_objections_agree(
  one: Market,
  other: Market,
  seat: Seat,
  guest_name: Name,
  host_name: Name,
) {
  require markets_look_alike(one, other, seat)

  spec move = Move.invite(guest_name, host_name)
  claim objection_to(one, seat, move) == objection_to(other, seat, move)

  if waiting_named(one, guest_name) is some(guest)
      and waiting_named(one, host_name) is some(host)
      and are_waiting_friends(one, guest, host) {
    objection_is_to_cutting_in(one, seat, guest, host)
    objection_is_to_cutting_in(other, seat, guest, host)
    cutting_in_agrees(one.lanes[0].queue, other.lanes[0].queue, seat, guest, host)
    cutting_in_agrees(one.lanes[1].queue, other.lanes[1].queue, seat, guest, host)
  }
}

spec fn stay_alike(
  one: Market,
  other: Market,
  seat: Seat,
  mover: Seat,
  move: Move,
  other_move: Move,
) -> Bool {
  if after_move(one, mover, move) returns moved
      and after_move(other, mover, other_move) returns other_moved {
    markets_look_alike(moved, other_moved, seat)
  } else {
    true
  }
}

proof fn moves_agree(
  one: Market,
  other: Market,
  seat: Seat,
  mover: Seat,
  move: Move,
  other_move: Move,
) {
  require markets_look_alike(one, other, seat), moves_look_alike(move, other_move, mover, seat)
  claim stay_alike(one, other, seat, mover, move, other_move)

  if move is :swap { swaps_agree(one, other, seat, mover) }
  if move is :save(guest, side, place) and other_move is :save(other_guest, _, _) {
    saves_agree(one, other, seat, mover, guest, other_guest, side, place)
  }

  if move is :invite(guest, host) { invitations_agree(one, other, seat, mover, guest, host) }
}

proof fn swaps_agree(one: Market, other: Market, seat: Seat, mover: Seat) {
  require markets_look_alike(one, other, seat)
  claim stay_alike(one, other, seat, mover, :swap, :swap)
}

proof fn saves_agree(
  one: Market,
  other: Market,
  seat: Seat,
  mover: Seat,
  guest: Name,
  other_guest: Name,
  side: Side,
  place: Int,
) {
  require markets_look_alike(one, other, seat), mover != seat or guest == other_guest

  spec move = Move.save(guest, side, place)
  spec other_move = Move.save(other_guest, side, place)
  claim stay_alike(one, other, seat, mover, move, other_move)

  if after_move(one, mover, move) returns moved
      and after_move(other, mover, other_move) returns other_moved {
    x = moved.lanes[Int(side)].queue
    y = other_moved.lanes[Int(side)].queue
    prove look_alike(x[place - 1], y[place - 1], seat)
    prove queues_look_alike(x, y, seat)
  }
}

proof fn invitations_agree(
  one: Market,
  other: Market,
  seat: Seat,
  mover: Seat,
  guest_name: Name,
  host_name: Name,
) {
  require markets_look_alike(one, other, seat)

  spec move = Move.invite(guest_name, host_name)
  claim stay_alike(one, other, seat, mover, move, move)

  if waiting_named(one, guest_name) is some(guest)
      and waiting_named(one, host_name) is some(host)
      and are_waiting_friends(one, guest, host) {
    invitation_is_cutting_in(one, mover, guest, host)
    invitation_is_cutting_in(other, mover, guest, host)
    cutting_in_agrees(one.lanes[0].queue, other.lanes[0].queue, seat, guest, host)
    cutting_in_agrees(one.lanes[1].queue, other.lanes[1].queue, seat, guest, host)
  }
}

proof fn leaving_agrees(one: [Place], other: [Place], seat: Seat, person: Customer) {
  require queues_look_alike(one, other, seat)
  claim queues_look_alike(queue.without(one, person), queue.without(other, person), seat)

  if one.size > 0 {
    last = one.size - 1
    leaving_agrees(one[..last], other[..last], seat, person)
  }
}

proof fn sales_agree(one: Market, other: Market, side: Side) {
  require one.lanes[Int(side)].stock == other.lanes[Int(side)].stock
  claim if after_service(one, side) returns (after, service)
      and after_service(other, side) returns (other_after, other_service)
      and customers_of(service) == customers_of(other_service) {
    service.visits == other_service.visits
      and after.lanes[Int(side)].stock == other_after.lanes[Int(side)].stock
  }
}

proof fn services_agree(one: Market, other: Market, seat: Seat, side: Side) {
  require markets_look_alike(one, other, seat)
  claim if after_service(one, side) returns (after, service)
      and after_service(other, side) returns (other_after, other_service)
      and customers_of(service) == customers_of(other_service) {
    service == other_service and markets_look_alike(after, other_after, seat)
  }

  sales_agree(one, other, side)
  here = Int(side)
  if after_service(one, side) returns (after, service)
      and after_service(other, side) returns (other_after, other_service)
      and customers_of(service) == customers_of(other_service) {
    prove service.visits == other_service.visits
    if one.lanes[here].queue.first() is some(:stool(stool)) and not service.visits.is_empty() {
      prove other.lanes[here].queue[0] is :stool(twin) and twin.guest == stool.guest
      leaving_agrees(one.lanes[here].queue[1..], other.lanes[here].queue[1..], seat, stool.guest)
      leaving_agrees(one.lanes[1 - here].queue, other.lanes[1 - here].queue, seat, stool.guest)
    }

    prove queues_look_alike(after.lanes[here].queue, other_after.lanes[here].queue, seat)
    prove queues_look_alike(after.lanes[1 - here].queue, other_after.lanes[1 - here].queue, seat)
  }
}

proof fn both_services_agree(one: Market, other: Market, seat: Seat) {
  require markets_look_alike(one, other, seat)
  claim if after_both_serve(one) returns (after, services)
      and after_both_serve(other) returns (other_after, other_services)
      and customers_of(services[0]) == customers_of(other_services[0])
      and customers_of(services[1]) == customers_of(other_services[1]) {
    services == other_services and markets_look_alike(after, other_after, seat)
  }

  services_agree(one, other, seat, :a)
  if after_service(one, :a) returns (halfway, service)
      and after_service(other, :a) returns (other_halfway, other_service)
      and customers_of(service) == customers_of(other_service) {
    services_agree(halfway, other_halfway, seat, :b)
  }
}

proof fn credits_to_agree(seat: Seat, one: [Name], other: [Name], visits: [Visit]) {
  require every visit in visits {
    one.has(visit.customer.name) == other.has(visit.customer.name)
  }

  claim credits_to(seat, one, visits) == credits_to(seat, other, visits)

  if visits.size > 0 {
    credits_to_agree(seat, one, other, visits[..visits.size - 1])
  }
}

proof fn credits_agree(one: [Player], other: [Player], visits: [Visit]) {
  require one.size == other.size
  require every visit in visits {
    every at, player in one {
      player.relatives.has(visit.customer.name) == other[at].relatives.has(visit.customer.name)
    }
  }

  claim credits_for(one, visits) == credits_for(other, visits)

  if one.size > 0 {
    last = one.size - 1
    credits_agree(one[..last], other[..last], visits)
    credits_to_agree(last, one[last].relatives, other[last].relatives, visits)
  }
}

proof fn next_players_agree(
  one: [Player],
  other: [Player],
  from: Int,
  turn: Seat?,
  other_turn: Seat?,
) {
  require one.size == other.size, every at, player in one { player.has_left == other[at].has_left }
  require is_next(one, from, turn), is_next(other, from, other_turn)
  claim turn == other_turn
}

// One call of `Game.play`. `served` is the market once both carts have served.
spec data Play { before: Game, move: Move, served: Market, after: Game, turn: Turn }

// What `Game.play` claims of a turn, given what the carts did.
spec fn is_reported(play: Play, mover: Seat) -> Bool {
  opaque
  Play { before, move, served, turn, .. } = play
  turn.seat == mover
    and is_seen_as(move, turn.action)
    and turn.credits
      == credits_for(before.players, turn.services[0].visits + turn.services[1].visits)
    and (turn.day_end is not none) == served.is_over()
    and if turn.day_end is some(day_end) {
      day_end.day == before.day
        and day_end.unserved
          == before.players.map(player => still_waiting(served, player.relatives))
    }
}

// What it claims of the game, if the day goes on.
spec fn is_carried_on(play: Play, mover: Seat) -> Bool {
  opaque
  Play { before, served, after, turn, .. } = play
  after.market == served
    and after.day == before.day
    and is_next(after.players, mover + 1, after.turn)
    and after.players.size == before.players.size
    and every at, player in before.players {
      later = after.players[at]
      later.score
          == player.score
            + earned(player.relatives, turn.services[0].visits + turn.services[1].visits)
        and later.relatives == player.relatives
        and later.has_left == player.has_left
        and (at == mover or later.hand == player.hand)
    }
}

proof fn turn_in_full(before: Game, mover: Seat, move: Move) {
  claim if played(before, mover, move) returns some((after, turn)) {
    after_move(before.market, mover, move) returns moved and after_both_serve(moved) returns _ and {
      (served, services) = after_both_serve(moved)
      play = Play { before, move, served, after, turn }
      turn.services == services
        and is_reported(play, mover)
        and (turn.day_end is not none or is_carried_on(play, mover))
    }
  }
}

spec fn plays_look_alike(one: Play, other: Play, seat: Seat, mover: Seat) -> Bool {
  games_look_alike(one.before, other.before, seat)
    and moves_look_alike(one.move, other.move, mover, seat)
    and markets_look_alike(one.served, other.served, seat)
    and one.turn.services == other.turn.services
    and reveal_the_same(one.before, one.turn, other.before, other.turn)
}

proof fn reports_agree(one: Play, other: Play, seat: Seat, mover: Seat) {
  require plays_look_alike(one, other, seat, mover)
  require is_reported(one, mover), is_reported(other, mover)
  claim one.turn == other.turn

  credits_agree(
    one.before.players,
    other.before.players,
    one.turn.services[0].visits + one.turn.services[1].visits,
  )
}

proof fn games_stay_alike(one: Play, other: Play, seat: Seat, mover: Seat) {
  require plays_look_alike(one, other, seat, mover)
  require is_carried_on(one, mover), is_carried_on(other, mover)
  claim if mover != seat or one.after.players[seat].hand == other.after.players[seat].hand {
    games_look_alike(one.after, other.after, seat)
  }

  next_players_agree(
    one.after.players,
    other.after.players,
    mover + 1,
    one.after.turn,
    other.after.turn,
  )
}
