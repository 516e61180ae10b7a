// Lemmas for secrets.stet, which show that the market takes no notice of who a stool is for.
part of game

spec fn objection_to(market: Market, seat: Seat, move: Move) -> Objection? {
  if after_move(market, seat, move) fails objection { objection } else { none }
}

proof fn objections_agree(one: Market, other: Market, seat: Seat, move: Move) {
  require markets_look_alike(one, other, seat)
  claim objection_to(one, seat, move) == objection_to(other, seat, move)

  if move is :swap { swap_objections_agree(one, other, seat) }
  if move is :save(guest, side, place) {
    save_objections_agree(one, other, seat, guest, side, place)
  }

  if move is :invite(guest, host) { invite_objections_agree(one, other, seat, guest, host) }
}

proof fn swap_objections_agree(one: Market, other: Market, seat: Seat) {
  require markets_look_alike(one, other, seat)
  claim objection_to(one, seat, :swap) == objection_to(other, seat, :swap)

  [a, b] = one.lanes
  [c, d] = other.lanes
  queue.separation_ignores_stools(head(a.queue) + tail(b.queue), head(c.queue) + tail(d.queue))
  queue.separation_ignores_stools(head(b.queue) + tail(a.queue), head(d.queue) + tail(c.queue))
}

proof fn save_objections_agree(
  one: Market,
  other: Market,
  seat: Seat,
  guest: Name,
  side: Side,
  place: Int,
) {
  require markets_look_alike(one, other, seat)

  spec move = Move.save(guest, side, place)
  claim objection_to(one, seat, move) == objection_to(other, seat, move)
}

spec fn waiting_named(market: Market, name: Name) -> Customer? {
  market.crowd.first_where(person => person.name == name and not market.served.has(person))
}

spec fn stepped_out(line: [Place], guest: Customer) -> [Place] {
  if line.find(:customer(guest)) is some(at) { line.without(at) } else { line }
}

// Either queue after an invitation, whichever of the two friends it held.
spec fn cut_in(line: [Place], guest: Customer, host: Customer) -> [Place] {
  rest = stepped_out(line, guest)
  at = rest.find(:customer(host)) else return rest
  rest[..at + 1] + [:customer(guest)] + rest[at + 1..]
}

spec fn stays_put(line: [Place], guest: Customer, host: Customer) -> Bool {
  line.find(:customer(guest)) is some(at)
    and stepped_out(line, guest).find(:customer(host)) == at - 1
}

spec fn objection_to_friends(market: Market, guest: Customer, host: Customer) -> Objection? {
  a = market.lanes[0].queue
  b = market.lanes[1].queue
  if stays_put(a, guest, host) or stays_put(b, guest, host) { return :already_there }
  person = first_separated(cut_in(a, guest, host)) else first_separated(cut_in(b, guest, host))
  :separates(try person)
}

spec fn are_waiting_friends(market: Market, guest: Customer, host: Customer) -> Bool {
  waiting_named(market, guest.name) == guest
    and waiting_named(market, host.name) == host
    and guest != host
    and guest.club == host.club
}

proof fn invitation_is_cutting_in(market: Market, seat: Seat, guest: Customer, host: Customer) {
  require are_waiting_friends(market, guest, host)

  spec a = market.lanes[0].queue
  spec b = market.lanes[1].queue
  spec move = Move.invite(guest.name, host.name)
  claim objection_to(market, seat, move) == objection_to_friends(market, guest, host) by {
    cases a.has(:customer(guest)), a.has(:customer(host))
  }

  prove a.count_of(:customer(guest)) + b.count_of(:customer(guest)) == 1
  prove a.count_of(:customer(host)) + b.count_of(:customer(host)) == 1
  prove (a.find(:customer(guest)) is none) != (b.find(:customer(guest)) is none)
  prove (stepped_out(a, guest).find(:customer(host)) is none)
    != (stepped_out(b, guest).find(:customer(host)) is none)
}

proof fn cutting_in_agrees(
  one: [Place],
  other: [Place],
  seat: Seat,
  guest: Customer,
  host: Customer,
) {
  require queues_look_alike(one, other, seat)
  claim stays_put(one, guest, host) == stays_put(other, guest, host)
  claim first_separated(cut_in(one, guest, host)) == first_separated(cut_in(other, guest, host))

  queue.finding_ignores_stools(one, other, guest)
  queue.finding_ignores_stools(stepped_out(one, guest), stepped_out(other, guest), host)
  queue.separation_ignores_stools(cut_in(one, guest, host), cut_in(other, guest, host))
}

proof fn invite_objections_agree(
  one: Market,
  other: Market,
  seat: Seat,
  guest_name: Name,
  host_name: Name,
) {
  require markets_look_alike(one, other, seat)

  spec move = Move.invite(guest_name, host_name)
  claim objection_to(one, seat, move) == objection_to(other, seat, move)

  if waiting_named(one, guest_name) is some(guest)
      and waiting_named(one, host_name) is some(host)
      and are_waiting_friends(one, guest, host) {
    invitation_is_cutting_in(one, seat, guest, host)
    invitation_is_cutting_in(other, seat, guest, host)
    cutting_in_agrees(one.lanes[0].queue, other.lanes[0].queue, seat, guest, host)
    cutting_in_agrees(one.lanes[1].queue, other.lanes[1].queue, seat, guest, host)
  }
}
