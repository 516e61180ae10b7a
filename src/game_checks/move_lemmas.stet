// Terms and lemmas about a move in one market: what it's objected to for, and what an invitation
// does to each queue. Both secrets_lemmas.stet and rehearsal.stet rest on these.
part of game

spec fn objection_to(market: Market, seat: Seat, move: Move) -> Objection? {
  if after_move(market, seat, move) fails objection { objection } else { none }
}

spec fn waiting_named(market: Market, name: Name) -> Customer? {
  market.crowd.first_where(person => person.name == name and not market.served.has(person))
}

spec fn stepped_out(line: [Place], guest: Customer) -> [Place] {
  if line.find(:customer(guest)) is some(at) { line.without(at) } else { line }
}

// Either queue after an invitation, whichever of the two friends it held.
spec fn cut_in(line: [Place], guest: Customer, host: Customer) -> [Place] {
  rest = stepped_out(line, guest)
  at = rest.find(:customer(host)) else return rest
  rest[..at + 1] + [:customer(guest)] + rest[at + 1..]
}

spec fn stays_put(line: [Place], guest: Customer, host: Customer) -> Bool {
  line.find(:customer(guest)) is some(at)
    and stepped_out(line, guest).find(:customer(host)) == at - 1
}

spec fn objection_to_friends(market: Market, guest: Customer, host: Customer) -> Objection? {
  a = market.lanes[0].queue
  b = market.lanes[1].queue
  if stays_put(a, guest, host) or stays_put(b, guest, host) { return :already_there }
  person = first_separated(cut_in(a, guest, host)) else first_separated(cut_in(b, guest, host))
  :separates(try person)
}

spec fn are_waiting_friends(market: Market, guest: Customer, host: Customer) -> Bool {
  waiting_named(market, guest.name) == guest
    and waiting_named(market, host.name) == host
    and guest != host
    and guest.club == host.club
}

proof fn each_friend_is_in_one_queue(market: Market, guest: Customer, host: Customer) {
  require are_waiting_friends(market, guest, host)

  spec a = market.lanes[0].queue
  spec b = market.lanes[1].queue
  claim (a.find(:customer(guest)) is none) != (b.find(:customer(guest)) is none)
  claim (stepped_out(a, guest).find(:customer(host)) is none)
    != (stepped_out(b, guest).find(:customer(host)) is none)

  prove a.count_of(:customer(guest)) + b.count_of(:customer(guest)) == 1
  prove a.count_of(:customer(host)) + b.count_of(:customer(host)) == 1
}

proof fn objection_is_to_cutting_in(market: Market, seat: Seat, guest: Customer, host: Customer) {
  require are_waiting_friends(market, guest, host)

  spec a = market.lanes[0].queue
  spec move = Move.invite(guest.name, host.name)
  claim objection_to(market, seat, move) == objection_to_friends(market, guest, host) by {
    cases a.find(:customer(guest)) is none, stepped_out(a, guest).find(:customer(host)) is none
  }

  each_friend_is_in_one_queue(market, guest, host)
}

proof fn invitation_is_cutting_in(market: Market, seat: Seat, guest: Customer, host: Customer) {
  require are_waiting_friends(market, guest, host)

  spec a = market.lanes[0].queue
  spec b = market.lanes[1].queue
  claim if after_move(market, seat, :invite(guest.name, host.name)) returns moved {
    moved.lanes[0].queue == cut_in(a, guest, host)
      and moved.lanes[1].queue == cut_in(b, guest, host)
  } by {
    cases a.find(:customer(guest)) is none, stepped_out(a, guest).find(:customer(host)) is none
  }

  each_friend_is_in_one_queue(market, guest, host)
}
