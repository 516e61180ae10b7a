// The terms in which game.stet's claims are written. Each says a rule in its own way, and mustn't
// be merged with the code that it checks, since one slip would then change both.
part of game

// Nobody has been served yet, and each player has a whole family.
spec fn is_new_day(game: Game) -> Bool {
  game.market.served.is_empty() and every player in game.players {
    player.relatives.size == 4 and player.relatives.all_distinct(name => name)
  }
}

// The hands differ only in one card, which was the one that the move needs.
spec fn is_paid_for(move: Move, hand: [Card], new_hand: [Card]) -> Bool {
  card: Card = match move {
    :swap => :swap
    :save(..) => :save
    :invite(..) => :invite
    :discard(discarded) => discarded
  }

  any at in 0..hand.size {
    hand[at] == card and at < new_hand.size and new_hand == hand.with_item_at(at, new_hand[at])
  }
}

spec fn is_seen_as(move: Move, action: Action) -> Bool {
  match move {
    :swap => action == :swapped
    :save(_, side, place) => action == :saved(side, place)
    :invite(guest, host) => action == :invited(guest, host)
    :discard(card) => action == :discarded(card)
  }
}

spec fn places_in(market: Market) -> Int { market.lanes[0].queue.size + market.lanes[1].queue.size }

spec fn worth(visit: Visit) -> Int {
  if visit.bought is none { return 0 }
  if visit.bought == visit.customer.first_choice { 3 } else { 1 }
}

// What a player with these relatives deserves for these visits.
spec fn earned(relatives: [Name], visits: [Visit]) -> Int {
  visits.sum(visit => if relatives.has(visit.customer.name) { worth(visit) } else { 0 })
}

spec fn credits_to(seat: Seat, relatives: [Name], visits: [Visit]) -> [Credit] {
  visit = visits.last() else return []
  earlier = credits_to(seat, relatives, visits[..visits.size - 1])
  if not relatives.has(visit.customer.name) { return earlier }
  earlier + [Credit { seat, relative: visit.customer.name, points: worth(visit) }]
}

// A credit for each visit of each player's relatives, in the order of the seats.
spec fn credits_for(players: [Player], visits: [Visit]) -> [Credit] {
  player = players.last() else return []
  seat = players.size - 1
  credits_for(players[..seat], visits) + credits_to(seat, player.relatives, visits)
}

spec fn still_waiting(market: Market, relatives: [Name]) -> [Name] {
  relatives.filter(name => any person in market.crowd {
    person.name == name and not market.served.has(person)
  })
}

spec fn next_deal(game: Game) -> Deal {
  var rng = game.rng
  dealt = deal.deal(edit rng, game.players.size)
  dealt
}

spec fn has_two_present(players: [Player]) -> Bool {
  any one in 0..players.size {
    any other in 0..one { not players[one].has_left and not players[other].has_left }
  }
}

// Going around the table from a seat, `turn` skips just those who have left. It's none if there's
// nobody to play against.
spec fn is_next(players: [Player], from: Int, turn: Seat?) -> Bool {
  seat = turn else return not has_two_present(players)
  has_two_present(players)
    and seat < players.size
    and not players[seat].has_left
    and every at, player in players {
      is_skipped = if from <= seat { from <= at < seat } else { from <= at or at < seat }
      if is_skipped { player.has_left }
    }
}

// The lane's real stock and queue, in which this seat's own stools show their guests.
spec fn is_shown_truly(lane: Lane, seen: SeenLane, seat: Seat) -> Bool {
  seen.stock == lane.stock
    and seen.queue.size == lane.queue.size
    and every at, place in seen.queue {
      match place {
        :customer(person) => lane.queue[at] == :customer(person)
        :own_stool(guest) =>
          lane.queue[at] is :stool(stool) and stool.saver == seat and stool.guest.name == guest
        :stool(saver) => lane.queue[at] is :stool(stool) and stool.saver == saver and saver != seat
      }
    }
}
