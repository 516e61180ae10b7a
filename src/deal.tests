test "each player gets a family of their own, all of it behind the crossing" (
  seed: Int,
  player_count: PlayerCount,
) {
  var rng = random.new(seed)
  Deal { market, families } = deal(edit rng, player_count)
  expect market.crowd.size == 10 + 4 * player_count
  expect Set.of(families.flat_map(family => family)).size == 4 * player_count

  tails = queue.tail(market.lane(:a).queue) + queue.tail(market.lane(:b).queue)
  for family in families {
    relatives = market.crowd.filter(person => family.has(person.name))
    expect relatives.size == 4 and relatives.count(person => person.kin is :alone) == 2
    expect relatives.all(person => tails.has(:customer(person)))
  }
}

test "a day opens with even queues, and at most a dumpling a head" (
  seed: Int,
  player_count: PlayerCount,
) {
  var rng = random.new(seed)
  market = deal(edit rng, player_count).market
  [a, b] = market.lanes
  expect (a.queue.size - b.queue.size).abs() <= 2
  expect a.stock.size + b.stock.size <= market.crowd.size
  expect Dumpling.all.all(kind => a.stock.has(kind) or b.stock.has(kind))
  expect market.crowd.all(person => person.first_choice != person.second_choice)
  expect market.crowd.all(
    person => a.stock.has(person.first_choice) != b.stock.has(person.first_choice)
  )
}

// Of the customers who aren't strangers in a game for two, a third are each player's relatives.
test "a customer's place, name, tastes and neighbor don't give away whose relative they are" {
  var owners_by_clue = Map<Text, List<Int?>>()
  for seed in 0..2000 {
    var rng = random.new(seed)
    Deal { market, families } = deal(edit rng, 2)
    for side in Side.all {
      var owner_ahead: Int? = none
      for at, place in queue.tail(market.lane(side).queue) {
        :customer(person) = place else panic("a day begins without stools")
        owner = families.find_where(family => family.has(person.name))
        var clues: List<Text> = [
          "place {side}{min(at, 5)}",
          "name {person.name}",
          "club {person.club}",
          "likes {person.first_choice} > {person.second_choice}",
        ]
        if at > 0 and person.kin is not :child_of(_) { clues.push("behind {owner_ahead else -1}") }
        for clue in clues { owners_by_clue.get_or_insert(clue, []).push(owner) }
        owner_ahead = owner
      }
    }
  }

  for _, owners in owners_by_clue {
    for seat in 0..2 {
      expect 20 <= 100 * owners.count(owner => owner == seat) / owners.size <= 45
    }
  }
}
