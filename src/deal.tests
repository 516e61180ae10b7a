test "each player gets a family of their own, all of it behind the crossing" (
  seed: Int,
  player_count: PlayerCount,
) {
  var rng = random.new(seed)
  Deal { market, families } = deal(edit rng, player_count)
  expect market.crowd.size == 10 + 4 * player_count
  expect Set.of(families.flat_map(family => family)).size == 4 * player_count

  tails = queue.tail(market.lane(:a).queue) + queue.tail(market.lane(:b).queue)
  for family in families {
    relatives = market.crowd.filter(person => family.has(person.name))
    expect relatives.size == 4 and relatives.count(person => person.kin is :alone) == 2
    expect relatives.all(person => tails.has(:customer(person)))
  }
}

test "a day opens with even queues, and at most a dumpling a head" (
  seed: Int,
  player_count: PlayerCount,
) {
  var rng = random.new(seed)
  market = deal(edit rng, player_count).market
  [a, b] = market.lanes
  expect (a.queue.size - b.queue.size).abs() <= 2
  expect a.stock.size + b.stock.size <= market.crowd.size
  expect Dumpling.all.all(kind => a.stock.has(kind) or b.stock.has(kind))
  expect market.crowd.all(person => person.first_choice != person.second_choice)
  expect market.crowd.all(
    person => a.stock.has(person.first_choice) != b.stock.has(person.first_choice)
  )
}
