import ./game { Game }

// The second player's view of the ticket's game, once Ann has made the first move.
fn view_after(move: Move) -> View {
  var game = Game(1, 2)
  _ = game.play(0, move)
  game.view(1)
}

test "of the moves that are best for its family, a bot makes the one that's worst for the rest" {
  view = view_after(:invite(:xia, :cora))
  expect choose(view) == :invite(:bea, :ravi)

  var market = imagine(view)
  market.invite(:bea, :ravi)
  expect forecast(market, view.relatives) == Forecast { own: 6, others: 13 }
}

test "a bot can't tell who a rival's stool is for" {
  move = choose(view_after(:save(:fen, :a, 4)))
  expect move is :invite(:jun, :cora | :wen)
  expect choose(view_after(:save(:bea, :a, 4))) == move
}

test "a bot with nothing to gain discards a swap, or else a save, or else an invite" {
  hand: List<Card> = [each(Card.all), each(Card.all), each(Card.all)]
  var view = Game(1, 2).view(0)
  view.hand = hand
  for edit lane in view.lanes { lane.stock.clear() }
  expect choose(view) == :discard([Card.swap, :save, :invite].filter(card => hand.has(card))[0])
}

test "a bot counts on its own stool's guest, if they're still in line, but not on a rival's" {
  ada = Customer { name: :ada, first_choice: :pork, second_choice: :chive, club: :chess }
  (stool, own) = each((game.SeenPlace.own_stool(:ada), 3), (:own_stool(:bao), 0), (:stool(1), 0))
  var view = Game(1, 2).view(0)
  view.lanes = [
    SeenLane { stock: [:pork], queue: [stool] },
    SeenLane { stock: [], queue: [:customer(ada)] },
  ]
  expect forecast(imagine(view), [:ada]) == Forecast { own, others: 0 }
}
