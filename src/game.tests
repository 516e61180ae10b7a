import ./customer { Customer }

// Everyone likes pork and then chive. Ada is seat 0's relative, Bao and Cora are seat 1's, and Dev
// is a stranger.
fn small_game() -> Game {
  var market = Market.new([:pork, :chive, :chive], [:lamb])
  pork_lover = Customer { name: :ada, first_choice: :pork, second_choice: :chive, club: :chess }
  market.line_up(:a, pork_lover)
  market.line_up(:a, Customer { ..pork_lover, name: :bao })
  market.line_up(:a, Customer { ..pork_lover, name: :dev })
  market.line_up(:b, Customer { ..pork_lover, name: :cora })
  game_in(market, [:ada], [:bao, :cora])
}

// The first day of a game for two, with these relatives for each seat.
fn game_in(market: Market, first: [Name], second: [Name]) -> Game {
  game = Game(1, 2)
  players: List<Player> = [
    Player { ..game.players[0], relatives: first },
    Player { ..game.players[1], relatives: second },
  ]
  Game { ..game, market, players }
}

fn Game.discard_any(edit self) -> Turn {
  seat = @turn else panic("the game is over")
  @play(seat, :discard(@players[seat].hand[0]))
}

test "a first choice scores 3, a second 1, and a stranger or an empty hand nothing" {
  var game = small_game()
  expect game.discard_any().credits == [
    Credit { seat: 0, relative: :ada, points: 3 },
    Credit { seat: 1, relative: :cora, points: 0 },
  ]
  expect game.discard_any().credits == [Credit { seat: 1, relative: :bao, points: 1 }]
  expect game.discard_any().credits == []
  expect game.scores() == [3, 1]
  expect game.winners() == [0]
}

test "a day that sells out shows who was left, and the next player opens a new one" {
  var game = small_game()
  game.players[1].relatives = [:dev]
  _ = game.play(0, :invite(:cora, :ada))
  _ = game.discard_any()
  expect game.discard_any().day_end == DayEnd { day: 1, unserved: [[], [:dev]] }
  expect game.day == 2 and game.turn == 1 and game.market.served == []
}

test "a move needs the turn and the card, and only that card is replaced" {
  var game = small_game()
  game.players[0].hand = [:save, :invite, :save]
  game.deck = [:swap]
  expect game.play(1, :swap) fails :not_your_turn
  expect game.play(0, :swap) fails :no_card(:swap)
  expect game.play(0, :invite(:bao, :ada)) fails :objection(:already_there)
  expect game.play(0, :invite(:dev, :ada)).action == :invited(:dev, :ada)
  expect game.players[0].hand == [:save, :swap, :save]
  expect game.turn == 1
}

test "a swap trades the tails, and then each cart serves one place" {
  var game = Game(1, 2)
  [a, b] = copy game.market.lanes
  expect game.play(0, :swap).action == :swapped
  expect game.market.lane(:a).queue == a.queue[1..3] + b.queue[3..]
  expect game.market.lane(:b).queue == b.queue[1..3] + a.queue[3..]
}

test "cart A serves first, and so gets a customer whom both carts are about to serve" {
  // Cora is at the front of queue B.
  var market = Market.new([:pork, :chive], [:chive])
  cora = Customer { name: :cora, first_choice: :pork, second_choice: :chive, club: :chess }
  market.line_up(:b, cora)
  var game = game_in(market, [:cora], [])
  expect game.play(0, :save(:cora, :a, 1)).services == [
    Service { side: :a, stool_of: 0, visits: [Visit { side: :a, customer: cora, bought: :pork }] },
    Service { side: :b, stool_of: none, visits: [] },
  ]
  expect game.scores() == [3, 0]
}

expect Game(1, 3).winners() == [0, 1, 2]

fn Game.random_move(self, edit rng: Rng) -> Move {
  names = rng.sample(@market.crowd, 2).map(person => person.name)
  match rng.below(20) {
    0 => :discard(Card.all[rng.below(3)])
    1 => :swap
    2..=9 => :save(names[0], Side.all[rng.below(2)], rng.below(9))
    else => :invite(names[0], names[1])
  }
}

test "a game of random moves ends, with a day opened by each player" (
  seed: Int,
  player_count: PlayerCount,
) {
  var game = Game(seed, player_count), rng = random.stream(seed, 1)
  var openers: List<Seat> = [0], credited = List.filled(player_count, 0), turns = 0
  while game.turn is some(seat) {
    turn = game.play(seat, game.random_move(edit rng)) catch _ { continue }
    turns += 1
    expect turns <= 60 * player_count
    for credit in turn.credits { credited[credit.seat] += credit.points }
    if turn.day_end is none {
      expect game.turn == (seat + 1) % player_count
    } else if game.turn is some(opener) {
      openers.push(opener)
    }
  }

  expect openers == List.filled_by(player_count, seat => Seat(seat))
  expect game.scores() == credited
  expect game.play(0, :swap) fails :game_over
}

test "each day, every player is shown a whole family of that day's crowd" (
  seed: Int,
  player_count: PlayerCount,
) {
  var game = Game(seed, player_count)
  for day in 1..=player_count {
    for seat in 0..player_count {
      view = game.view(seat)
      family = game.market.waiting().filter(person => view.relatives.has(person.name))
      expect view.day == day and family.size == 4
      expect family.count(person => person.kin is :alone) == 2
      expect family.any(parent => family.any(child => customer.are_parent_and_child(parent, child)))
    }

    while game.discard_any().day_end is none {}
  }

  expect game.turn is none
}

test "only the player who saved a place learns who it's for" {
  var for_ada = small_game(), for_bao = small_game()
  expect for_ada.play(0, :save(:ada, :a, 4)).action == for_bao.play(0, :save(:bao, :a, 4)).action
  expect for_ada.view(1) == for_bao.view(1)
  expect for_bao.view(1).lanes[0].queue.last() == :stool(0)
  expect for_bao.view(0).lanes[0].queue.last() == :own_stool(:bao)
  expect for_bao.view(1).relatives == [:bao, :cora]
}

test "on any day, a place can be saved for a rival's relative" (
  seed: Int,
  player_count: PlayerCount,
) {
  var game = Game(seed, player_count)
  while game.turn is some(seat) {
    rival = game.players[(seat + 1) % player_count]
    back = game.market.lane(:a).queue.size + 1
    game.players[seat].hand[0] = :save
    for person in game.market.waiting() {
      if rival.relatives.has(person.name) and person.kin is :alone {
        expect refusal_of(game, seat, :save(person.name, :a, back)) is none
      }
    }

    _ = game.discard_any()
  }
}

test "a stool belongs to whoever saved it, in any seat" {
  saver = each(1, 2)
  var game = Game(1, 3)
  for _ in 0..saver { _ = game.discard_any() }
  guest = game.market.waiting().last_where(person => person.kin is :alone) else panic("no guest")
  _ = game.play(saver, :save(guest.name, :a, game.market.lane(:a).queue.size + 1))
  for seat in 0..3 {
    seen = if seat == saver { SeenPlace.own_stool(guest.name) } else { :stool(saver) }
    expect game.view(seat).lanes[0].queue.last() == seen
  }
}

test "play goes on without those who leave, until only one is left to win" {
  var game = Game(1, 4)
  game.players[0].score = 99
  game.leave(2)
  expect game.turn == 0
  game.leave(0)
  expect game.turn == 1
  _ = game.discard_any()
  expect game.turn == 3
  _ = game.discard_any()
  expect game.turn == 1
  game.leave(3)
  expect game.turn is none and game.winners() == [1]
}

test "the day of a player who has left is opened by the next" {
  var game = Game(1, 3)
  game.leave(1)
  while game.day == 1 { _ = game.discard_any() }
  expect game.turn == 2
}

test "a rival can't tell which card will be drawn, from the first deck or the second" {
  var draws = List.filled(48, List<Card>())
  for seed in 0..600 {
    var game = Game(seed, 2)
    for edit cards in draws { cards.push(draw(edit game.deck, edit game.rng)) }
  }

  for cards in draws {
    for card in Card.all { expect 150 <= cards.count(other => other == card) <= 250 }
  }
}

test "no day is dealt like another, in the same game or a different one" {
  var crowds = Set<List<Name>>()
  for seed in 0..20 {
    var game = Game(seed, 5)
    for _ in 1..=5 {
      expect crowds.add(game.market.crowd.map(person => person.name))
      while game.discard_any().day_end is none {}
    }
  }
}
