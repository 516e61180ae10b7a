import random { Rng }
import ./board
import ./deal { PlayerCount }
import ./game { Game, SeenPlace }

// The second player's view of a game for two with seed 1, once the first has made this move.
fn view_after(move: Move) -> View {
  var game = Game(1, 2)
  _ = game.play(0, move)
  game.view(1)
}

test "of the moves that are best for its family, a bot makes the one that's worst for the rest" {
  view = view_after(:invite(:xia, :cora))
  expect choose(view) == :invite(:bea, :ravi)

  var market = imagine(view)
  market.invite(:bea, :ravi)
  expect forecast(market, view.relatives) == Forecast { own: 6, others: 13 }
}

test "a bot can't tell who a rival's stool is for" {
  move = choose(view_after(:save(:fen, :a, 4)))
  expect move is :invite(:jun, :cora | :wen)
  expect choose(view_after(:save(:bea, :a, 4))) == move
}

test "a bot with nothing to gain discards a swap, or else a save, or else an invite" {
  hand: List<Card> = [each(Card.all), each(Card.all), each(Card.all)]
  var view = Game(1, 2).view(0)
  view.hand = hand
  for edit lane in view.lanes { lane.stock.clear() }
  expect choose(view) == :discard([Card.swap, :save, :invite].filter(card => hand.has(card))[0])
}

test "a bot counts on its own stool's guest, if they're still in line, but not on a rival's" {
  ada = Customer { name: :ada, first_choice: :pork, second_choice: :chive, club: :chess }
  (stool, own) = each((SeenPlace.own_stool(:ada), 3), (:own_stool(:bao), 0), (:stool(1), 0))
  var view = Game(1, 2).view(0)
  view.lanes = [
    SeenLane { stock: [:pork], queue: [stool] },
    SeenLane { stock: [], queue: [:customer(ada)] },
  ]
  expect forecast(imagine(view), [:ada]) == Forecast { own, others: 0 }
}

// Every move that a player could type, with places up to one that's past any queue's end.
fn all_moves(view: View) -> List<Move> {
  var moves: List<Move> = [:swap, :discard(:swap), :discard(:save), :discard(:invite)]
  for guest in Name.all {
    for host in Name.all { moves.push(:invite(guest, host)) }
    for place in 0..=max(view.lanes[0].queue.size, view.lanes[1].queue.size) + 2 {
      moves.extend([:save(guest, :a, place), :save(guest, :b, place)])
    }
  }

  moves
}

fn is_legal(game: Game, move: Move) -> Bool {
  var trial = copy game
  _ = trial.play(game.turn else panic("the game is over"), move) catch _ { return false }
  true
}

// A slow model of the rule for a bot's choice, which README.md gives. It moves the places of a
// board about, and uses no Market.
type Model { view: View, own: Int = 0, others: Int = 0 }

fn Model.find(self, name: Name) -> (Int, Int)? {
  for side, lane in @view.lanes {
    at = lane.queue.find_where(place => place is :customer(person) and person.name == name)
    if at is some(found) { return (side, found) }
  }

  none
}

fn Model.step_out(edit self, name: Name) -> SeenPlace? {
  (side, at) = try @find(name)
  @view.lanes[side].queue.remove(at)
}

fn Model.make(edit self, move: Move) {
  match move {
    :discard(_) => {}
    :swap => {
      tails =
        [0, 1].map(side => copy @view.lanes[side].queue[min(3, @view.lanes[side].queue.size)..])
      for side, edit lane in @view.lanes {
        lane.queue.truncate(3)
        lane.queue.extend(tails[1 - side])
      }
    }
    :save(guest, side, place) => @view.lanes[Int(side)].queue.insert(place - 1, :own_stool(guest))
    :invite(guest, host) => {
      place = @step_out(guest) else panic("no guest")
      (side, at) = @find(host) else panic("no host")
      @view.lanes[side].queue.insert(at + 1, place)
    }
  }
}

fn Model.serve(edit self, side: Int) {
  if @view.lanes[side].queue.is_empty() { return }
  var front: SeenPlace? = @view.lanes[side].queue.remove(0)
  if front is some(:own_stool(guest)) { front = @step_out(guest) }
  some(:customer(person)) = front else return
  for (kind, points) in [(person.first_choice, 3), (person.second_choice, 1)] {
    at = @view.lanes[side].stock.find(kind) else continue
    _ = @view.lanes[side].stock.remove(at)
    if @view.relatives.has(person.name) { @own += points } else { @others += points }
    break
  }

  if person.kin is :parent_of(_) { @serve(side) }
}

fn Model.is_day_over(self) -> Bool {
  stock = @view.lanes[0].stock + @view.lanes[1].stock
  not @view.lanes.any(lane => lane.queue.any(place => {
    place is :customer(person)
      and (stock.has(person.first_choice) or stock.has(person.second_choice))
  }))
}

// Moves are ranked by the bot's own points, then by other customers' points, and then with discards
// first. Less is better.
fn rank(view: View, move: Move) -> (Int, Int, Int) {
  var model = Model { view }
  model.make(move)
  while not model.is_day_over() {
    model.serve(0)
    model.serve(1)
  }

  discards: List<Move> = [:discard(:swap), :discard(:save), :discard(:invite)]
  (-model.own, model.others, discards.find(move) else 3)
}

// A game that's partway through, after random moves that leave plenty of stools.
fn game_under_way(seed: Int, player_count: PlayerCount, edit rng: Rng) -> Game {
  var game = Game(seed, player_count)
  for _ in 0..rng.below(30) {
    seat = game.turn else panic("only a game that goes on is kept")
    var next = copy game, moves = all_moves(game.view(seat))
    rng.shuffle(edit moves)
    _ = next.play(seat, moves.first_where(move => is_legal(game, move)) else panic("no move"))
    if next.turn is none { break }
    game = next
  }

  game
}

test "a bot's move is legal, and no legal move ranks better in a slow model" (
  seed: Int,
  player_count: PlayerCount,
) {
  var rng = random.stream(seed, 1)
  game = game_under_way(seed, player_count, edit rng)
  view = game.view(game.turn else panic("the game is over"))
  legal = all_moves(view).filter(move => is_legal(game, move))
  expect legal.has(choose(view))
  expect rank(view, choose(view)) == legal.map(move => rank(view, move)).min()
}

test "the same board gives the same move, whatever else its view holds" (
  seed: Int,
  player_count: PlayerCount,
) {
  var rng = random.stream(seed, 1)
  game = game_under_way(seed, player_count, edit rng)
  view = game.view(game.turn else panic("the game is over"))
  var other = copy view
  rng.shuffle(edit other.hand)
  rng.shuffle(edit other.relatives)
  other.relatives.retain(name => Model { view }.find(name) is not none)
  for edit lane in other.lanes { rng.shuffle(edit lane.stock) }

  players = List.filled_by(player_count, seat => "p{seat}")
  expect board.draw(other, players) == board.draw(view, players)
  expect choose(other) == choose(view)
}

test "bots play a whole game with no move refused" (seed: Int, player_count: PlayerCount) {
  var game = Game(seed, player_count), turns = 0
  while game.turn is some(seat) {
    _ = game.play(seat, choose(game.view(seat)))
    turns += 1
    expect turns <= 60 * player_count
  }
}
