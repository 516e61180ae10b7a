import ./customer { Club, Name }

fn single(name: Name, club: Club = :chess) -> Customer {
  Customer { name, first_choice: :pork, second_choice: :chive, club }
}

// Lines up a queue such as "ada mei+kit bao", in which Kit is Mei's child. Everyone likes pork and
// then chive, and plays chess, apart from Zed, who sings opera.
fn Market.line_up_all(edit self, side: Side, names: Str) {
  for word in names.words() {
    (first, second) = word.cut('+')
    name = Name.from_name(first) else panic("no such name")
    if second is some(child_word) {
      child = Name.from_name(child_word) else panic("no such name")
      @line_up_pair(
        side,
        Customer { ..single(name), kin: :parent_of(child) },
        Customer { ..single(child), kin: :child_of(name) },
      )
    } else {
      @line_up(side, single(name, if name is :zed { :opera } else { :chess }))
    }
  }
}

fn market_of(queue_a: Str, queue_b: Str) -> Market {
  var market = Market.new([:chive, :pork, :lamb], [:chive, :taro])
  market.line_up_all(:a, queue_a)
  market.line_up_all(:b, queue_b)
  market
}

fn Market.names(self, side: Side) -> Text {
  @lane(side).queue
    .map(place => match place {
      :customer(person) => "{person.name.name}"
      :stool(stool) => "({stool.guest.name.name})"
    })
    .join(" ")
}

fn Market.sales(edit self, side: Side) -> List<(Name, Dumpling?)> {
  @serve(side).map(visit => (visit.customer.name, visit.bought))
}

test "each cart serves its own queue in order, from its own stock" {
  var market = market_of("ada bao cora", "dev")
  expect market.sales(:b) == [(:dev, :chive)]
  expect market.sales(:b) == []
  expect market.sales(:a) == [(:ada, :pork)]
  expect market.sales(:a) == [(:bao, :chive)]
  expect market.sales(:a) == [(:cora, none)]
  expect market.lane(:a).stock == [:lamb]
}

test "a parent and child are served together, and the parent chooses first" {
  var market = market_of("mei+kit ada", "")
  expect market.sales(:a) == [(:mei, :pork), (:kit, :chive)]
  expect market.names(:a) == "ada"
}

test "the day goes on while either cart has something that a waiting customer likes" {
  var market = market_of("ada bao cora", "dev")
  _ = market.serve(:a)
  _ = market.serve(:a)
  expect not market.is_over()
  _ = market.serve(:b)
  expect market.is_over()
  expect market.waiting() == [single(:cora)]
  expect market_of("", "").is_over()
}

fn Market.both(self) -> Text { "{@names(:a)} | {@names(:b)}" }

test "a swap trades the tails, with any pair that's wholly on one side of the crossing" {
  var market = market_of("ada mei+kit bao cora", "dev eli fen lin+nia gus")
  market.swap_tails()
  expect market.both() == "ada mei kit lin nia gus | dev eli fen bao cora"
}

test "a tail that's sent to a short queue walks up to its end" {
  var market = market_of("ada bao cora dev eli", "fen")
  market.swap_tails()
  expect market.both() == "ada bao cora | fen dev eli"
}

test "a swap is refused while a parent and child are astride the crossing" {
  other = each("", "dev eli fen gus", "dev eli lin+nia")
  before = each(market_of("ada bao mei+kit", other), market_of(other, "ada bao mei+kit"))
  var market = copy before
  expect market.swap_tails() fails :separates(_)
  expect market == before
}

test "a friend cuts in from ahead, from behind or from the other queue" {
  var market = market_of("ada bao cora", "dev mei+kit")
  market.invite(:cora, :ada)
  expect market.both() == "ada cora bao | dev mei kit"
  market.invite(:ada, :cora)
  expect market.both() == "cora ada bao | dev mei kit"
  market.invite(:ada, :kit)
  expect market.both() == "cora bao | dev mei kit ada"
}

test "nobody cuts in between a parent and child, and neither leaves the other" {
  (guest, host) = each((Name.ada, Name.mei), (:mei, :dev), (:kit, :dev), (:mei, :kit), (:kit, :lin))
  var market = market_of("ada mei+kit", "dev lin+nia")
  expect market.invite(guest, host) fails :separates(_)
  expect market == market_of("ada mei+kit", "dev lin+nia")
}

test "an invitation needs two waiting friends, and has to move one" {
  var market = market_of("ada bao cora", "zed")
  _ = market.serve(:a)
  expect market.invite(:zed, :bao) fails :not_friends
  expect market.invite(:bao, :bao) fails :not_friends
  expect market.invite(:ada, :bao) fails :not_waiting(:ada)
  expect market.invite(:bao, :tao) fails :not_waiting(:tao)
  expect market.invite(:cora, :bao) fails :already_there
}

test "a guest stays put until their stool reaches a cart, which may be the other one" {
  var market = market_of("ada bao cora dev", "")
  market.save_place(:cora, :a, 4, 0)
  expect market.both() == "ada bao cora (cora) dev | "
  market.swap_tails()
  expect market.both() == "ada bao cora | (cora) dev"
  expect market.sales(:b) == [(:cora, :chive)]
  expect market.both() == "ada bao | dev"
}

test "a guest with two stools is served once" {
  var market = market_of("ada bao", "")
  market.save_place(:bao, :b, 1, 0)
  market.save_place(:bao, :b, 2, 1)
  expect market.sales(:b) == [(:bao, :chive)]
  expect market.sales(:b) == []
  expect market.both() == "ada | "
}

test "a place is saved behind the crossing, and no further than the end of the queue" {
  var market = market_of("ada bao cora dev", "eli")
  place = each(Int.min_value(), 0, 3, 6, Int.max_value())
  expect market.save_place(:eli, :a, place, 0) fails :no_such_place(4, 5)
  market.save_place(:eli, :a, 5, 0)
  expect market.names(:a) == "ada bao cora dev (eli)"
}

test "a stool can't go between a parent and child, or be for one of them" {
  (guest, place) = each((Name.ada, 4), (:mei, 5), (:kit, 5))
  var market = market_of("ada bao mei+kit", "")
  expect market.save_place(guest, :a, place, 0) fails :separates(_)
  expect market == market_of("ada bao mei+kit", "")
}
