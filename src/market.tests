import ./customer { Club, Name }

fn single(name: Name, club: Club = :chess) -> Customer {
  Customer { name, first_choice: :pork, second_choice: :chive, club }
}

// Lines up a queue such as "ada mei+kit bao", in which Kit is Mei's child. Everyone likes pork and
// then chive, and plays chess, apart from Zed, who sings opera.
fn Market.line_up_all(edit self, side: Side, names: Str) {
  for word in names.words() {
    (first, second) = word.cut('+')
    name = Name.from_name(first) else panic("no such name")
    if second is some(child_word) {
      child = Name.from_name(child_word) else panic("no such name")
      @line_up_pair(
        side,
        Customer { ..single(name), kin: :parent_of(child) },
        Customer { ..single(child), kin: :child_of(name) },
      )
    } else {
      @line_up(side, single(name, if name is :zed { :opera } else { :chess }))
    }
  }
}

fn market_of(queue_a: Str, queue_b: Str) -> Market {
  var market = Market.new([:chive, :pork, :lamb], [:chive, :taro])
  market.line_up_all(:a, queue_a)
  market.line_up_all(:b, queue_b)
  market
}

fn Market.names(self, side: Side) -> Text {
  @lane(side).queue
    .map(place => match place {
      :customer(person) => "{person.name.name}"
    })
    .join(" ")
}

fn Market.sales(edit self, side: Side) -> List<(Name, Dumpling?)> {
  @serve(side).map(visit => (visit.customer.name, visit.bought))
}

test "each cart serves its own queue in order, from its own stock" {
  var market = market_of("ada bao cora", "dev")
  expect market.sales(:b) == [(:dev, :chive)]
  expect market.sales(:b) == []
  expect market.sales(:a) == [(:ada, :pork)]
  expect market.sales(:a) == [(:bao, :chive)]
  expect market.sales(:a) == [(:cora, none)]
  expect market.lane(:a).stock == [:lamb]
}

test "a parent and child are served together, and the parent chooses first" {
  var market = market_of("mei+kit ada", "")
  expect market.sales(:a) == [(:mei, :pork), (:kit, :chive)]
  expect market.names(:a) == "ada"
}

test "the day goes on while either cart has something that a waiting customer likes" {
  var market = market_of("ada bao cora", "dev")
  _ = market.serve(:a)
  _ = market.serve(:a)
  expect not market.is_over()
  _ = market.serve(:b)
  expect market.is_over()
  expect market.waiting() == [single(:cora)]
  expect market_of("", "").is_over()
}
