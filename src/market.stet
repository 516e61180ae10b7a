// One market day: two queues, the carts that they lead to, and who has been served.
import ./customer { Customer, Dumpling, are_parent_and_child }
import ./queue { Place, is_together }

pub type Side = a | b

// A cart's stock and the queue that leads to it.
pub data Lane { stock: List<Dumpling>, queue: List<Place> = [] }

// A customer's moment at a cart. They leave afterward, even if they bought nothing.
pub data Visit { side: Side, customer: Customer, bought: Dumpling? }

pub type Market {
  pub readonly lanes: [Lane; 2],
  pub readonly crowd: List<Customer> = [],  // Everyone who came today.
  pub readonly served: List<Customer> = [],
}
  // Everyone who came either stands in exactly one place or has been served exactly once.
  claim every person: Customer {
    places_held(@lanes[0].queue, @lanes[1].queue, person) + @served.count_of(person)
      == Int(@crowd.has(person))
  }
  claim is_together(@lanes[0].queue) and is_together(@lanes[1].queue)

spec fn places_held(one: [Place], other: [Place], person: Customer) -> Int {
  one.count_of(:customer(person)) + other.count_of(:customer(person))
}

pub fn Market.new(take stock_a: List<Dumpling>, take stock_b: List<Dumpling>) -> Market {
  Market { lanes: [Lane { stock: stock_a }, Lane { stock: stock_b }] }
}

pub fn Market.lane(self, side: Side) -> read Lane { @lanes[Int(side)] }

fn Market.has_come(self, person: Customer) -> Bool {
  @crowd.any(other => other.name == person.name)
}

// Adds a newcomer to the back of a queue.
pub fn Market.line_up(edit self, side: Side, person: Customer) {
  require person.kin is :alone, not @has_come(person)

  @crowd.push(person)
  @lanes[Int(side)].queue.push(:customer(person))
}

pub fn Market.line_up_pair(edit self, side: Side, parent: Customer, child: Customer) {
  require are_parent_and_child(parent, child), not @has_come(parent), not @has_come(child)

  @crowd.push(parent)
  @crowd.push(child)
  @lanes[Int(side)].queue.push(:customer(parent))
  @lanes[Int(side)].queue.push(:customer(child))
}

spec fn count_left(kind: Dumpling, stock: [Dumpling], visits: [Visit]) -> Int {
  stock.count_of(kind) - visits.count(visit => visit.bought == kind)
}

spec fn is_best_left(visit: Visit, stock: [Dumpling], earlier: [Visit]) -> Bool {
  Customer { first_choice, second_choice, .. } = visit.customer
  if count_left(first_choice, stock, earlier) > 0 { return visit.bought == first_choice }
  if count_left(second_choice, stock, earlier) > 0 { return visit.bought == second_choice }
  visit.bought is none
}

// Serves whoever is at the front of a queue. A child is served right after their parent.
pub fn Market.serve(edit self, side: Side) -> List<Visit> {
  spec before = old @lanes[Int(side)]
  claim @crowd == old @crowd and @lanes[1 - Int(side)] == old @lanes[1 - Int(side)]
  claim @served == old @served + result.map(visit => visit.customer)
  claim if before.queue.first() is some(:customer(first)) {
    result.size == (if first.kin is :alone { 1 } else { 2 })
      and result[0].customer == first
      and @lanes[Int(side)].queue == before.queue[result.size..]
  }

  // Each customer buys the best that's left after those ahead of them have bought.
  claim every at, visit in result {
    visit.side == side and is_best_left(visit, before.stock, result[..at])
  }

  claim every kind: Dumpling {
    @lanes[Int(side)].stock.count_of(kind) == count_left(kind, before.stock, result)
  }

  edit lane = @lanes[Int(side)]
  if lane.queue.is_empty() { return [] }
  :customer(first) = lane.queue.remove(0)
  var visits: List<Visit> = [Visit { side, customer: first, bought: first.buy(edit lane.stock) }]
  @served.push(first)
  if first.kin is :parent_of(_) {
    :customer(child) = lane.queue.remove(0)
    visits.push(Visit { side, customer: child, bought: child.buy(edit lane.stock) })
    @served.push(child)
  }

  visits
}

// The customers who are still in the queues.
pub fn Market.waiting(self) -> List<Customer> { @crowd.filter(person => not @served.has(person)) }

// The day is over once neither cart has anything that a waiting customer likes.
pub fn Market.is_over(self) -> Bool {
  not @waiting().any(person => @lanes.any(lane => {
    lane.stock.has(person.first_choice) or lane.stock.has(person.second_choice)
  }))
}
