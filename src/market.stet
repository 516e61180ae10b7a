// One market day: two queues, the carts that they lead to, and who has been served.
import ./customer { Customer, Dumpling, Name, are_parent_and_child }
import ./queue { Place, Stool, find_separated, head, head_size, is_together, tail, without }

pub type Side = a | b

// A cart's stock and the queue that leads to it.
pub data Lane { stock: List<Dumpling>, queue: List<Place> = [] }

// A customer's moment at a cart. They leave afterward, even if they bought nothing.
pub data Visit { side: Side, customer: Customer, bought: Dumpling? }

// Why the market refuses a move.
pub type Objection =
  | separates(Customer)
  | not_waiting(Name)
  | not_friends
  | already_there
  | no_such_place(first: Int, last: Int)

pub type Market {
  pub readonly lanes: [Lane; 2],
  pub readonly crowd: List<Customer> = [],  // Everyone who came today.
  pub readonly served: List<Customer> = [],
}
  // Everyone who came either stands in exactly one place or has been served exactly once.
  claim every person: Customer {
    places_held(@lanes[0].queue, @lanes[1].queue, person) + @served.count_of(person)
      == Int(@crowd.has(person))
  }
  claim every one in @crowd {
    every other in @crowd { one == other or one.name != other.name }
  }
  claim is_together(@lanes[0].queue) and is_together(@lanes[1].queue)

spec fn places_held(one: [Place], other: [Place], person: Customer) -> Int {
  one.count_of(:customer(person)) + other.count_of(:customer(person))
}

pub fn Market.new(take stock_a: List<Dumpling>, take stock_b: List<Dumpling>) -> Market {
  Market { lanes: [Lane { stock: stock_a }, Lane { stock: stock_b }] }
}

pub fn Market.lane(self, side: Side) -> read Lane { @lanes[Int(side)] }

pub spec fn is_in_crowd(market: Market, name: Name) -> Bool {
  any person in market.crowd { person.name == name }
}

fn Market.has_come(self, person: Customer) -> Bool {
  @crowd.any(other => other.name == person.name)
}

// Adds a newcomer to the back of a queue.
pub fn Market.line_up(edit self, side: Side, person: Customer) {
  require person.kin is :alone, not @has_come(person)

  @crowd.push(person)
  @lanes[Int(side)].queue.push(:customer(person))
}

pub fn Market.line_up_pair(edit self, side: Side, parent: Customer, child: Customer) {
  require are_parent_and_child(parent, child), parent.name != child.name
  require not @has_come(parent), not @has_come(child)

  @crowd.push(parent)
  @crowd.push(child)
  @lanes[Int(side)].queue.push(:customer(parent))
  @lanes[Int(side)].queue.push(:customer(child))
}

// A market whose crowd is just those who stand in these lanes.
pub fn Market.of_lanes(lanes: [Lane; 2]) -> Market {
  claim result.lanes == lanes

  var market = Market.new(lanes[0].stock, lanes[1].stock)
  for side in Side.all { market.line_up_places(side, lanes[Int(side)].queue) }
  market
}

fn Market.line_up_places(edit self, side: Side, places: [Place]) {
  spec before = old @lanes[Int(side)]
  claim @lanes[Int(side)].queue == before.queue + places
  claim @lanes[Int(side)].stock == before.stock
    and @lanes[1 - Int(side)] == old @lanes[1 - Int(side)]

  var at = 0
  while at < places.size {
    invariant 0 <= at <= places.size and @lanes[Int(side)].queue == before.queue + places[..at]

    match places[at] {
      :stool(stool) => @lanes[Int(side)].queue.push(:stool(stool))
      // allow(slow-guard): it checks that the name is new, in a crowd of 30 at most
      :customer(person) if person.kin is :alone => @line_up(side, person)
      :customer(parent) => {
        at += 1
        :customer(child) = places[at] else panic("a child stands behind their parent")

        // allow(slow-guard): as above
        @line_up_pair(side, parent, child)
      }
    }

    at += 1
  }
}

// Every move ends here, so that one which would separate a parent and child changes nothing.
fn Market.rearrange(edit self, take queues: [List<Place>; 2]) fails Objection {
  proved require every person: Customer {
    places_held(queues[0], queues[1], person)
      == places_held(@lanes[0].queue, @lanes[1].queue, person)
  }

  for line in queues {
    if find_separated(line) is some(person) { fail Objection.separates(person) }
  }

  @lanes[0].queue = queues[0]
  @lanes[1].queue = queues[1]
}

// Nothing but the queues differs.
spec fn is_only_rearranged(before: Market, after: Market) -> Bool {
  after.crowd == before.crowd
    and after.served == before.served
    and every at in 0..2 { after.lanes[at].stock == before.lanes[at].stock }
}

spec fn has_parent_at(line: [Place], at: Int) -> Bool {
  0 <= at < line.size and line[at] is :customer(person) and person.kin is :parent_of(_)
}

// A parent's child stands in the parent's own queue, and so can't be first in the other's tail.
proof fn splice_strands_parent(market: Market, side: Int) {
  require 0 <= side <= 1

  spec one = market.lanes[side].queue
  spec other = market.lanes[1 - side].queue
  claim if has_parent_at(one, head_size - 1) { not is_together(head(one) + tail(other)) }

  if has_parent_at(one, head_size - 1) {
    if other.size > head_size
        and one[head_size] is :customer(child)
        and other[head_size] is :customer(stranger) {
      prove one.count_of(:customer(child)) > 0 and other.count_of(:customer(stranger)) > 0

      // They hold different places, so they're different people, and no two people share a name.
      prove child.name != stranger.name
    }
  }
}

// Sends everyone behind the crossing to the other cart.
pub fn Market.swap_tails(edit self) fails Objection {
  spec old_a = old @lanes[0].queue
  spec old_b = old @lanes[1].queue
  claim fails == (has_parent_at(old_a, head_size - 1) or has_parent_at(old_b, head_size - 1))
  claim if fails { self == old self }
  claim is_only_rearranged(old self, self)
  claim if succeeds {
    @lanes[0].queue == head(old_a) + tail(old_b) and @lanes[1].queue == head(old_b) + tail(old_a)
  }

  a = @lanes[0].queue
  b = @lanes[1].queue
  proof splice_strands_parent(self, 0)
  proof splice_strands_parent(self, 1)  // The parent may be in either queue.
  @rearrange([head(a) + tail(b), head(b) + tail(a)])
}

fn Market.find_waiting(self, name: Name) -> Customer fails Objection {
  @crowd.first_where(person => person.name == name and not @served.has(person))
    else fail Objection.not_waiting(name)
}

// Returns the lane that a customer is in, and their index in its queue, or none if they've left.
fn locate(queue_a: [Place], queue_b: [Place], person: Customer) -> (Int, Int)? {
  if queue_a.find(:customer(person)) is some(at) { return (0, at) }
  (1, try queue_b.find(:customer(person)))
}

spec fn is_right_behind(line: [Place], guest: Name, host: Name) -> Bool {
  any at in 1..line.size {
    line[at - 1] is :customer(ahead)
      and ahead.name == host
      and line[at] is :customer(behind)
      and behind.name == guest
  }
}

spec fn is_waiting(market: Market, person: Customer) -> Bool {
  market.crowd.has(person) and not market.served.has(person)
}

// The guest leaves their place, in either queue, and cuts in right behind their friend.
pub fn Market.invite(edit self, guest_name: Name, host_name: Name) fails Objection {
  claim if fails { self == old self }
  claim is_only_rearranged(old self, self)
  claim if succeeds {
    is_right_behind(@lanes[0].queue, guest_name, host_name)
      or is_right_behind(@lanes[1].queue, guest_name, host_name)
  }

  // Everyone else, and every stool, keeps their queue and their order.
  claim every person in old @crowd {
    if person.name == guest_name {
      without(@lanes[0].queue, person) == without(old @lanes[0].queue, person)
        and without(@lanes[1].queue, person) == without(old @lanes[1].queue, person)
    }
  }

  // A lone friend is only turned away from behind a parent, or from where they already stand.
  claim every one in old @crowd {
    every other in old @crowd {
      if one.name == guest_name
          and other.name == host_name
          and one != other
          and is_waiting(old self, one)
          and is_waiting(old self, other) {
        (if succeeds { one.club == other.club })
          and if one.club == other.club and one.kin is :alone and other.kin is not :parent_of(_) {
            succeeds or fails :already_there
          }
      }
    }
  }

  claim if fails :already_there {
    is_right_behind(old @lanes[0].queue, guest_name, host_name)
      or is_right_behind(old @lanes[1].queue, guest_name, host_name)
  }

  guest = @find_waiting(guest_name)
  host = @find_waiting(host_name)
  if guest == host or guest.club != host.club { fail Objection.not_friends }

  var queues = [@lanes[0].queue, @lanes[1].queue]
  (from_lane, from) = locate(queues[0], queues[1], guest) else panic("the guest is waiting")
  _ = queues[from_lane].remove(from)
  proof queue.without_place(@lanes[from_lane].queue, queues[from_lane], from, guest)
  (to_lane, host_at) = locate(queues[0], queues[1], host) else panic("the host is waiting")
  if (to_lane, host_at + 1) == (from_lane, from) { fail Objection.already_there }
  spec shorter = queues[to_lane]
  queues[to_lane].insert(host_at + 1, :customer(guest))
  proof queue.without_place(queues[to_lane], shorter, host_at + 1, guest)
  prove without(queues[0], guest) == without(@lanes[0].queue, guest)
  prove without(queues[1], guest) == without(@lanes[1].queue, guest)
  @rearrange(queues)
}

// Puts a stool for the guest at a place behind the crossing, or at the back of a shorter queue.
// Places are numbered from 1.
pub fn Market.save_place(edit self, guest_name: Name, side: Side, place: Int, saver: Size)
    fails Objection {
  spec before = old @lanes[Int(side)].queue
  claim if fails { self == old self }
  claim is_only_rearranged(old self, self) and @lanes[1 - Int(side)] == old @lanes[1 - Int(side)]
  claim if succeeds {
    after = @lanes[Int(side)].queue
    head(before).size < place <= before.size + 1
      and after.size == before.size + 1
      and after[..place - 1] == before[..place - 1]
      and after[place..] == before[place - 1..]
      and after[place - 1] is :stool(stool)
      and stool.guest.name == guest_name
      and is_waiting(old self, stool.guest)
      and stool.saver == saver
  }

  // A lone customer can have any place behind the crossing that isn't right behind a parent.
  claim every person in old @crowd {
    if person.name == guest_name and is_waiting(old self, person) {
      succeeds
        == (person.kin is :alone
          and head(before).size < place <= before.size + 1
          and not has_parent_at(before, place - 2))
    }
  }

  guest = @find_waiting(guest_name)
  if guest.kin is not :alone { fail Objection.separates(guest) }

  var queues = [@lanes[0].queue, @lanes[1].queue]
  edit line = queues[Int(side)]
  first = head(line).size + 1
  last = line.size + 1
  if not (first <= place <= last) { fail Objection.no_such_place(first, last) }
  line.insert(place - 1, :stool(Stool { guest, saver }))
  @rearrange(queues)
}

spec fn count_left(kind: Dumpling, stock: [Dumpling], visits: [Visit]) -> Int {
  stock.count_of(kind) - visits.count(visit => visit.bought == kind)
}

spec fn is_best_left(visit: Visit, stock: [Dumpling], earlier: [Visit]) -> Bool {
  Customer { first_choice, second_choice, .. } = visit.customer
  if count_left(first_choice, stock, earlier) > 0 { return visit.bought == first_choice }
  if count_left(second_choice, stock, earlier) > 0 { return visit.bought == second_choice }
  visit.bought is none
}

// Serves the front place of a queue. A child is served right after their parent. A stool brings
// its guest over, and if they've been served already, the cart waits for them in vain.
pub fn Market.serve(edit self, side: Side) -> List<Visit> {
  spec before = old @lanes[Int(side)]
  claim @crowd == old @crowd and @lanes[1 - Int(side)].stock == old @lanes[1 - Int(side)].stock
  claim @served == old @served + result.map(visit => visit.customer)
  claim match before.queue.first() {
    none => result.is_empty()
    some(:customer(first)) => result.size == (if first.kin is :alone { 1 } else { 2 })
      and (every at, visit in result { before.queue[at] == :customer(visit.customer) })
      and @lanes[Int(side)].queue == before.queue[result.size..]
    some(:stool(stool)) => if (old @crowd).has(stool.guest) and not (old @served).has(stool.guest) {
      result.size == 1 and result[0].customer == stool.guest
    } else {
      result.is_empty()
    }
  }

  // Nobody else moves, and no stool but the front one is taken away.
  spec old_other = old @lanes[1 - Int(side)].queue
  claim if before.queue.first() is some(:stool(stool)) and not result.is_empty() {
    @lanes[Int(side)].queue == without(before.queue[1..], stool.guest)
      and @lanes[1 - Int(side)].queue == without(old_other, stool.guest)
  } else {
    @lanes[1 - Int(side)].queue == old_other
      and if result.is_empty() {
        @lanes[Int(side)].queue == before.queue[min(1, before.queue.size)..]
      }
  }

  // Each customer buys the best that's left after those ahead of them have bought.
  claim every at, visit in result {
    visit.side == side and is_best_left(visit, before.stock, result[..at])
  }

  claim every kind: Dumpling {
    @lanes[Int(side)].stock.count_of(kind) == count_left(kind, before.stock, result)
  }

  here = Int(side)
  if @lanes[here].queue.is_empty() { return [] }
  first = match @lanes[here].queue.remove(0) {
    :customer(person) => person
    :stool(stool) => {
      (lane, at) = locate(@lanes[0].queue, @lanes[1].queue, stool.guest) else return []
      spec longer = @lanes[lane].queue
      prove longer.count_of(:customer(stool.guest)) == 1
      prove @crowd.has(stool.guest) and not @served.has(stool.guest)
      _ = @lanes[lane].queue.remove(at)
      proof {
        queue.without_place(longer, @lanes[lane].queue, at, stool.guest)
        queue.without_absent(@lanes[0].queue, stool.guest)
        queue.without_absent(@lanes[1].queue, stool.guest)
      }

      prove @lanes[here].queue == without(before.queue[1..], stool.guest)
      prove @lanes[1 - here].queue == without(old_other, stool.guest)
      stool.guest
    }
  }

  edit cart = @lanes[here]
  var visits: List<Visit> = [Visit { side, customer: first, bought: first.buy(edit cart.stock) }]
  @served.push(first)
  if first.kin is :parent_of(_) {
    :customer(child) = cart.queue.remove(0) else panic("a child stands behind their parent")
    visits.push(Visit { side, customer: child, bought: child.buy(edit cart.stock) })
    @served.push(child)
  }

  visits
}

// The customers who are still in the queues.
pub fn Market.waiting(self) -> List<Customer> { @crowd.filter(person => not @served.has(person)) }

// The day is over once neither cart has anything that a waiting customer likes.
pub fn Market.is_over(self) -> Bool {
  claim result == every person in @crowd {
    if is_waiting(self, person) {
      every lane in @lanes {
        not lane.stock.has(person.first_choice) and not lane.stock.has(person.second_choice)
      }
    }
  }

  not @waiting().any(person => @lanes.any(lane => {
    lane.stock.has(person.first_choice) or lane.stock.has(person.second_choice)
  }))
}
