// One queue, from its cart backward, and the rule that keeps a parent and child together in it.
import ./customer { Customer, are_parent_and_child }

// A saved place. Its guest stays where they are until it reaches a cart, and then comes over.
// `saver` is the seat of the player who put it there.
pub data Stool { guest: Customer, saver: Size } where guest.kin is :alone

pub type Place = customer(Customer) | stool(Stool)

pub spec fn is_pair(ahead: Place, behind: Place) -> Bool {
  ahead is :customer(parent)
    and behind is :customer(child)
    and parent.kin == :parent_of(child.name)
    and child.kin == :child_of(parent.name)
}

// Every parent has their own child right behind them, and every child their parent right ahead.
pub spec fn is_together(queue: [Place]) -> Bool {
  every at, place in queue {
    match place {
      :stool(_) => true
      :customer(person) => match person.kin {
        :alone => true
        :parent_of(_) => at + 1 < queue.size and is_pair(place, queue[at + 1])
        :child_of(_) => at > 0 and is_pair(queue[at - 1], place)
      }
    }
  }
}

spec fn is_separated_at(queue: [Place], at: Int) -> Bool {
  0 <= at < queue.size and queue[at] is :customer(person) and match person.kin {
    :alone => false
    :parent_of(_) => not (at + 1 < queue.size and is_pair(queue[at], queue[at + 1]))
    :child_of(_) => not (at > 0 and is_pair(queue[at - 1], queue[at]))
  }
}

pub spec fn first_separated(queue: [Place]) -> Customer? {
  opaque
  at = range_list(0, queue.size).find_where(at => is_separated_at(queue, at)) else return none
  if queue[at] is :customer(person) { person } else { none }
}

pub spec fn differ_only_in_stools(one: [Place], other: [Place]) -> Bool {
  one.size == other.size and every at, place in one {
    place == other[at] or (place is :stool(_) and other[at] is :stool(_))
  }
}

pub proof fn separation_ignores_stools(one: [Place], other: [Place]) {
  about first_separated(one), first_separated(other)
  claim if differ_only_in_stools(one, other) { first_separated(one) == first_separated(other) }

  unfold first_separated(one)
  unfold first_separated(other)
}

pub proof fn finding_ignores_stools(one: [Place], other: [Place], person: Customer) {
  claim if differ_only_in_stools(one, other) {
    one.find(:customer(person)) == other.find(:customer(person))
  }
}

// Returns the first parent or child who isn't next to the other, if there is one.
pub fn find_separated(queue: [Place]) -> Customer? {
  claim (result is none) == is_together(queue)
  claim result == first_separated(queue)

  for at, place in queue {
    :customer(person) = place else continue
    has_family_near = match person.kin {
      :alone => true
      :parent_of(_) =>
        queue.get(at + 1) is some(:customer(child)) and are_parent_and_child(person, child)
      :child_of(_) =>
        queue.get(at - 1) is some(:customer(parent)) and are_parent_and_child(parent, person)
    }

    if not has_family_near { return person }
  }

  none
}

// How many places of each queue are ahead of the crossing.
pub const head_size = 3

pub fn head(queue: [Place]) -> [Place] { queue[..min(head_size, queue.size)] }

pub fn tail(queue: [Place]) -> [Place] { queue[min(head_size, queue.size)..] }

// The queue as it would be if this customer stepped out of it. Their stools stay.
pub spec fn without(queue: [Place], person: Customer) -> [Place] {
  opaque
  queue.filter(place => place != :customer(person))
}

pub proof fn without_absent(queue: [Place], person: Customer) {
  claim if queue.count_of(:customer(person)) == 0 { without(queue, person) == queue }
}

// `longer` is `queue` with the customer put in at one place.
pub proof fn without_place(longer: [Place], queue: [Place], at: Int, person: Customer) {
  require 0 <= at <= queue.size, longer == queue[..at] + [:customer(person)] + queue[at..]
  claim without(longer, person) == without(queue, person)
}
