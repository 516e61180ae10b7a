// One queue, from its cart backward, and the rule that keeps a parent and child together in it.
import ./customer { Customer }

pub type Place = customer(Customer)

pub spec fn is_pair(ahead: Place, behind: Place) -> Bool {
  ahead is :customer(parent)
    and behind is :customer(child)
    and parent.kin == :parent_of(child.name)
    and child.kin == :child_of(parent.name)
}

// Every parent has their own child right behind them, and every child their parent right ahead.
pub spec fn is_together(queue: [Place]) -> Bool {
  every at, place in queue {
    match place {
      :customer(person) => match person.kin {
        :alone => true
        :parent_of(_) => at + 1 < queue.size and is_pair(place, queue[at + 1])
        :child_of(_) => at > 0 and is_pair(queue[at - 1], place)
      }
    }
  }
}
