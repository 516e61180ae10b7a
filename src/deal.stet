// Sets out a day's market at random, and gives each player a secret family in it.
import random { Rng }
import ./customer { Club, Customer, Dumpling, Name }
import ./market { Market, Side, is_in_crowd }
import ./queue { head_size }

pub const min_players = 2
pub const max_players = 5
pub type PlayerCount = Int where min_players <= it <= max_players

// A family is a parent, a child and two who stand alone.
const family_size = 4

pub data Deal { market: Market, families: List<List<Name>> }

type Party = single(Name) | pair(parent: Name, child: Name)

spec fn Party.includes(self, name: Name) -> Bool {
  match self {
    :single(only) => name == only
    :pair(parent, child) => name == parent or name == child
  }
}

pub table menu(side: Side) -> [Dumpling; 3] {
  :a => [:pork, :lamb, :chive]
  :b => [:shrimp, :taro, :chive]
}

pub fn deal(edit rng: Rng, player_count: PlayerCount) -> Deal {
  claim result.families.size == player_count
  claim result.market.served.is_empty()

  // Each player has four relatives in the queues, and nobody is dealt twice.
  claim every family in result.families {
    family.size == 4 and every name in family { is_in_crowd(result.market, name) }
  }

  claim every seat, family in result.families {
    every other_seat, other_family in result.families {
      every at, name in family {
        every other_at, other_name in other_family {
          if name == other_name { seat == other_seat and at == other_at }
        }
      }
    }
  }

  var names = copy Name.all[..]
  rng.shuffle(edit names)
  prove every i in 0..names.size {
    every j in 0..names.size {
      if names[i] == names[j] { i == j }
    }
  }

  // One more family is nobody's, so that a customer who isn't yours needn't be a rival's.
  var families = List<List<Name>>(), parties = List<Party>()
  for seat in 0..player_count + 1 {
    invariant families.size == min(seat, player_count)
    invariant every at, family in families { family == names[at * 4..at * 4 + 4] }
    invariant every at in 0..seat * 4 {
      any party in parties { party.includes(names[at]) }
    }

    family = names[seat * family_size..(seat + 1) * family_size]
    parties.extend([:pair(family[0], family[1]), :single(family[2]), :single(family[3])])
    if seat < player_count { families.push(copy family) }
  }

  rng.shuffle(edit parties)
  prove every at in 0..player_count * 4 {
    any party in parties { party.includes(names[at]) }
  }

  crowd_size = (player_count + 1) * family_size + 2 * head_size
  var market = Market.new(cook(edit rng, :a, crowd_size), cook(edit rng, :b, crowd_size))

  // Strangers fill the places ahead of the crossing, so every relative can still be rerouted.
  for name in names[crowd_size - 2 * head_size..crowd_size] {
    join_shorter_queue(edit market, edit rng, :single(name))
  }

  for done, party in parties {
    invariant market.served.is_empty()
    invariant every at in 0..done {
      every name: Name {
        if parties[at].includes(name) { is_in_crowd(market, name) }
      }
    }

    join_shorter_queue(edit market, edit rng, party)
  }

  prove every at in 0..player_count * 4 { is_in_crowd(market, names[at]) }
  prove every seat in 0..player_count {
    every at in 0..4 { families[seat][at] == names[seat * 4 + at] }
  }

  Deal { market, families }
}

// Makes few enough dumplings that the carts sell out, so that being early matters.
fn cook(edit rng: Rng, side: Side, crowd_size: Int) -> List<Dumpling> {
  var stock = List<Dumpling>()
  for kind in menu(side) { stock.grow_by(crowd_size / 9 + rng.below(2), kind) }
  stock
}

fn join_shorter_queue(edit market: Market, edit rng: Rng, party: Party) {
  claim market.served == old market.served
  claim every name: Name {
    is_in_crowd(market, name) == (is_in_crowd(old market, name) or party.includes(name))
  }

  side: Side = if market.lane(:a).queue.size <= market.lane(:b).queue.size { :a } else { :b }
  match party {
    // allow(slow-guard): it checks that the name is new, in a crowd of 30 at most
    :single(name) => market.line_up(side, random_customer(edit rng, name))
    // allow(slow-guard): as above
    :pair(parent, child) => market.line_up_pair(
      side,
      Customer { ..random_customer(edit rng, parent), kin: :parent_of(child) },
      Customer { ..random_customer(edit rng, child), kin: :child_of(parent) },
    )
  }
}

// Both carts sell chive. It's nobody's first choice, so that everyone has a right cart to reach.
fn random_customer(edit rng: Rng, name: Name) -> Customer {
  var likes = rng.sample(Dumpling.all, 2)
  if likes[0] is :chive { likes.reverse() }
  club = Club.all[rng.below(Club.all.size)]
  Customer { name, first_choice: likes[0], second_choice: likes[1], club }
}
