// Sets out a day's market at random, and gives each player a secret family in it.
import random { Rng }
import ./customer { Club, Customer, Dumpling, Name }
import ./market { Market, Side }
import ./queue { head_size }

pub const min_players = 2
pub const max_players = 5
pub type PlayerCount = Int where min_players <= it <= max_players

// A family is a parent, a child and two who stand alone.
const family_size = 4

pub data Deal { market: Market, families: List<List<Name>> }

type Party = single(Name) | pair(parent: Name, child: Name)

pub table menu(side: Side) -> [Dumpling; 3] {
  :a => [:pork, :lamb, :chive]
  :b => [:shrimp, :taro, :chive]
}

pub fn deal(edit rng: Rng, player_count: PlayerCount) -> Deal {
  claim result.families.size == player_count

  var names = copy Name.all[..]
  rng.shuffle(edit names)

  // One more family is nobody's, so that a customer who isn't yours needn't be a rival's.
  var families = List<List<Name>>(), parties = List<Party>()
  for seat in 0..=player_count {
    family = names[seat * family_size..(seat + 1) * family_size]
    parties.extend([:pair(family[0], family[1]), :single(family[2]), :single(family[3])])
    if seat < player_count { families.push(copy family) }
  }

  rng.shuffle(edit parties)

  crowd_size = (player_count + 1) * family_size + 2 * head_size
  var market = Market.new(cook(edit rng, :a, crowd_size), cook(edit rng, :b, crowd_size))

  // Strangers fill the places ahead of the crossing, so every relative can still be rerouted.
  for name in names[crowd_size - 2 * head_size..crowd_size] {
    join_shorter_queue(edit market, edit rng, :single(name))
  }

  for party in parties { join_shorter_queue(edit market, edit rng, party) }

  Deal { market, families }
}

// Makes few enough dumplings that the carts sell out, so that being early matters.
fn cook(edit rng: Rng, side: Side, crowd_size: Int) -> List<Dumpling> {
  var stock = List<Dumpling>()
  for kind in menu(side) { stock.grow_by(crowd_size / 9 + rng.below(2), kind) }
  stock
}

fn join_shorter_queue(edit market: Market, edit rng: Rng, party: Party) {
  side: Side = if market.lane(:a).queue.size <= market.lane(:b).queue.size { :a } else { :b }
  match party {
    // allow(slow-guard): it checks that the name is new, in a crowd of 30 at most
    :single(name) => market.line_up(side, random_customer(edit rng, name))
    // allow(slow-guard): as above
    :pair(parent, child) => market.line_up_pair(
      side,
      Customer { ..random_customer(edit rng, parent), kin: :parent_of(child) },
      Customer { ..random_customer(edit rng, child), kin: :child_of(parent) },
    )
  }
}

// Both carts sell chive. It's nobody's first choice, so that everyone has a right cart to reach.
fn random_customer(edit rng: Rng, name: Name) -> Customer {
  var likes = rng.sample(Dumpling.all, 2)
  if likes[0] is :chive { likes.reverse() }
  club = Club.all[rng.below(Club.all.size)]
  Customer { name, first_choice: likes[0], second_choice: likes[1], club }
}
