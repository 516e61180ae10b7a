// The people in the market, and what they want.

pub type Dumpling = pork | lamb | chive | shrimp | taro

// Customers in the same club are friends.
pub type Club = chess | opera | tango

pub type Name =
  | ada
  | bao
  | cora
  | dev
  | eli
  | fen
  | gus
  | hana
  | ivo
  | jun
  | kit
  | lin
  | mei
  | nia
  | omar
  | pia
  | quin
  | ravi
  | suki
  | tao
  | uma
  | vera
  | wen
  | xia
  | yuki
  | zed
  | arlo
  | bea
  | chen
  | dot

pub type Kin = alone | parent_of(Name) | child_of(Name)

pub data Customer {
  name: Name,
  first_choice: Dumpling,
  second_choice: Dumpling,
  club: Club,
  kin: Kin = :alone,
}

pub fn are_parent_and_child(parent: Customer, child: Customer) -> Bool {
  parent.kin == :parent_of(child.name) and child.kin == :child_of(parent.name)
}

// The dumpling that the customer should buy, or none if the stock has nothing that they like.
spec fn best_in_stock(customer: Customer, stock: [Dumpling]) -> Dumpling? {
  if stock.has(customer.first_choice) { return customer.first_choice }
  if stock.has(customer.second_choice) { return customer.second_choice }
  none
}

// Takes the customer's dumpling out of the stock.
pub fn Customer.buy(self, edit stock: List<Dumpling>) -> Dumpling? {
  claim result == best_in_stock(self, old stock)
  claim if result is some(bought) { (old stock).has(bought) }
  claim every kind: Dumpling {
    stock.count_of(kind) == (old stock).count_of(kind) - Int(result == kind)
  }

  at = stock.find(@first_choice) else stock.find(@second_choice)
  stock.remove(try at)
}
