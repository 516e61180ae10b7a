test "a customer works down their choices as the stock runs out" {
  mei = Customer { name: :mei, first_choice: :pork, second_choice: :chive, club: :chess }
  var stock: List<Dumpling> = [:chive, :lamb, :pork]
  expect mei.buy(edit stock) == :pork
  expect mei.buy(edit stock) == :chive
  expect mei.buy(edit stock) is none
  expect stock == [:lamb]
}
