test "the board shows stock, places, stools and my own secrets" {
  mei = Customer { name: :mei, first_choice: :shrimp, second_choice: :chive, club: :opera }
  view = View {
    seat: 1,
    day: 2,
    turn: 0,
    scores: [7, 12],
    lanes: [
      SeenLane {
        stock: [:chive, :pork, :chive],
        queue: [
          :stool(0),
          :customer(Customer { ..mei, kin: :parent_of(:kit) }),
          :customer(Customer { ..mei, name: :kit, kin: :child_of(:mei) }),
          :own_stool(:ravi),
        ],
      },
      SeenLane { stock: [], queue: [:customer(Customer { ..mei, name: :ravi })] },
    ],
    hand: [:swap, :invite, :swap],
    relatives: [:ravi, :ada],
  }

  expect draw(view, ["ann", "bob"]) == """
    Day 2 of 2. Scores: ann 7, bob 12
        CART A                                 CART B
        1 pork, 0 lamb, 2 chive                0 shrimp, 0 taro, 0 chive
     1  [ann's stool]                         *Ravi  shrimp > chive  opera
     2  Mei   shrimp > chive  opera parent
     3  Kit   shrimp > chive  opera child
        ------------------------------- >< crossing -------------------------------
     4  [your stool, for Ravi]
    Your relatives have a *. Your cards: invite, swap, swap.
    Waiting for ann.
    """
}
