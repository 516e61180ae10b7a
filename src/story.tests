const players: List<Text> = ["ann", "bob"]
const mei = Customer { name: :mei, first_choice: :pork, second_choice: :taro, club: :chess }

test "a turn tells the move, each sale, whose relatives they were, and who was left" {
  turn = Turn {
    seat: 1,
    action: :saved(:b, 4),
    services: [
      Service { side: :a, stool_of: 0, visits: [Visit { side: :a, customer: mei, bought: :pork }] },
      Service {
        side: :b,
        stool_of: none,
        visits: [
          Visit { side: :b, customer: Customer { ..mei, name: :lin }, bought: :taro },
          Visit { side: :b, customer: Customer { ..mei, name: :nia }, bought: none },
        ],
      },
    ],
    credits: [Credit { seat: 1, relative: :mei, points: 3 }],
    day_end: DayEnd { day: 1, unserved: [[:ada, :bao], []] },
  }

  expect of_turn(turn, players) == """
    bob saves place B4 for someone.
      Cart A: Mei hurries over to ann's stool.
      Cart A: Mei buys pork. That's bob's relative: +3.
      Cart B: Lin settles for taro.
      Cart B: Nia leaves hungry.
    Day 1 is over, and the carts pack up.
      Left in line from ann's family: Ada, Bao.
    """
}

expect of_service(Service { side: :b, stool_of: 1, visits: [] }, [], players)
  == ["  Cart B: Nobody comes for bob's stool."]

expect of_ending([4, 9], [1], players) == "Game over. Scores: ann 4, bob 9. bob wins!"
expect of_ending([4, 4], [0, 1], players).ends_with("ann and bob share the win!")

test "a refusal names the parent first, whichever of the two was found" {
  person = each(
    Customer { ..mei, kin: :parent_of(:kit) },
    Customer { ..mei, name: :kit, kin: :child_of(:mei) },
  )
  expect of_objection(:separates(person)) == "That would separate Mei from their child Kit."
}
