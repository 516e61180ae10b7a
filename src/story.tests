const players: List<Text> = ["ann", "bob"]
const mei = Customer { name: :mei, first_choice: :pork, second_choice: :taro, club: :chess }

test "a turn tells the move, each sale, whose relatives they were, and who was left" {
  turn = Turn {
    seat: 1,
    action: :saved(:b, 4),
    services: [
      Service { side: :a, stool_of: 0, visits: [Visit { side: :a, customer: mei, bought: :pork }] },
      Service {
        side: :b,
        stool_of: none,
        visits: [
          Visit { side: :b, customer: Customer { ..mei, name: :lin }, bought: :taro },
          Visit { side: :b, customer: Customer { ..mei, name: :nia }, bought: none },
        ],
      },
    ],
    credits: [Credit { seat: 1, relative: :mei, points: 3 }],
    day_end: DayEnd { day: 1, unserved: [[:ada, :bao], []] },
  }

  expect of_turn(turn, players) == """
    bob saves place B4 for someone.
      Cart A: Mei hurries over to ann's stool.
      Cart A: Mei buys pork. That's bob's relative: +3.
      Cart B: Lin settles for taro.
      Cart B: Nia leaves hungry.
    Day 1 is over, and the carts pack up.
      Left in line from ann's family: Ada, Bao.
    """
}

expect of_service(Service { side: :b, stool_of: 1, visits: [] }, [], players)
  == ["  Cart B: Nobody comes for bob's stool."]

expect of_ending([4, 9], [1], players) == "Game over. Scores: ann 4, bob 9. bob wins!"
expect of_ending([4, 4], [0, 1], players).ends_with("ann and bob share the win!")

test "the final scores stay on one line, however long the names are" {
  names = List.filled_by(5, seat => "abcdefghijk{seat}")
  expect of_ending([0, 1, 2, 3, 4], [4], names).lines().size == 1
}

test "a refusal names the parent first, whichever of the two was found" {
  person = each(
    Customer { ..mei, kin: :parent_of(:kit) },
    Customer { ..mei, name: :kit, kin: :child_of(:mei) },
  )
  expect of_objection(:separates(person)) == "That would separate Mei from their child Kit."
}

test of_action {
  :swapped              => "swaps the tails at the crossing"
  :invited(:hana, :jun) => "has Hana cut in behind Jun"
  :discarded(:invite)   => "discards an invite"
}

test of_refusal {
  :game_over                       => "The game is over."
  :no_card(:save)                  => "You have no save card."
  :objection(:not_waiting(:tao))   => "Tao isn't in either queue."
  :objection(:not_friends)         => "It takes two friends, who are in the same club."
  :objection(:already_there)       => "They're already standing there."
  :objection(:no_such_place(2, 2)) => "In that queue you can only save place 2."
  :objection(:no_such_place(4, 9)) => "In that queue you can save a place from 4 to 9."
}

test "a relative who leaves hungry is still revealed" {
  credits = [
    Credit { seat: 1, relative: :ada, points: 3 },
    Credit { seat: 0, relative: :mei, points: 0 },
  ]
  expect of_visit(Visit { side: :a, customer: mei, bought: none }, credits, players)
    == "Mei leaves hungry. That's ann's relative: +0."
}
