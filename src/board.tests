import ./command { max_label_size }
import ./deal { max_players, min_players }
import ./game { Game }

test "the board shows stock, places, stools and my own secrets" {
  mei = Customer { name: :mei, first_choice: :shrimp, second_choice: :chive, club: :opera }
  view = View {
    seat: 1,
    day: 2,
    turn: 0,
    scores: [7, 12],
    lanes: [
      SeenLane {
        stock: [:chive, :pork, :chive],
        queue: [
          :stool(0),
          :customer(Customer { ..mei, kin: :parent_of(:kit) }),
          :customer(Customer { ..mei, name: :kit, kin: :child_of(:mei) }),
          :own_stool(:ravi),
        ],
      },
      SeenLane { stock: [], queue: [:customer(Customer { ..mei, name: :ravi })] },
    ],
    hand: [:swap, :invite, :swap],
    relatives: [:ravi, :ada],
  }

  expect draw(view, ["ann", "bob"]) == """
    Day 2 of 2. Scores: ann 7, bob 12
        CART A                                 CART B
        1 pork, 0 lamb, 2 chive                0 shrimp, 0 taro, 0 chive
     1  [ann's stool]                         *Ravi  shrimp > chive  opera
     2  Mei   shrimp > chive  opera parent
     3  Kit   shrimp > chive  opera child
        ------------------------------- >< crossing -------------------------------
     4  [your stool, for Ravi]
    Your relatives have a *. Your cards: invite, swap, swap.
    Waiting for ann.
    """
}

// How much shorter a name is than the longest. Drawn numbers tend to be small, so names are long.
type Shortfall = Int where 0 <= it < max_label_size

test "a board fits in 80 columns, and its scores are only broken at the last comma that fits" (
  seats: [(Shortfall, Size); max_players],
  person: Customer,
  seed: Int,
) {
  count = each(min_players..=max_players)
  players = seats[..count].map(((shortfall, _)) => "x".repeat(max_label_size - shortfall))
  var view = Game(seed, count).view(count - 1)
  view.scores = seats[..count].map(((_, score)) => Int(score))
  for edit lane in view.lanes {
    lane.queue.extend([:customer(person), :own_stool(person.name), :stool(0)])
  }

  drawn = draw(view, players)
  for line in drawn.lines() { expect line.size <= 80 }

  (heading, _) = drawn.cut_text("\n    CART A")
  scores = List.filled_by(count, seat => "{players[seat]} {view.scores[seat]}").join(", ")
  expect heading.replace(",\n  ", ", ") == "Day 1 of {count}. Scores: {scores}"
  lines = heading.lines()
  for at in 1..lines.size {
    (next, rest) = lines[at].trim_start().cut(',')
    expect "{lines[at - 1]} {next}{if rest is none { "" } else { "," }}".size > 80
  }
}

test "a comma may be in column 80, but not in column 81" {
  (fourth, rest) =
    each(("abcdefghi", " abcdefghi 0,\n  eve 0\n"), ("abcdefghij", "\n  abcdefghij 0, eve 0\n"))
  expect draw(Game(1, 5).view(0), ["abcdefghijk0", "abcdefghijk1", "abcdefghijk2", fourth, "eve"])
    .starts_with("Day 1 of 5. Scores: abcdefghijk0 0, abcdefghijk1 0, abcdefghijk2 0,{rest}")
}
