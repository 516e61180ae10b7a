// How a bot takes its turn, and when. Seating one is in rooms.tests.
import server/scenarios { checkpoint, wait }
import ../main { with_server }
import ./helpers { ann_with_bots, await_bot, gather, receive, send }

fn start_against_kit() {
  ann_with_bots(["kit"])
  _ = send("ann", "start\n")
}

// Ann makes a move, and this returns what she's told of Kit's answer.
fn kit_answers(move: Str) -> Text {
  moved_ms = checkpoint().at
  expect send("ann", "{move}\n").ends_with("Waiting for kit.\n")
  await_bot("ann", moved_ms)
}

test "a bot moves 1 to 3 seconds into its turn, and is reported as a person is" with scenarios {
  delay = 50ms * each(0..20)
  with_server(() => {
    start_against_kit()
    wait(delay)
    expect kit_answers("invite xia cora") == """

      kit has Bea cut in behind Ravi.
        Cart A: Nia buys lamb.
        Cart B: Omar buys taro. That's kit's relative: +3.
        Cart B: Mei settles for shrimp. That's kit's relative: +1.

      {send("ann", "look\n")}
      """
  })
}

test "a bot discards if none of its cards does better" with scenarios {
  with_server(() => {
    start_against_kit()
    expect kit_answers("invite jun cora").starts_with("\nkit has Bea cut in behind Ravi.\n")
    expect kit_answers("discard save").starts_with("""

      kit discards a swap.
        Cart A: Cora settles for chive. That's kit's relative: +1.
        Cart B: Chen leaves hungry.
        Cart B: Eli settles for chive.

      Day 1
      """)
  })
}

test "a bot makes the same move whoever my stool is for" with scenarios {
  guest = each("fen", "bea")
  with_server(() => {
    start_against_kit()
    expect kit_answers("save {guest} a4").starts_with("\nkit has Jun cut in behind Cora.\n")
  })
}

test "a bot's time starts again if someone leaves" with scenarios {
  delay = 100ms * each(0..8)
  with_server(() => {
    ann_with_bots(["kit"])
    gather("tea", ["bob"])
    _ = send("ann", "start\ndiscard swap\n")
    wait(delay)
    left_ms = checkpoint().at
    _ = send("bob", "leave\n")
    expect receive("ann").ends_with("Waiting for kit.\n")
    expect await_bot("ann", left_ms).starts_with("\nkit ")
  })
}

test "talk changes neither a bot's move nor its time" with scenarios {
  with_server(() => {
    gather("tea", ["ann", "bob"])
    _ = send("bob", "leave\n")
    _ = send("ann", "bot kit\nstart\n")
    moved_ms = checkpoint().at
    expect send("ann", "invite xia cora\nsay Be gentle\n")
      .ends_with("Waiting for kit.\nann says: Be gentle\n")
    expect await_bot("ann", moved_ms).starts_with("\nkit has Bea cut in behind Ravi.\n")
    expect receive("bob") == ""
  })
}
