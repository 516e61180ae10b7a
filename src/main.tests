// A scene runs the real main on a simulated network and clock. These are about the process as a
// whole, and scenes/ has a file for each other subject.
import server/scenarios { checkpoint, send_sigterm, write_bytes }
import ./scenes/helpers { gather, receive, send, start_game }
import ./scenes/replies { welcome }

// Runs the scene against a new server. With no seed, each of its games is dealt at random.
pub fn with_server(seed: Int? = 1, scene: fn()) {
  var settings: List<Text> = ["--listen", "127.0.0.1:8090"]
  if seed is some(number) { settings.append(["--seed", "{number}"]) }
  scenarios.run(main, settings: settings, scene)
}

test "without a seed, no game gives away another's deal" with scenarios {
  with_server(seed: none, () => {
    gather("tea", ["ann", "bob"])
    gather("cake", ["cy", "di"])
    first = send("ann", "start\n")
    next_door = send("cy", "start\n")
    _ = send("bob", "leave\njoin tea bob\n")
    _ = receive("ann")
    second = send("ann", "start\n")
    markets =
      [first, next_door, second].map(text => Text(text.cut_text("CART A").1 else panic("no board")))
    expect Set.of(markets).size == 3
  })
}

test "a shutdown doesn't wait for a seated player" with scenarios {
  with_server(() => {
    gather("tea", ["ann"])
    since = checkpoint()
    send_sigterm()
    expect since.exit_codes() == [0]
    elapsed_ms = checkpoint().at - since.at
    expect elapsed_ms < 1000
  })
}

test "a shutdown says goodbye to everyone, in a game or outside a room" with scenarios {
  with_server(() => {
    _ = start_game()
    expect receive("cy") == welcome
    since = checkpoint()
    send_sigterm()
    for client in ["ann", "bob", "cy"] {
      reply = write_bytes(client, "", 1s)
      expect reply.bytes() == "The server is shutting down. Goodbye.\n" and reply.is_closed()
    }

    expect since.exit_codes() == [0]
  })
}
