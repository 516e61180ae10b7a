// These tests run the real main on a simulated network and clock.
import tasks
import server/scenarios { checkpoint, close, send_sigterm, wait, write_bytes }

const welcome = "Welcome to Two Dumpling Queues! Type: join ROOM NAME, or help\n"

fn with_server(scenario: fn()) {
  scenarios.run(main, settings: ["--listen", "127.0.0.1:8090"], scenario)
}

// Sends text on the named connection, which stays open, and returns what arrives within a second.
fn send(connection: Str, text: Str) -> Text {
  write_bytes(connection, text, 1s).bytes().utf8_lossy()
}

fn receive(connection: Str) -> Text { send(connection, "") }

// Seats each player in the room, on a connection of the same name, and reads what they're told.
fn gather(room: Str, players: [Text]) {
  for player in players { _ = send(player, "join {room} {player}\n") }
  for player in players { _ = receive(player) }
}

test "a room hears who comes and goes, and other rooms don't" with scenarios {
  with_server(() => {
    gather("cake", ["cy"])
    expect send("ann", "join tea Ann\r\n") == welcome + "ann joins tea. Here: ann.\n"
    expect send("bob", "join tea bob\n") == welcome + "bob joins tea. Here: ann, bob.\n"
    expect receive("ann") == "bob joins tea. Here: ann, bob.\n"
    expect send("bob", "join cake bob\n") == "No: You're already in a room.\n"
    expect send("bob", "leave\n") == "You leave tea.\n"
    expect receive("ann") == "bob leaves. Here: ann.\n"
    expect send("bob", "leave\n") == "No: You aren't in a room. Type: join ROOM NAME\n"
    expect receive("cy") == ""
  })
}

test "a name is held until its connection ends" with scenarios {
  with_server(() => {
    gather("tea", ["ann", "bob"])
    expect send("other", "join tea BOB\n") == welcome + "No: Someone in that room has that name.\n"
    close("bob")
    expect receive("ann") == "bob leaves. Here: ann.\n"
    expect send("other", "join tea bob\n") == "bob joins tea. Here: ann, bob.\n"

    reply = write_bytes("other", "quit\n", 1s)
    expect reply.bytes() == "Goodbye.\n" and reply.is_closed()
    expect receive("ann").ends_with("bob leaves. Here: ann.\n")
  })
}

test "of six who join at once, five get a seat" with scenarios {
  with_server(() => {
    replies = simulate(only: [], () => tasks.map_index(6, i => send("p{i}", "join tea p{i}\n")))
    expect replies.count(reply => reply.contains("joins tea")) == 5
    expect replies.count(reply => reply.ends_with("No: That room is full.\n")) == 1
  })
}

test "a player's slips are forgiven, but a stranger's protocol isn't" with scenarios {
  with_server(() => {
    gather("tea", ["ann"])
    expect send("ann", "\n  \nhlep\n") == "No: That isn't a command. Type: help\n"
    expect send("ann", "{"x".repeat(5000)}\njoin\n")
      == "No: That line is too long.\nNo: Type: join ROOM NAME\n"
    expect send("ann", "help\n").starts_with("Commands:\n")

    reply = write_bytes("mailer", "EHLO there\njoin tea bob\n", 1s)
    expect reply.is_closed()
    expect receive("ann") == ""
  })
}

test "only a client without a seat is dropped for silence" with scenarios {
  with_server(() => {
    gather("tea", ["ann"])
    expect receive("idler") == welcome
    wait(11m)
    expect receive("idler") == "You've been silent for too long. Goodbye.\n"
    expect send("ann", "leave\n") == "You leave tea.\n"
  })
}

test "a shutdown doesn't wait for a seated player" with scenarios {
  with_server(() => {
    gather("tea", ["ann"])
    since = checkpoint()
    send_sigterm()
    expect since.exit_codes() == [0]
    elapsed_ms = checkpoint().at - since.at
    expect elapsed_ms < 1000
  })
}
