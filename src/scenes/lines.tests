// How lines are read: slips, overlong lines and other protocols.
import server/scenarios { write_bytes }
import ../main { with_server }
import ./helpers { gather, receive, send, start_game }
import ./replies { not_a_command, too_long, welcome }

test "a player's slips are forgiven" with scenarios {
  with_server(() => {
    gather("tea", ["ann"])
    expect send("ann", "\n  \nhlep\n") == not_a_command
    expect send("ann", "{"x".repeat(5000)}\njoin\n") == too_long + "No: Type: join ROOM NAME\n"
    expect send("ann", "help\n").starts_with("Commands:\n")
  })
}

test "a newcomer's slips are forgiven too" with scenarios {
  with_server(() => {
    expect receive("ann") == welcome
    for slip in ["help me", "?", "jion den ann", "hello"] {
      expect send("ann", "{slip}\n") == not_a_command
    }

    expect send("ann", "join den ann\n") == "ann joins den. Here: ann.\n"
  })
}

test "a newcomer is told what a name may be, and can read the rules" with scenarios {
  with_server(() => {
    expect send("cy", "join tea! cy\n") == welcome + "No: A name is 1 to 12 letters or digits.\n"
    expect send("cy", "rules\n").starts_with("Two queues lead to two carts")
  })
}

test "an unknown line of up to 256 bytes is just refused, before the first command as after it" (
  junk: List<u8>,
) with scenarios {
  // No command begins like this, and nor does HTTP, TLS or STUN.
  slip = concat(["hlep?", junk.filter(byte => byte != '\n'), " ".repeat(each(0, 256))])
  line = concat([slip.first_items(256), each("\n", "\r\n")])
  with_server(() => {
    reply = write_bytes("ann", concat([line, line, "join tea ann\n", line]), 1s)
    expect reply.bytes().utf8_lossy()
      == welcome + not_a_command.repeat(2) + "ann joins tea. Here: ann.\n" + not_a_command
    expect not reply.is_closed()
  })
}

test "a line may have 256 bytes, and no more" with scenarios {
  with_server(() => {
    gather("tea", ["ann"])
    expect send("ann", "{"leave".pad_end(257)}\n") == too_long
    expect send("ann", "{"leave".pad_end(256)}\n") == "You leave tea.\n"
  })
}

test "no part of an overlong line is run, however it arrives" with scenarios {
  line = "leave".pad_start(each(257, 261, 512, 513, 517, 5000)) + each("\n", "\r\n")
  cut = each(1, 256, 257, line.size - 1)
  with_server(() => {
    gather("tea", ["ann"])
    expect send("ann", line[..cut]) == ""
    expect send("ann", line[cut..]) == too_long
    expect send("ann", "leave\n") == "You leave tea.\n"
  })
}

test "a player who is partway through an overlong line is told of their turn" with scenarios {
  with_server(() => {
    _ = start_game()
    expect send("bob", "x".repeat(300)) == ""
    _ = send("ann", "discard save\n")
    expect receive("bob").ends_with("Your turn.\n")
  })
}

test "a newcomer whose first line is overlong is told to reconnect" with scenarios {
  with_server(() => {
    reply = write_bytes("cy", "{"x".repeat(257)}\n", 1s)
    expect reply.bytes() == welcome + "No: That isn't a command. Reconnect, and type: help\n"
    expect reply.is_closed()
  })
}

test "an overlong first line is as much a stranger's protocol as a short one" with scenarios {
  with_server(() => {
    gather("tea", ["ann"])
    expect write_bytes("mailer", "EHLO {"x".repeat(300)}\njoin tea bob\n", 1s).is_closed()
    expect receive("ann") == ""
  })
}

test "nothing is run after an overlong line that comes before the first command" (junk: List<u8>)
    with scenarios {
  earlier = each("", "hello\n", "\njoin\n")
  padding = " ".repeat(each(256, 5000))
  line = concat(["?", junk.filter(byte => byte != '\n'), padding, each("\n", "\r\n")])
  with_server(() => {
    gather("tea", ["ann"])
    expect write_bytes("stranger", concat([earlier, line, "join tea bob\n"]), 1s).is_closed()
    expect receive("ann") == ""
  })
}

test "a room hears nothing of a browser, or of a newcomer whose slip is overlong" with scenarios {
  opening = each("POST / HTTP/1.1\n", "hello\n{"x".repeat(257)}\n")
  with_server(() => {
    gather("tea", ["ann"])
    expect write_bytes("stranger", "{opening}join tea bob\n", 1s).is_closed()
    expect receive("ann") == ""
  })
}

// The TLS ClientHello and the STUN request each have a newline in their length.
const browser_openings: List<List<u8>> = [
  concat(["POST / HTTP/1.1\r\n"]),
  concat(["GET /{"x".repeat(300)} HTTP/1.1\r\n"]),
  [0x16, 3, 1, 2, '\n', 1, 0, 2, 6, 3, 3],
  [0, 1, '\n', 0, 0x21, 0x12, 0xa4, 0x42],
]

test "nothing is run after an opening of HTTP, TLS or STUN, however it arrives" with scenarios {
  opening = browser_openings[each(0..browser_openings.size)]
  cut = each(0..6)
  with_server(() => {
    gather("tea", ["ann"])
    _ = write_bytes("browser", opening[..cut], 1s)
    expect write_bytes("browser", concat([opening[cut..], "\njoin tea bob\n"]), 1s).is_closed()
    expect receive("ann") == ""
  })
}
