// Plays 100 rooms of four bots and a person at once on the built server, over real sockets. They
// start together, since a day's first moves take the longest to choose. Each bot has to move within
// three seconds, and every command has to be answered within one.
import exec
import net
import tasks
import server/listener
import ./built_server

const room_count = 100
const turn_count = 10

fn main() {
  (server, port) = built_server.start()
  _ = tasks.all(
    () => tasks.map_index(room_count, room => play(port, room)),
    () => keep_asking(port),
  )
  _ = exec.stop(server, :term, 10s)
}

fn play(port: net.Port, room: Int) {
  socket = net.connect("127.0.0.1", port)
  var connection = listener.wrap_outgoing(socket.id(), 60s)
  connection.send("join room{room} ann\nbot b1\nbot b2\nbot b3\nbot b4\nstart\n")
  var limit = 1s
  for _ in 0..=turn_count {
    hand = read_until(edit connection, "Your cards: ", limit)
    is_my_turn = connection.read_line(200) == "Your turn."
    if is_my_turn { connection.send("discard {hand.cut(',').0}\n") }
    limit = if is_my_turn { 1s } else { 3s }
  }
}

// Someone outside the rooms, whose commands arrive at all points of the bots' work.
fn keep_asking(port: net.Port) {
  socket = net.connect("127.0.0.1", port)
  var connection = listener.wrap_outgoing(socket.id(), 60s)
  until = Clock.monotonic() + 12s
  while Clock.monotonic() < until and tasks.sleep(20ms) is :woke {
    connection.send("look\n")
    _ = read_until(edit connection, "You aren't in a room.", 1s)
  }
}

// Reads up to a line that has the marker, and returns the rest of that line.
fn read_until(edit connection: listener.Connection, marker: Str, limit: Duration) -> Text {
  began = Clock.monotonic()
  loop {
    line = connection.read_line(200).utf8_lossy()
    rest = line.cut_text(marker).1 else continue
    waited = Clock.monotonic() - began
    if waited > limit { panic("waited {waited} for: {line}") }
    return rest
  }
}
