// Floods 20 rooms with the longest lines on the built server, over real sockets, while a player in
// each reads nothing. Each flood would be 2.6 MB if it were all passed on. That player has to keep
// their seat, be heard, and have no more to catch up on than the limit on talk allows.
import exec
import net
import tasks
import server/listener
import ./built_server

const room_count = 20
const batch_count = 100
const batch_size = 100
const text = "x".repeat(252)

fn main() {
  (server, port) = built_server.start()
  _ = tasks.map_index(room_count, room => flood(port, room))
  _ = exec.stop(server, :term, 10s)
}

fn flood(port: net.Port, room: Int) {
  ann_socket = net.connect("127.0.0.1", port)
  eve_socket = net.connect("127.0.0.1", port)
  var ann = listener.wrap_outgoing(ann_socket.id(), 60s)
  var eve = listener.wrap_outgoing(eve_socket.id(), 60s)
  ann.send("join room{room} ann\n")
  _ = count_talk_before(edit ann, "ann joins")
  began = Clock.monotonic()
  eve.send("join room{room} eve\n")
  var said = 0
  for _ in 0..batch_count {
    eve.send("say {text}\n".repeat(batch_size) + "look\n")
    said += count_talk_before(edit eve, "No: There's no game yet.")
  }

  limit = 6000 + 230 * (Clock.monotonic() - began).ms() / 1000
  size = said * "eve says: {text}\n".size
  if size < 5700 or size > limit + 1 { panic("{size} bytes were said, and the limit is {limit}") }

  _ = tasks.sleep(1s)  // Ann saves up enough for her line, however fast the flood was.
  ann.send("say Hush\n")
  heard = count_talk_before(edit ann, "ann says: Hush")
  if heard != said { panic("{said} lines were said, but {heard} were heard") }
}

// Reads up to a line that begins with the marker, and returns how many times Eve was heard.
fn count_talk_before(edit connection: listener.Connection, marker: Str) -> Int {
  var count = 0
  loop {
    line = connection.read_line(300)
    if line.starts_with(marker) { return count }
    if line == "eve says: {text}" { count += 1 }
  }
}
