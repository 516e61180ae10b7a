// Plays 40 games of five at once on the built server, over real sockets. The players read their
// boards and try moves at random, and each game's final scores have to match what its room was
// told.
import exec
import net
import tasks
import unix
import server/listener
import ./built_server

const room_count = 40
const seats = 5

fn main() {
  (server, port) = built_server.start()
  endings = tasks.map_index(room_count * seats, i => play(port, i / seats, "p{i % seats}"))
  for room in endings.chunks(seats) {
    if room.any(ending => ending != room[0]) { panic("a room disagrees on how its game ended") }
  }

  if endings.all(ending => ending == endings[0]) { panic("every game went the same way") }

  stopped = exec.stop(server, :term, 10s)
  if stopped is not :exited(0) and Process.system() is not :windows {
    panic("the server didn't stop cleanly")
  }
}

// Plays a whole game, and returns its last line.
fn play(port: net.Port, room: Int, name: Str) -> Text {
  socket = net.connect("127.0.0.1", port)
  var connection = listener.wrap_outgoing(socket.id(), 60s)
  connection.send("join room{room} {name}\n")
  var customers = List<Text>(), score = 0
  loop {
    line = connection.read_line(200).utf8_lossy()
    if line.starts_with("{name} joins") and people_listed(line) == seats {
      connection.send("start\n")
    }

    if line.contains("CART A") { customers.clear() }
    customers.append(customers_in(line))
    if line.cut_text("That's {name}'s relative: +").1 is some(points) {
      score += points.trim_suffix(".").to_int() else panic("no points in: {line}")
    }

    if line == "Your turn." or line.starts_with("No: ") {
      connection.send("{random_move(customers)}\n")
    }

    if line.starts_with("Game over.") {
      if not (line.contains("{name} {score},") or line.contains("{name} {score}.")) {
        panic("{name} was told of {score} points, but: {line}")
      }

      return line
    }
  }
}

fn people_listed(line: Str) -> Int {
  roll_call = line.cut_text("Here: ").1 else panic("no roll call in: {line}")
  roll_call.cut('.').0.words().count()
}

// A customer's cell begins "Name dumpling > dumpling".
fn customers_in(line: Str) -> List<Text> {
  words = line.words().list()
  var names = List<Text>()
  for at, word in words {
    if word == ">" { names.push(words[at - 2].trim_prefix("*")) }
  }

  names
}

fn random_move(customers: [Text]) -> Text {
  one = customers[Random.below(customers.size)]
  other = customers[Random.below(customers.size)]
  match Random.below(12) {
    0 => "swap"
    1 => "discard {["swap", "save", "invite"][Random.below(3)]}"
    2..=6 => "save {one} {["a", "b"][Random.below(2)]}{Random.below(9)}"
    else => "invite {one} {other}"
  }
}
