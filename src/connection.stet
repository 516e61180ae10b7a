// Handles one connection: it runs each line as a command, and sends what's in the client's outbox.
import net
import shared_state
import tasks
import server/listener
import ./client { ClientId }
import ./command { BadLine, Command }
import ./hall { Shared }

const max_line_size = 256
const unseated_timeout = 10m
const welcome = "Welcome to Two Dumpling Queues! Type: join ROOM NAME, or help"

pub const options: listener.Options = listener.Options {
  shutdown_timeout: 4s,
  files_per_connection: 0,
  memory_per_connection: 160 << 10,  // A full outbox, and another that's being sent.
  limits: tasks.Limits { cpu: :per_slice(10s), memory: 4 << 20 },
}

type Line = whole(List<u8>) | too_long

// However the connection ends, even in a panic, its Session is dropped, and that frees its seat.
unique type Session { id: ClientId } cleanup disconnect(id)

fn disconnect(id: ClientId) {
  shared_state.change(Shared, (state, tx) => state.disconnect(edit tx, id))
}

pub fn handle(edit connection: listener.Connection) {
  // The only wait for a client's input is one that also ends when there's news for them.
  claim never uses network.io except [listener.Connection.read_line_or, listener.Connection.send]

  session = Session { id: shared_state.change(Shared, (state, _) => state.connect()) }
  tell(session.id, welcome)
  var has_sent_command = false
  loop {
    line = next_line(edit connection, session.id) else return
    shared_state.change(Shared, (state, _) => state.restart_silence(session.id))
    if line is :whole(bytes) and bytes.trim().is_empty() { continue }
    request = parse(line) catch bad {
      match bad {
        :misused(advice) => refuse(session.id, advice)
        :unknown => refuse(session.id, "That isn't a command. Type: help")
        // This may be some other protocol. The listener itself hangs up on HTTP, TLS and STUN.
        :too_long if not has_sent_command =>
          return connection.send("No: That isn't a command. Reconnect, and type: help\n")
        :too_long => refuse(session.id, "That line is too long.")
      }

      continue
    }

    has_sent_command = true
    run_or_refuse(session.id, request)

    // Other connections may run in next_line. If a rival moved between the two copies of a move
    // that's sent twice, both could be played.
    if request is :play(_) and take_repeat(edit connection, request) {
      run_or_refuse(session.id, request)
    }

    if request is :quit {
      _ = send_outbox(edit connection, session.id)
      return
    }
  }
}

fn parse(line: Line) -> Command fails BadLine {
  :whole(bytes) = line else fail BadLine.too_long
  command.parse(bytes)
}

// Sends the client's messages until it types a line. Returns none if the connection has to end.
fn next_line(edit connection: listener.Connection, id: ClientId) -> Line? {
  var is_too_long = false
  while send_outbox(edit connection, id) {
    // A seated player's limit depends on their room's games, so hall.keep_time applies it.
    is_seated = shared_state.read(Shared, state => state.is_seated(id))
    connection.idle_timeout = if is_seated { forever } else { unseated_timeout }
    connection.mark_idle()
    line = connection.read_line_or(
      max_line_size,
      hall.output_signal(id),
      () => shared_state.read(Shared, state => state.has_output(id)),
    ) catch :too_long {
      connection.skip(max_line_size)
      is_too_long = true
      continue
    }

    if line is some(bytes) {
      return if is_too_long { :too_long } else { :whole(bytes) }
    }
  }

  none
}

// Takes the next line, without waiting, if it has already arrived and is this same request.
fn take_repeat(edit connection: listener.Connection, request: Command) -> Bool {
  arrived = connection.buffered()
  end = arrived.find('\n') else return false
  line = arrived[..end].strip_suffix("\r") else arrived[..end]
  if line.size > max_line_size { return false }
  next = command.parse(line) catch _ { return false }
  if next != request { return false }
  connection.skip(end + 1)
  true
}

// Returns false if the connection has to end.
fn send_outbox(edit connection: listener.Connection, id: ClientId) -> Bool {
  outbox = shared_state.change(Shared, (state, _) => state.take_outbox(id))
  connection.send(outbox.text)
  not outbox.is_last
}

fn run_or_refuse(id: ClientId, request: Command) {
  shared_state.change(Shared, (state, tx) => match request {
    :join(room, player) => state.join(edit tx, id, room, player)
    :bot(name) => state.seat_bot(edit tx, id, name)
    :dismiss(name) => state.dismiss_bot(edit tx, id, name)
    :start => state.start(edit tx, id)
    :play(move) => state.play(edit tx, id, move)
    :say(remark) => state.say(edit tx, id, remark)
    :look => state.look(edit tx, id)
    :leave => state.leave(edit tx, id)
    :rules => state.tell(edit tx, id, command.rules)
    :help => state.tell(edit tx, id, command.help)
    :quit => state.tell(edit tx, id, "Goodbye.")
  }) catch refused {
    refuse(id, refused.reason)
  }
}

fn tell(id: ClientId, message: Str) {
  shared_state.change(Shared, (state, tx) => state.tell(edit tx, id, message))
}

fn refuse(id: ClientId, reason: Str) { tell(id, "No: {reason}") }

// The listener calls this whenever a connection ends, unless `handle` returned normally.
pub fn send_goodbye(socket: net.Conn, reason: listener.EndReason) {
  match reason {
    :full => _ = Net.write(socket, "The market is full. Try again later.\n")
    :draining => _ = Net.write(socket, "The server is shutting down. Goodbye.\n")
    :idle => _ = Net.write(socket, "{hall.silence_goodbye}\n")
    :too_long | :stopped(_) | :closed | :aborted => {}
  }
}
