// Handles one connection: it runs each line as a command, and sends what's in the client's outbox.
import net
import shared_state
import tasks
import server/listener
import ./client { ClientId, Outbox }
import ./command { BadLine, Command }
import ./hall { Shared }

const max_line_size = 256
const unseated_timeout = 10m
const welcome = "Welcome to Two Dumpling Queues! Type: join ROOM NAME, or help"

pub const options: listener.Options = listener.Options {
  shutdown_timeout: 4s,
  files_per_connection: 0,
  memory_per_connection: 160 << 10,  // A full outbox, and another that's being sent.
  limits: tasks.Limits { cpu: :per_slice(10s), memory: 4 << 20 },
}

type Line = blank | request(Command) | bad(BadLine)

// However the connection ends, even in a panic, its Session is dropped, and that frees its seat.
unique type Session { id: ClientId } cleanup disconnect(id)

fn disconnect(id: ClientId) {
  shared_state.change(Shared, (state, tx) => state.disconnect(edit tx, id))
}

pub fn handle(edit connection: listener.Connection) {
  // The only wait for a client's input is one that also ends when there's news for them.
  claim never uses network.io except [listener.Connection.read_line_or, listener.Connection.send]

  session = Session { id: shared_state.change(Shared, (state, _) => state.connect()) }
  shared_state.change(Shared, (state, tx) => state.tell(edit tx, session.id, welcome))
  var has_sent_command = false, read_ahead: Line? = none
  while next_batch(edit connection, session.id, edit read_ahead) is some(batch) {
    for line in batch {
      // This may be some other protocol. The listener itself hangs up on HTTP, TLS and STUN.
      if line is :bad(:too_long) and not has_sent_command {
        return connection.send("No: That isn't a command. Reconnect, and type: help\n")
      }

      if line is :request(_) { has_sent_command = true }
      answer(session.id, line)
      if line is :request(:quit) {
        _ = send_outbox(edit connection, session.id)
        return
      }
    }
  }
}

// Returns the next lines to run with no wait between them, or none if the connection has to end.
// That's one line, or both copies of a move that arrive together. Other connections may run during
// any read, and if a rival moved between the copies, both could be played. So both are read first.
// If the second line is something else, it's left in `read_ahead` for the next call.
fn next_batch(
  edit connection: listener.Connection,
  id: ClientId,
  edit read_ahead: Line?,
) -> List<Line>? {
  line = read_ahead.take() else try next_line(edit connection, id)
  if line is :request(:play(_)) and connection.buffered().has('\n') {
    next = try next_line(edit connection, id)
    if next == line { return [line, next] }
    read_ahead = next
  }

  [line]
}

// Sends the client's messages until it types a line. Returns none if the connection has to end.
fn next_line(edit connection: listener.Connection, id: ClientId) -> Line? {
  var is_too_long = false
  while send_outbox(edit connection, id) {
    // A seated player's limit depends on their room's games, so hall.keep_time applies it.
    is_seated = shared_state.read(Shared, state => state.is_seated(id))
    connection.idle_timeout = if is_seated { forever } else { unseated_timeout }
    connection.mark_idle()
    signal = hall.output_signal(id)
    line = connection.read_line_or(max_line_size, signal, () => has_output(id)) catch :too_long {
      connection.skip(max_line_size)
      is_too_long = true
      continue
    }

    if line is some(bytes) {
      return if is_too_long { :bad(:too_long) } else { parse(bytes) }
    }
  }

  none
}

fn parse(bytes: [u8]) -> Line {
  if bytes.trim().is_empty() { return :blank }
  request = command.parse(bytes) catch bad { return :bad(bad) }
  :request(request)
}

fn has_output(id: ClientId) -> Bool { shared_state.read(Shared, state => state.has_output(id)) }

// Returns false if the connection has to end.
fn send_outbox(edit connection: listener.Connection, id: ClientId) -> Bool {
  // It's much cheaper to look in an empty outbox than to take it.
  outbox = if has_output(id) {
    shared_state.change(Shared, (state, _) => state.take_outbox(id))
  } else {
    Outbox {}
  }

  connection.send(outbox.text)
  not outbox.is_last
}

// Any line restarts the client's silence, even one that's blank or refused.
fn answer(id: ClientId, line: Line) {
  refusal: Text? = match line {
    :blank => none
    :request(request) => run(id, request)
    :bad(:misused(advice)) => advice
    :bad(:unknown) => "That isn't a command. Type: help"
    :bad(:too_long) => "That line is too long."
  }

  shared_state.change(Shared, (state, tx) => {
    state.restart_silence(id)
    if refusal is some(reason) { state.tell(edit tx, id, "No: {reason}") }
  })
}

// Returns the reason if the request is refused.
fn run(id: ClientId, request: Command) -> Text? {
  shared_state.change(Shared, (state, tx) => match request {
    :join(room, player) => state.join(edit tx, id, room, player)
    :bot(name) => state.seat_bot(edit tx, id, name)
    :dismiss(name) => state.dismiss_bot(edit tx, id, name)
    :start => state.start(edit tx, id)
    :play(move) => state.play(edit tx, id, move)
    :say(remark) => state.say(edit tx, id, remark)
    :look => state.look(edit tx, id)
    :leave => state.leave(edit tx, id)
    :rules => state.tell(edit tx, id, command.rules)
    :help => state.tell(edit tx, id, command.help)
    :quit => state.tell(edit tx, id, "Goodbye.")
  }) catch refused {
    return refused.reason
  }

  none
}

// The listener calls this whenever a connection ends, unless `handle` returned normally.
pub fn send_goodbye(socket: net.Conn, reason: listener.EndReason) {
  match reason {
    :full => _ = Net.write(socket, "The market is full. Try again later.\n")
    :draining => _ = Net.write(socket, "The server is shutting down. Goodbye.\n")
    :idle => _ = Net.write(socket, "{hall.silence_goodbye}\n")
    :too_long | :stopped(_) | :closed | :aborted => {}
  }
}
