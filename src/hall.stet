// The state that all connections share: the rooms, their games, and each client's outbox.
// A change runs on a draft, so one that fails or panics leaves the hall as it was.
part talk

import shared_state { SharedState, Table, Tx, Visitor }
import tasks
import ./client { Client, ClientId, Outbox }
import ./command { Label, Refused, Remark }
import ./game { Move }
import ./room { Room }

const bot_check_interval = 500ms

const seated_timeout = 1h  // How long a client may be silent in a room with no game going on.
pub const silence_goodbye = "You've been silent for too long. Goodbye."
const output_added = tasks.Notify.new()

pub shared port Shared = SharedState<Hall>

pub type Hall {
  clients: Table<ClientId, Client> = Table(),
  rooms: Table<Text, Room> = Table(),
  next_id: ClientId = 0,
  seed: Int?,  // If this is set, every game is dealt from it.
}

fn Hall.visit_tables(edit self, edit visitor: Visitor) {
  @clients.visit(edit visitor)
  @rooms.visit(edit visitor)
}

pub fn new(seed: Int?) -> SharedState<Hall> { shared_state.new(Hall { seed }, Hall.visit_tables) }

pub fn Hall.connect(edit self) -> ClientId {
  id = @next_id
  @next_id += 1
  @clients.put(id, Client { silent_since: Clock.monotonic() })
  id
}

pub fn Hall.disconnect(edit self, edit tx: Tx, id: ClientId) {
  client = @clients.get(id) else return  // A cleanup that's interrupted runs again.
  if client.room is some(room_name) { @vacate(edit tx, id, room_name) }
  @clients.remove(id)
}

// Wakes a client's task when there's something in its outbox.
pub fn output_signal(id: ClientId) -> tasks.Notify { output_added.derive(id) }

pub fn Hall.has_output(self, id: ClientId) -> Bool { not @clients.at(id).outbox.text.is_empty() }

pub fn Hall.is_seated(self, id: ClientId) -> Bool { @clients.at(id).room is not none }

pub fn Hall.restart_silence(edit self, id: ClientId) {
  @clients.at_to_edit(id).silent_since = Clock.monotonic()
}

pub fn Hall.take_outbox(edit self, id: ClientId) -> Outbox {
  replace(edit @clients.at_to_edit(id).outbox, Outbox {})
}

pub fn Hall.tell(edit self, edit tx: Tx, id: ClientId, message: Str) {
  @clients.at_to_edit(id).outbox.add(message)
  tx.wake_all(output_signal(id))
}

fn Hall.tell_room(edit self, edit tx: Tx, room_name: Str, message: Str) {
  claim every other: ClientId {
    identical(@clients.get(other), (old @clients).get(other))
      or @rooms.at(room_name).clients().has(other)
  }

  for id in @rooms.at(room_name).clients() { @tell(edit tx, id, message) }
}

fn Hall.room_of(self, id: ClientId) -> Label fails Refused {
  @clients.at(id).room else fail Refused { reason: "You aren't in a room. Type: join ROOM NAME" }
}

fn Hall.announce_arrival(edit self, edit tx: Tx, room_name: Str, arrival: Str) {
  room = @rooms.at(room_name)
  prompt = if room.has_enough_players() { " When all are here, type: start" } else { "" }
  @tell_room(edit tx, room_name, "{arrival} {room.roll_call()}{prompt}")
}

pub fn Hall.join(edit self, edit tx: Tx, id: ClientId, room_name: Label, name: Label)
    fails Refused {
  if @is_seated(id) { fail Refused { reason: "You're already in a room." } }
  if not @rooms.has(room_name) { @rooms.put(room_name, Room()) }
  if @rooms.at_to_edit(room_name).admit(id, name) is some(displaced) {
    for other in @rooms.at(room_name).clients() {
      if other != id { @tell(edit tx, other, "{displaced} gives up its seat.") }
    }
  }

  @clients.at_to_edit(id).room = room_name
  @announce_arrival(edit tx, room_name, "{name} joins {room_name}.")
}

pub fn Hall.seat_bot(edit self, edit tx: Tx, id: ClientId, name: Label) fails Refused {
  room_name = @room_of(id)
  edit room = @rooms.at_to_edit(room_name)
  _ = room.admit(none, name)
  @announce_arrival(edit tx, room_name, "{room.name_of(id)} seats {name}, a bot.")
}

pub fn Hall.dismiss_bot(edit self, edit tx: Tx, id: ClientId, name: Str) fails Refused {
  room_name = @room_of(id)
  edit room = @rooms.at_to_edit(room_name)
  room.dismiss_bot(name)
  @tell_room(edit tx, room_name, "{room.name_of(id)} dismisses {name}. {room.roll_call()}")
}

pub fn Hall.leave(edit self, edit tx: Tx, id: ClientId) fails Refused {
  room_name = @room_of(id)
  @vacate(edit tx, id, room_name)
  @tell(edit tx, id, "You leave {room_name}.")
}

fn Hall.vacate(edit self, edit tx: Tx, id: ClientId, room_name: Str) {
  @clients.at_to_edit(id).room = none
  edit room = @rooms.at_to_edit(room_name)
  leaver = room.remove(id)
  if room.has_only_bots() { return @rooms.remove(room_name) }
  news = "{leaver} leaves. {room.roll_call()}"
  if room.sitting is none { return @tell_room(edit tx, room_name, news) }
  @report(edit tx, room_name, news)
}

pub fn Hall.start(edit self, edit tx: Tx, id: ClientId) fails Refused {
  room_name = @room_of(id)
  seed = @seed else Random.below(Int.max_value())
  edit room = @rooms.at_to_edit(room_name)
  room.start(seed)
  news = "{room.name_of(id)} starts the game. To learn it, type: rules"
  @report(edit tx, room_name, news)
}

const no_game = Refused { reason: "There's no game yet. Type: start" }

pub fn Hall.look(edit self, edit tx: Tx, id: ClientId) fails Refused {
  edit room = @rooms.at_to_edit(@room_of(id))
  name = room.name_of(id)
  edit sitting = room.sitting else fail no_game
  shown = sitting.look(name)
  @tell(edit tx, id, shown)
}

pub fn Hall.play(edit self, edit tx: Tx, id: ClientId, move: Move) fails Refused {
  room_name = @room_of(id)
  edit room = @rooms.at_to_edit(room_name)
  name = room.name_of(id)
  edit sitting = room.sitting else fail no_game
  news = sitting.play(name, move)
  @report(edit tx, room_name, news)
}

fn Hall.overdue_rooms(self, now: MonotonicTime) -> List<Text> {
  @rooms.keys_where((_, room) => room.sitting is some(sitting) and sitting.is_overdue(now))
}

// Discards a card for a player who is out of time. They may have moved since their room was listed.
fn Hall.hurry(edit self, edit tx: Tx, room_name: Str) {
  edit room = @rooms.get_to_edit(room_name) else return
  edit sitting = room.sitting else return
  if not sitting.is_overdue(Clock.monotonic()) { return }
  news = sitting.time_out()
  @report(edit tx, room_name, news)
}

fn Hall.rooms_with_bot_due(self, now: MonotonicTime) -> List<Text> {
  @rooms.keys_where((_, room) => room.sitting is some(sitting) and sitting.is_bot_due(now))
}

// Takes a bot's turn. Someone may have left since its room was listed.
fn Hall.play_bot(edit self, edit tx: Tx, room_name: Str) {
  edit room = @rooms.get_to_edit(room_name) else return
  edit sitting = room.sitting else return
  if not sitting.is_bot_due(Clock.monotonic()) { return }
  news = sitting.play_bot()
  @report(edit tx, room_name, news)
}

fn Hall.is_forgotten(self, client: Client, now: MonotonicTime) -> Bool {
  room_name = client.room else return false
  now - client.silent_since >= seated_timeout and @rooms.at(room_name).sitting is none
}

fn Hall.forgotten_clients(self, now: MonotonicTime) -> List<ClientId> {
  @clients.keys_where((_, client) => @is_forgotten(client, now))
}

// Ends a forgotten client's connection, unless it has spoken or gone since it was listed. Its seat
// is freed in the same change, so that no game can start with it in the meantime.
fn Hall.hang_up(edit self, edit tx: Tx, id: ClientId) {
  client = @clients.get(id) else return
  if not @is_forgotten(client, Clock.monotonic()) { return }

  @vacate(edit tx, id, client.room else panic("only a seated client is forgotten"))
  @tell(edit tx, id, silence_goodbye)
  @clients.at_to_edit(id).outbox.is_last = true
}

// Follows every change to a game. It restarts the turn's time and tells the room the news. Then it
// shows each player their own board, or ends a game that's over.
fn Hall.report(edit self, edit tx: Tx, room_name: Str, news: Str) {
  edit current = @rooms.at_to_edit(room_name).sitting else panic("only a game is reported on")
  current.restart_turn_time()
  sitting = copy current
  @tell_room(edit tx, room_name, "\n{news}\n")
  if sitting.ending() is some(ending) {
    @rooms.at_to_edit(room_name).sitting = none
    for id in @rooms.at(room_name).clients() { @restart_silence(id) }
    return @tell_room(edit tx, room_name, "{ending}\nTo play again, type: start")
  }

  for member in copy @rooms.at(room_name).members {
    if member.client is some(id) { @tell(edit tx, id, sitting.board_for(member.name)) }
  }
}

// Runs in the background for as long as the server does.
pub fn keep_time() { _ = tasks.all(play_bots, enforce_time_limits) }

fn play_bots() {
  while tasks.sleep(bot_check_interval) is :woke {
    now = Clock.monotonic()
    for room_name in shared_state.read(Shared, state => state.rooms_with_bot_due(now)) {
      tasks.isolated(() => {
        shared_state.change(Shared, (state, tx) => state.play_bot(edit tx, room_name))
      }) catch why {
        Log.line("couldn't take a bot's turn: {why}")
      }

      // Choosing a move takes milliseconds, so people are answered between one room and the next.
      if not tasks.yield_now() { return }
    }
  }
}

fn enforce_time_limits() {
  while tasks.sleep(1s) is :woke {
    now = Clock.monotonic()
    for room_name in shared_state.read(Shared, state => state.overdue_rooms(now)) {
      tasks.isolated(() => {
        shared_state.change(Shared, (state, tx) => state.hurry(edit tx, room_name))
      }) catch why {
        Log.line("couldn't end an overdue turn: {why}")
      }
    }

    for id in shared_state.read(Shared, state => state.forgotten_clients(now)) {
      tasks.isolated(() => {
        shared_state.change(Shared, (state, tx) => state.hang_up(edit tx, id))
      }) catch why {
        Log.line("couldn't hang up on a silent client: {why}")
      }
    }
  }
}
