// The state that all connections share, which is the clients and the rooms. A command comes here to
// be passed to its room, and to have its news sent to those who should hear it.
// A change runs on a draft, so one that fails or panics leaves the hall as it was.
part clocks, talk

import clock
import shared_state { SharedState, Table, Tx, Visitor }
import tasks
import ./client { Client, ClientId, Outbox }
import ./command { Label, Refused, Remark }
import ./game { Move }
import ./room { Room }

const output_added = tasks.Notify.new()

pub shared port Shared = SharedState<Hall>

pub type Hall {
  clients: Table<ClientId, Client> = Table(),
  rooms: Table<Text, Room> = Table(),
  next_id: ClientId = 0,
  seed: Int?,  // If this is set, every game is dealt from it.
}

fn Hall.visit_tables(edit self, edit visitor: Visitor) {
  @clients.visit(edit visitor)
  @rooms.visit(edit visitor)
}

pub fn new(seed: Int?) -> SharedState<Hall> { shared_state.new(Hall { seed }, Hall.visit_tables) }

pub fn Hall.connect(edit self) -> ClientId {
  id = @next_id
  @next_id += 1
  @clients.put(id, Client { silent_since: Clock.monotonic() })
  id
}

pub fn Hall.disconnect(edit self, edit tx: Tx, id: ClientId) {
  client = @clients.get(id) else return  // A cleanup that's interrupted runs again.
  if client.room is some(room_name) { @vacate(edit tx, id, room_name) }
  @clients.remove(id)
}

// Wakes a client's task when there's something in its outbox.
pub fn output_signal(id: ClientId) -> tasks.Notify { output_added.derive(id) }

pub fn Hall.has_output(self, id: ClientId) -> Bool { not @clients.at(id).outbox.text.is_empty() }

pub fn Hall.is_seated(self, id: ClientId) -> Bool { @clients.at(id).room is not none }

pub fn Hall.restart_silence(edit self, id: ClientId) {
  @clients.at_to_edit(id).silent_since = Clock.monotonic()
}

pub fn Hall.take_outbox(edit self, id: ClientId) -> Outbox {
  replace(edit @clients.at_to_edit(id).outbox, Outbox {})
}

pub fn Hall.tell(edit self, edit tx: Tx, id: ClientId, message: Str) {
  @clients.at_to_edit(id).outbox.add(message)
  tx.wake_all(output_signal(id))
}

fn Hall.tell_room(edit self, edit tx: Tx, room_name: Str, message: Str) {
  claim every other: ClientId {
    identical(@clients.get(other), (old @clients).get(other))
      or @rooms.at(room_name).clients().has(other)
  }

  for id in @rooms.at(room_name).clients() { @tell(edit tx, id, message) }
}

fn Hall.room_of(self, id: ClientId) -> Label fails Refused {
  @clients.at(id).room else fail Refused { reason: "You aren't in a room. Type: join ROOM NAME" }
}

fn Hall.announce_arrival(edit self, edit tx: Tx, room_name: Str, arrival: Str) {
  room = @rooms.at(room_name)
  prompt = if room.has_enough_players() { " When all are here, type: start" } else { "" }
  @tell_room(edit tx, room_name, "{arrival} {room.roll_call()}{prompt}")
}

pub fn Hall.join(edit self, edit tx: Tx, id: ClientId, room_name: Label, name: Label)
    fails Refused {
  if @is_seated(id) { fail Refused { reason: "You're already in a room." } }
  if not @rooms.has(room_name) { @rooms.put(room_name, Room()) }
  if @rooms.at_to_edit(room_name).admit(id, name) is some(displaced) {
    for other in @rooms.at(room_name).clients() {
      if other != id { @tell(edit tx, other, "{displaced} gives up its seat.") }
    }
  }

  @clients.at_to_edit(id).room = room_name
  @announce_arrival(edit tx, room_name, "{name} joins {room_name}.")
}

pub fn Hall.seat_bot(edit self, edit tx: Tx, id: ClientId, name: Label) fails Refused {
  room_name = @room_of(id)
  edit room = @rooms.at_to_edit(room_name)
  _ = room.admit(none, name)
  @announce_arrival(edit tx, room_name, "{room.name_of(id)} seats {name}, a bot.")
}

pub fn Hall.dismiss_bot(edit self, edit tx: Tx, id: ClientId, name: Str) fails Refused {
  room_name = @room_of(id)
  edit room = @rooms.at_to_edit(room_name)
  room.dismiss_bot(name)
  @tell_room(edit tx, room_name, "{room.name_of(id)} dismisses {name}. {room.roll_call()}")
}

pub fn Hall.leave(edit self, edit tx: Tx, id: ClientId) fails Refused {
  room_name = @room_of(id)
  @vacate(edit tx, id, room_name)
  @tell(edit tx, id, "You leave {room_name}.")
}

fn Hall.vacate(edit self, edit tx: Tx, id: ClientId, room_name: Str) {
  @clients.at_to_edit(id).room = none
  edit room = @rooms.at_to_edit(room_name)
  leaver = room.remove(id)
  if room.has_only_bots() { return @rooms.remove(room_name) }
  news = "{leaver} leaves. {room.roll_call()}"
  if room.sitting is none { return @tell_room(edit tx, room_name, news) }
  @report(edit tx, room_name, news)
}

pub fn Hall.start(edit self, edit tx: Tx, id: ClientId) fails Refused {
  room_name = @room_of(id)
  seed = @seed else Random.below(Int.max_value())
  edit room = @rooms.at_to_edit(room_name)
  room.start(seed)
  news = "{room.name_of(id)} starts the game. To learn it, type: rules"
  @report(edit tx, room_name, news)
}

const no_game = Refused { reason: "There's no game yet. Type: start" }

pub fn Hall.look(edit self, edit tx: Tx, id: ClientId) fails Refused {
  edit room = @rooms.at_to_edit(@room_of(id))
  name = room.name_of(id)
  edit sitting = room.sitting else fail no_game
  shown = sitting.look(name)
  @tell(edit tx, id, shown)
}

pub fn Hall.play(edit self, edit tx: Tx, id: ClientId, move: Move) fails Refused {
  room_name = @room_of(id)
  edit room = @rooms.at_to_edit(room_name)
  name = room.name_of(id)
  edit sitting = room.sitting else fail no_game
  news = sitting.play(name, move)
  @report(edit tx, room_name, news)
}

// Follows every change to a game. It restarts the turn's time and tells the room the news. Then it
// shows each player their own board, or ends a game that's over.
fn Hall.report(edit self, edit tx: Tx, room_name: Str, news: Str) {
  edit current = @rooms.at_to_edit(room_name).sitting else panic("only a game is reported on")
  current.restart_turn_time()
  sitting = copy current
  @tell_room(edit tx, room_name, "\n{news}\n")
  if sitting.ending() is some(ending) {
    @rooms.at_to_edit(room_name).sitting = none
    for id in @rooms.at(room_name).clients() { @restart_silence(id) }
    return @tell_room(edit tx, room_name, "{ending}\nTo play again, type: start")
  }

  for member in copy @rooms.at(room_name).members {
    if member.client is some(id) { @tell(edit tx, id, sitting.board_for(member.name)) }
  }
}
