// The state that all connections share: who is in which room, and what each has yet to be sent.
// A change runs on a draft, so one that fails or panics leaves the hall as it was.
import shared_state { SharedState, Table, Tx, Visitor }
import tasks
import ./command { Label }

const max_players = 5
const max_outbox_size = 64 << 10  // A client that falls further behind than this is disconnected.
const output_added = tasks.Notify.new()

pub type ClientId = Int

// What a client has yet to be sent. If `is_last` is set, its connection ends after that.
pub data Outbox { text: Text = "", is_last: Bool = false }

type Client { outbox: Outbox = Outbox {}, room: Label? = none }
type Member { client: ClientId, name: Label }
type Room { members: List<Member> = [] }

// Why a command was refused, in words for the player who sent it.
pub data Refused { reason: Text }

pub shared port Shared = SharedState<Hall>

pub type Hall {
  clients: Table<ClientId, Client> = Table(),
  rooms: Table<Text, Room> = Table(),
  next_id: ClientId = 0,
}

fn Hall.visit_tables(edit self, edit visitor: Visitor) {
  @clients.visit(edit visitor)
  @rooms.visit(edit visitor)
}

pub fn new() -> SharedState<Hall> { shared_state.new(Hall {}, Hall.visit_tables) }

pub fn Hall.connect(edit self) -> ClientId {
  id = @next_id
  @next_id += 1
  @clients.put(id, Client {})
  id
}

pub fn Hall.disconnect(edit self, edit tx: Tx, id: ClientId) {
  client = @clients.get(id) else return  // A cleanup that's interrupted runs again.
  if client.room is some(room_name) { @vacate(edit tx, id, room_name) }
  @clients.remove(id)
}

// Wakes a client's task when there's something in its outbox.
pub fn output_signal(id: ClientId) -> tasks.Notify { output_added.derive(id) }

pub fn Hall.has_output(self, id: ClientId) -> Bool { not @clients.at(id).outbox.text.is_empty() }

pub fn Hall.is_seated(self, id: ClientId) -> Bool { @clients.at(id).room is not none }

pub fn Hall.take_outbox(edit self, id: ClientId) -> Outbox {
  replace(edit @clients.at_to_edit(id).outbox, Outbox {})
}

pub fn Hall.tell(edit self, edit tx: Tx, id: ClientId, message: Str) {
  edit outbox = @clients.at_to_edit(id).outbox
  if outbox.is_last { return }
  outbox.is_last = outbox.text.size + message.size > max_outbox_size
  outbox.text.add(if outbox.is_last { "You fell too far behind. Goodbye." } else { message })
  outbox.text.push('\n')
  tx.wake_all(output_signal(id))
}

fn Hall.tell_room(edit self, edit tx: Tx, room_name: Str, message: Str) {
  for id in @rooms.at(room_name).members.map(member => member.client) {
    @tell(edit tx, id, message)
  }
}

fn Hall.room_of(self, id: ClientId) -> Label fails Refused {
  @clients.at(id).room else fail Refused { reason: "You aren't in a room. Type: join ROOM NAME" }
}

fn Room.roll_call(self) -> Text { "Here: {@members.map(member => member.name).join(", ")}." }

pub fn Hall.join(edit self, edit tx: Tx, id: ClientId, room_name: Label, name: Label)
    fails Refused {
  if @is_seated(id) { fail Refused { reason: "You're already in a room." } }
  edit room = @rooms.get_or_insert(room_name, Room {})
  if room.members.size == max_players { fail Refused { reason: "That room is full." } }
  if room.members.any(member => member.name == name) {
    fail Refused { reason: "Someone in that room has that name." }
  }

  room.members.push(Member { client: id, name })
  news = "{name} joins {room_name}. {room.roll_call()}"
  @clients.at_to_edit(id).room = room_name
  @tell_room(edit tx, room_name, news)
}

pub fn Hall.leave(edit self, edit tx: Tx, id: ClientId) fails Refused {
  room_name = @room_of(id)
  @vacate(edit tx, id, room_name)
  @tell(edit tx, id, "You leave {room_name}.")
}

fn Hall.vacate(edit self, edit tx: Tx, id: ClientId, room_name: Str) {
  @clients.at_to_edit(id).room = none
  edit room = @rooms.at_to_edit(room_name)
  at = room.members.find_where(member => member.client == id) else panic("not in their room")
  leaver = room.members.remove(at)
  if room.members.is_empty() { return @rooms.remove(room_name) }
  @tell_room(edit tx, room_name, "{leaver.name} leaves. {room.roll_call()}")
}
