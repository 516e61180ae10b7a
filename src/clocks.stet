// What the hall does as time passes: it takes bots' turns, ends overdue ones, and hangs up on
// seated clients who have gone silent. sitting.stet says when a turn is due or overdue.
part of hall

const bot_check_interval = 500ms
const limit_check_interval = 1s
const seated_timeout = 1h  // How long a client may be silent in a room with no game going on.
pub const silence_goodbye = "You've been silent for too long. Goodbye."

// Runs in the background for as long as the server does.
pub fn keep_time() { _ = tasks.all(play_bots, enforce_time_limits) }

fn play_bots() {
  while tasks.sleep(bot_check_interval) is :woke {
    // Choosing a move takes milliseconds, so people are answered between one room and the next.
    sweep("take a bot's turn", Hall.rooms_with_bot_due, Hall.play_bot, gives_way: true)
  }
}

fn enforce_time_limits() {
  while tasks.sleep(limit_check_interval) is :woke {
    sweep("end an overdue turn", Hall.overdue_rooms, Hall.hurry)
    sweep("hang up on a silent client", Hall.forgotten_clients, Hall.hang_up)
  }
}

// Does a job for each room or client that's due, in a change of its own, so that a panic undoes
// only that one. Other tasks may have run since the list was made, so `act` has to check again.
fn sweep<K: Copy + Owned>(
  job: LogLine,
  list_due: pure fn(Hall, MonotonicTime) -> List<K>,
  act: pure fn(edit Hall, edit Tx, K) allowing clock.Rerunnable,
  gives_way: Bool = false,
) {
  now = Clock.monotonic()
  for key in shared_state.read(Shared, state => list_due(state, now)) {
    tasks.isolated(() => {
      shared_state.change(Shared, (state, tx) => act(edit state, edit tx, key))
    }) catch why {
      Log.line("couldn't {job}: {why}")
    }

    if gives_way and not tasks.yield_now() { return }
  }
}

fn Hall.rooms_with_bot_due(self, now: MonotonicTime) -> List<Text> {
  @rooms.keys_where((_, room) => room.sitting is some(sitting) and sitting.is_bot_due(now))
}

fn Hall.play_bot(edit self, edit tx: Tx, room_name: Text) {
  edit room = @rooms.get_to_edit(room_name) else return
  edit sitting = room.sitting else return
  if not sitting.is_bot_due(Clock.monotonic()) { return }
  news = sitting.play_bot()
  @report(edit tx, room_name, news)
}

fn Hall.overdue_rooms(self, now: MonotonicTime) -> List<Text> {
  @rooms.keys_where((_, room) => room.sitting is some(sitting) and sitting.is_overdue(now))
}

fn Hall.hurry(edit self, edit tx: Tx, room_name: Text) {
  edit room = @rooms.get_to_edit(room_name) else return
  edit sitting = room.sitting else return
  if not sitting.is_overdue(Clock.monotonic()) { return }
  news = sitting.time_out()
  @report(edit tx, room_name, news)
}

fn Hall.is_forgotten(self, client: Client, now: MonotonicTime) -> Bool {
  room_name = client.room else return false
  now - client.silent_since >= seated_timeout and @rooms.at(room_name).sitting is none
}

fn Hall.forgotten_clients(self, now: MonotonicTime) -> List<ClientId> {
  @clients.keys_where((_, client) => @is_forgotten(client, now))
}

// Ends a forgotten client's connection. Its seat is freed in the same change, so that no game can
// start with it in the meantime.
fn Hall.hang_up(edit self, edit tx: Tx, id: ClientId) {
  client = @clients.get(id) else return
  if not @is_forgotten(client, Clock.monotonic()) { return }

  @vacate(edit tx, id, client.room else panic("only a seated client is forgotten"))
  @tell(edit tx, id, silence_goodbye)
  @clients.at_to_edit(id).outbox.is_last = true
}
