// One room: who has a seat, in the order that they'll play, and who may take one.
import rate_limit { Bucket, BucketLimit }
import ./client { ClientId }
import ./command { Label, Refused }
import ./deal { max_players, min_players }
import ./sitting { Occupant, Sitting }
import ./talk_limit

// Joining, starting and leaving send the others a board or so, and can only be repeated by joining
// again. Seating a bot counts as a join. So this keeps a room from sending its members more than
// they can read.
const join_pace = BucketLimit { n: 1, per: 1s, burst: 4 * max_players }

// A bot has no client.
pub type Member { pub readonly client: ClientId?, pub readonly name: Label, talk: Bucket }

pub type Room {
  pub readonly members: List<Member> = [],
  pub sitting: Sitting? = none,
  joins: Bucket,
  talk: Bucket,
}

fn Member.is_bot(self) -> Bool { @client is none }

pub fn Room.new() -> Room {
  Room { joins: Bucket.full(join_pace, Clock.monotonic()), talk: talk_limit.for_new_room() }
}

pub fn Room.clients(self) -> List<ClientId> {
  claim every id in result { @members.any(member => member.client == id) }

  @members.filter_map(member => member.client)
}

pub fn Room.has_only_bots(self) -> Bool { @members.all(member => member.is_bot()) }

pub fn Room.has_enough_players(self) -> Bool { @members.size >= min_players }

pub fn Room.roll_call(self) -> Text {
  names = @members.map(member => "{member.name}{if member.is_bot() { " (bot)" } else { "" }}")
  "Here: {names.join(", ")}."
}

fn Room.position_of(self, id: ClientId) -> Int {
  @members.find_where(member => member.client == id) else panic("not in their room")
}

pub fn Room.name_of(self, id: ClientId) -> Text {
  claim @members.any(member => member.client == id and member.name == result)

  @members[@position_of(id)].name
}

fn Room.refuse_during_game(self) fails Refused {
  if @sitting is not none {
    fail Refused { reason: "That room is in the middle of a game." }
  }
}

// Gives a person or a bot the last seat. In a full room, the newest bot makes way for a person, and
// this returns its name.
pub fn Room.admit(edit self, client: ClientId?, name: Label) -> Label? fails Refused {
  @refuse_during_game()
  newcomer = Member { client, name, talk: talk_limit.for_newcomer() }
  is_full = @members.size == max_players
  newest_bot = @members.find_last_where(member => member.is_bot())
  if is_full and (newcomer.is_bot() or newest_bot is none) {
    fail Refused { reason: "That room is full." }
  }

  if @members.any(member => member.name == name) {
    fail Refused { reason: "Someone in that room has that name." }
  }

  if @joins.try_take(join_pace, Clock.monotonic()) is :wait(_) {
    fail Refused { reason: "Too many have come and gone in that room. Try again in a second." }
  }

  @members.push(newcomer)
  if is_full and newest_bot is some(at) { @members.remove(at).name } else { none }
}

pub fn Room.dismiss_bot(edit self, name: Str) fails Refused {
  @refuse_during_game()
  at = @members.find_where(member => member.is_bot() and member.name == name)
    else fail Refused { reason: "There's no bot of that name here." }

  _ = @members.remove(at)
}

// Takes a person out of the room and out of any game, and returns their name.
pub fn Room.remove(edit self, id: ClientId) -> Label {
  leaver = @members.remove(@position_of(id))
  if edit @sitting is some(sitting) { sitting.leave(leaver.name) }
  leaver.name
}

pub fn Room.start(edit self, seed: Int) fails Refused {
  if @sitting is not none { fail Refused { reason: "The game has already started." } }
  if not @has_enough_players() {
    fail Refused {
      reason: "A game needs at least {min_players} players. To add a bot, type: bot NAME",
    }
  }

  players = @members.map(member => Text(member.name))
  occupants = @members.map(member => if member.is_bot() { Occupant.bot } else { :person })
  @sitting = Sitting(seed, players, occupants)
}

// Returns false if a person's line of `size` bytes would be over the limit on talk.
pub fn Room.try_talk(edit self, id: ClientId, size: Int) -> Bool {
  if @clients().size == 1 { return true }  // There's nobody else to flood.
  speaker = @position_of(id)
  talk_limit.try_count(edit @talk, edit @members[speaker].talk, size)
}
