// The `say` command. command.stet decides what text can be said, and talk_limit.stet how much.
part of hall

// All the characters at which Unicode ends a line or a paragraph.
spec fn breaks_line(char: Char) -> Bool {
  Int(char) is 0x0a..=0x0d | 0x1c..=0x1e | 0x85 | 0x2028 | 0x2029
}

// All of its embeddings, overrides and isolates, and the two characters that end them.
spec fn overrides_direction(char: Char) -> Bool { Int(char) is 0x202a..=0x202e | 0x2066..=0x2069 }

pub fn Hall.say(edit self, edit tx: Tx, id: ClientId, remark: Remark) fails Refused {
  // No game changes, and nor does the time that its turn began.
  claim every name: Text {
    identical(@rooms.get(name)?.sitting, (old @rooms).get(name)?.sitting)
  }

  // All that's sent is the remark, under the speaker's name.
  claim before Hall.tell(message: sent) {
    (old @clients).at(id).room is some(name)
      and sent == "{(old @rooms).at(name).name_of(id)} says: {remark}"
  }

  // It's one line, which no character breaks or turns around.
  claim before Hall.tell(message: sent) {
    sent.chars.all(char => not breaks_line(char) and not overrides_direction(char))
  }

  // Nobody outside the speaker's room is sent anything.
  claim every other: ClientId {
    identical(@clients.get(other), (old @clients).get(other))
      or ((old @clients).at(id).room is some(name) and (old @rooms).at(name).clients().has(other))
  }

  room_name = @room_of(id)
  edit room = @rooms.at_to_edit(room_name)
  line = "{room.name_of(id)} says: {remark}"
  if not room.try_talk(id, line.size + "\n".size) {
    fail Refused { reason: "That's too much talk at once. Try again in a few seconds." }
  }

  @tell_room(edit tx, room_name, line)
}
