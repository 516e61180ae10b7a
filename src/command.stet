// The lines that players type.

pub const max_label_size = 12

// The name of a player or a room. Others see it, so it can't hold spaces or control characters.
pub type Label = Text
  where 1 <= it.size <= max_label_size and it.bytes.all(byte => byte is 'a'..='z' | '0'..='9')

pub type Command = join(room: Label, player: Label) | leave | help | quit

// A `misused` line begins as a command does, and holds advice on how to finish it.
pub type BadLine = unknown | misused(Text)

pub const help = """
  Commands:
    join ROOM NAME       sit down in a room, which opens if it's new
    leave                leave the room
    help                 show this list
    quit                 hang up
  """

pub fn parse(line: [u8]) -> Command fails BadLine {
  text = line.utf8_lossy().lower_ascii()
  match text.words().list() {
    ["join", room, player] => :join(parse_label(room), parse_label(player))
    ["join", ..] => fail BadLine.misused("Type: join ROOM NAME")
    ["leave"] => :leave
    ["help"] => :help
    ["quit"] => :quit
    else => fail BadLine.unknown
  }
}

fn parse_label(word: Str) -> Label fails BadLine {
  Label.of(word) else fail BadLine.misused("A name is 1 to {max_label_size} letters or digits.")
}
