// What the hall keeps for each connection, and the limit on how far behind one may fall.
import ./command { Label }

const max_outbox_size = 64 << 10  // A client that falls further behind than this is disconnected.

pub type ClientId = Int

// `silent_since` starts again at each whole line from the client, and whenever its game ends.
pub data Client { outbox: Outbox = Outbox {}, room: Label? = none, silent_since: MonotonicTime }

// What a client has yet to be sent. If `is_last` is set, its connection ends after that.
pub data Outbox { text: Text = "", is_last: Bool = false }

pub fn Outbox.add(edit self, message: Str) {
  if @is_last { return }
  @is_last = @text.size + message.size > max_outbox_size
  @text.add(if @is_last { "You fell too far behind. Goodbye." } else { message })
  @text.push('\n')
}
