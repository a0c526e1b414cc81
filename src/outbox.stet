// What a client has yet to be sent. Replies and notices share one outbox, so that they're read in
// the order they happened.
import ./report

const max_size = 256 << 10  // A client that falls further behind than this is disconnected.

// If `is_last` is set, the connection ends after this text.
pub data Outbox { text: Text = "", is_last: Bool = false }

// Nothing that was queued is lost, unless its reader is leaving.
pub spec fn keeps_text(was: Outbox, now: read Outbox?) -> Bool {
  was.is_last or (now is some(later) and later.text.starts_with(was.text))
}

// The message is queued after the earlier ones, unless its reader is leaving or too far behind.
pub spec fn queues(was: Outbox, now: Outbox, message: Str) -> Bool {
  if not was.is_last and was.text.size + message.size <= max_size {
    not now.is_last and now.text == was.text + "{message}\n"
  }
}

pub fn Outbox.add(edit self, message: Str) {
  if @is_last { return }
  @is_last = @text.size + message.size > max_size
  @text.add(if @is_last { "{report.fell_behind}\n" } else { "{message}\n" })
}

// What a connection gets once another has taken its seat.
pub fn for_lapsed_ticket() -> Outbox {
  Outbox { text: "{report.joined_elsewhere}\n", is_last: true }
}
