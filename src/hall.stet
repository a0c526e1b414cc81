// The state that all connections share: who is here, and what each of them has yet to be sent.
import shared_state { SharedState, Table, Tx, Visitor }
import tasks
import ./command { Command, Name }

const max_outbox_size = 256 << 10  // A client that falls further behind than this is disconnected.
const output_added = tasks.Notify.new()

pub shared port Shared = SharedState<Hall>

// What a client has yet to be sent. If `is_last` is set, its connection ends after that.
pub data Outbox { text: Text = "", is_last: Bool = false }

pub type Hall { outboxes: Table<Text, Outbox> = Table() }

fn Hall.visit_tables(edit self, edit visitor: Visitor) { @outboxes.visit(edit visitor) }

pub fn new() -> SharedState<Hall> { shared_state.new(Hall {}, Hall.visit_tables) }

// What wakes a player's connection when there's something to send.
pub fn doorbell(name: Str) -> tasks.Notify { output_added.derive_from_text(name) }

pub type JoinRefusal = name_taken

pub fn Hall.join(edit self, edit tx: Tx, name: Name) fails JoinRefusal {
  if @outboxes.has(name) { fail JoinRefusal.name_taken }
  @outboxes.put(name, Outbox {})
  @tell(edit tx, name, "Welcome, {name}.")
}

pub fn Hall.leave(edit self, name: Str) { @outboxes.remove(name) }

pub fn Hall.obey(edit self, edit tx: Tx, name: Str, order: Command) {
  match order {
    :scores => @tell(edit tx, name, @outboxes.keys().sorted().join("\n"))
    :quit => {
      @tell(edit tx, name, "Goodbye.")
      @outboxes.at_to_edit(name).is_last = true
    }
  }
}

pub fn Hall.has_output(self, name: Str) -> Bool { @outboxes.at(name).text != "" }

pub fn Hall.take_output(edit self, name: Str) -> Outbox {
  replace(edit @outboxes.at_to_edit(name), Outbox {})
}

// Replies and notices share one outbox, so that a player reads them in the order they happened.
pub fn Hall.tell(edit self, edit tx: Tx, name: Str, message: Str) {
  edit outbox = @outboxes.at_to_edit(name)
  if outbox.is_last { return }
  outbox.is_last = outbox.text.size + message.size > max_outbox_size
  outbox.text.add(if outbox.is_last { "You fell too far behind.\n" } else { "{message}\n" })
  tx.wake_all(doorbell(name))
}
