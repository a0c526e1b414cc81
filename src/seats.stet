// Which players are connected, and what each of them has yet to be sent.
import shared_state { Table, Tx, Visitor }
import tasks
import ./outbox { Outbox }

const output_added = tasks.Notify.new()

// One connection's right to play as `name`. It lapses when another connection takes that seat.
pub type Ticket { pub readonly name: Text, number: Int }

type Seat { ticket_number: Int, outbox: Outbox = Outbox {} }

pub type Seats { taken: Table<Text, Seat> = Table(), tickets_issued: Int = 0 }
  claim every name: Text {
    if @taken.get(name) is some(seat) { seat.ticket_number <= @tickets_issued }
  }

  // What a player has been told stays queued until they collect it, unless they're leaving.
  claim every method except [take_output, leave] { keeps_output(old self, self) }

spec fn keeps_output(was: Seats, now: Seats) -> Bool {
  every name: Text {
    if was.taken.get(name) is some(before) {
      outbox.keeps_text(before.outbox, now.taken.get(name)?.outbox)
    }
  }
}

// A ticket that hasn't been issued yet isn't valid either, but it hasn't lapsed.
pub spec fn Seats.has_lapsed(self, ticket: Ticket) -> Bool {
  ticket.number <= @tickets_issued and not @is_valid(ticket)
}

pub spec fn revives_no_ticket(was: Seats, now: Seats) -> Bool {
  every ticket: Ticket {
    if was.has_lapsed(ticket) { now.has_lapsed(ticket) }
  }
}

pub spec fn same_tickets_are_valid(was: Seats, now: Seats) -> Bool {
  every ticket: Ticket { now.is_valid(ticket) == was.is_valid(ticket) }
}

pub fn Seats.new() -> Seats { Seats {} }

pub fn Seats.visit_tables(edit self, edit visitor: Visitor) { @taken.visit(edit visitor) }

// What wakes a player's connection when there's something to send.
pub fn doorbell(name: Str) -> tasks.Notify { output_added.derive_from_text(name) }

pub fn Seats.names(self) -> List<Text> {
  claim every name: Text { result.has(name) == @has(name) }

  @taken.keys()
}

pub fn Seats.has(self, name: Str) -> Bool { @taken.has(name) }

pub fn Seats.is_empty(self) -> Bool { @taken.is_empty() }

pub fn Seats.is_valid(self, ticket: Ticket) -> Bool {
  @taken.get(ticket.name)?.ticket_number == ticket.number
}

// An earlier connection loses the seat, since it may be dead without the server knowing. What it
// had yet to send, such as a round's results, goes to the new one.
pub fn Seats.sit(edit self, edit tx: Tx, name: Str) -> Ticket {
  claim result.name == name and @is_valid(result) and revives_no_ticket(old self, self)
  claim every ticket: Ticket {
    if (old self).is_valid(ticket) { @has_lapsed(ticket) == (ticket.name == name) }
  }

  @tickets_issued += 1
  edit seat = @taken.get_or_insert(name, Seat { ticket_number: @tickets_issued })
  seat.ticket_number = @tickets_issued
  if seat.outbox.is_last { seat.outbox = Outbox {} }
  tx.wake_all(doorbell(name))
  Ticket { name, number: @tickets_issued }
}

pub fn Seats.leave(edit self, ticket: Ticket) {
  if @is_valid(ticket) { @taken.remove(ticket.name) }
}

pub fn Seats.has_output(self, ticket: Ticket) -> Bool {
  not @is_valid(ticket) or @taken.at(ticket.name).outbox.text != ""
}

pub fn Seats.take_output(edit self, ticket: Ticket) -> Outbox {
  // A ticket opens its own player's outbox, and only while it's valid.
  claim if old @is_valid(ticket) {
    result == (old @taken).at(ticket.name).outbox
  } else {
    result.text == "You've joined elsewhere.\n"
  }

  if not @is_valid(ticket) { return outbox.for_lapsed_ticket() }
  replace(edit @taken.at_to_edit(ticket.name).outbox, Outbox {})
}

pub fn Seats.tell(edit self, edit tx: Tx, name: Str, message: Str) {
  claim same_tickets_are_valid(old self, self)
  claim every other: Text {
    other == name or identical(@taken.get(other), (old @taken).get(other))
  }

  claim outbox.queues((old @taken).at(name).outbox, @taken.at(name).outbox, message)

  @taken.at_to_edit(name).outbox.add(message)
  tx.wake_all(doorbell(name))
}

pub fn Seats.tell_everyone(edit self, edit tx: Tx, message: Str) {
  for name in @names() { @tell(edit tx, name, message) }
}

// Ends a player's connection, once it has been sent what it has been told.
pub fn Seats.dismiss(edit self, name: Str) {
  claim same_tickets_are_valid(old self, self) and revives_no_ticket(old self, self)

  @taken.at_to_edit(name).outbox.is_last = true
}
