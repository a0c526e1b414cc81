// The host's seat: whether they're connected, and what they have yet to be sent.
import shared_state { Tx }
import tasks
import ./outbox { Outbox }

// What wakes the host's connection when there's something to send.
pub const doorbell = tasks.Notify.new()

// One connection's right to act as the host. It lapses when another connection takes the podium.
pub type HostTicket { number: Int }

pub type Podium {
  // This is none while no host is connected. It's frozen so that other changes needn't copy it.
  unsent: Frozen<Outbox>? = none,
  tickets_issued: Int = 0,
}
  // What the host has been told stays queued until they collect it, unless they're leaving.
  claim every method except [take_output, leave] {
    if (old @unsent) is some(before) { outbox.keeps_text(before.value, @unsent?.value) }
  }

// A ticket that hasn't been issued yet isn't valid either, but it hasn't lapsed.
pub spec fn Podium.has_lapsed(self, ticket: HostTicket) -> Bool {
  ticket.number <= @tickets_issued and not @is_valid(ticket)
}

pub spec fn revives_no_ticket(was: Podium, now: Podium) -> Bool {
  every ticket: HostTicket {
    if was.has_lapsed(ticket) { now.has_lapsed(ticket) }
  }
}

spec fn same_tickets_are_valid(was: Podium, now: Podium) -> Bool {
  every ticket: HostTicket { now.is_valid(ticket) == was.is_valid(ticket) }
}

pub fn Podium.new() -> Podium { Podium {} }

pub fn Podium.is_valid(self, ticket: HostTicket) -> Bool {
  @unsent is not none and ticket.number == @tickets_issued
}

// An earlier host loses the podium, and what they had yet to be sent goes to the new one.
pub fn Podium.sit(edit self, edit tx: Tx) -> HostTicket {
  claim @is_valid(result) and revives_no_ticket(old self, self)
  claim every ticket: HostTicket {
    if (old self).is_valid(ticket) { @has_lapsed(ticket) }
  }

  @tickets_issued += 1
  if @unsent is none or @unsent?.is_last == true { @unsent = Frozen.of(Outbox {}) }
  tx.wake_all(doorbell)
  HostTicket { number: @tickets_issued }
}

pub fn Podium.leave(edit self, ticket: HostTicket) {
  if @is_valid(ticket) { @unsent = none }
}

pub fn Podium.has_output(self, ticket: HostTicket) -> Bool {
  not @is_valid(ticket) or @unsent?.text != ""
}

pub fn Podium.take_output(edit self, ticket: HostTicket) -> Outbox {
  // A ticket opens the outbox only while it's valid.
  claim if old @is_valid(ticket) {
    (old @unsent) is some(before) and result == before.value
  } else {
    result.text == "You've joined elsewhere.\n"
  }

  if @is_valid(ticket) and edit @unsent is some(unsent) {
    return replace(edit unsent, Frozen.of(Outbox {})).into_owned()
  }

  outbox.for_lapsed_ticket()
}

// What's said while no host is connected isn't kept.
pub fn Podium.tell(edit self, edit tx: Tx, message: Str) {
  claim same_tickets_are_valid(old self, self)
  claim if (old @unsent) is some(before) {
    @unsent is some(after) and outbox.queues(before.value, after.value, message)
  }

  edit unsent = @unsent else return
  unsent.edit_value(queued => queued.add(message))
  tx.wake_all(doorbell)
}

// Ends the host's connection, if there's one, once it has been sent what it has been told.
pub fn Podium.dismiss(edit self) {
  claim same_tickets_are_valid(old self, self) and revives_no_ticket(old self, self)

  edit unsent = @unsent else return
  unsent.edit_value(queued => queued.is_last = true)
}
