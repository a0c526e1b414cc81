// Handles one connection: it passes each line to the hall, and sends what the hall has for it.
import net
import shared_state
import tasks
import server/listener
import ./command
import ./hall
import ./outbox { Outbox }
import ./podium { HostTicket }
import ./report
import ./seats { Ticket }
import ./venue { Venue }

const max_line_size = 1024

// The listener can't evict a connection that's stuck on a write, so one that hasn't joined may only
// be stuck for this long.
const arrival_write_timeout = 10s

pub const options: listener.Options = listener.Options {
  // These two only apply until a client has joined or hosted.
  idle_timeout: 5m,
  evict_when_full: :any_idle,  // After 5 seconds of silence.

  shutdown_timeout: 4s,
  files_per_connection: 0,
  memory_per_connection: 64 << 10,
}

// However a connection ends, even in a panic, its presence is dropped, and the client leaves.
unique type PlayerPresence { ticket: Ticket } cleanup leave(ticket)
unique type HostPresence { ticket: HostTicket } cleanup leave_podium(ticket)

fn leave(ticket: Ticket) { venue.change((state, tx) => state.leave(edit tx, ticket)) }

fn leave_podium(ticket: HostTicket) { venue.change((state, _) => state.leave_podium(ticket)) }

pub fn handle_connection(edit connection: listener.Connection) {
  // A connection speaks and listens only with the ticket that it was given on arrival.
  claim before hall.Hall.hear(_, _, ticket, _) { is_own(ticket) }
  claim before hall.Hall.hear_host(_, _, ticket, _) { is_own_as_host(ticket) }
  claim before hall.Hall.take_output(_, ticket) { is_own(ticket) }
  claim before hall.Hall.take_host_output(_, ticket) { is_own_as_host(ticket) }

  connection.write_timeout = arrival_write_timeout
  is_hosted = shared_state.read(Venue, state => state.is_hosted())
  send(edit connection, "{report.greeting}\n")
  loop {
    line = read_line_idly(edit connection)
    arrival = command.parse_arrival(line, is_hosted) catch mistake {
      send(edit connection, "{report.advice(mistake)}\n")
      continue
    }

    match arrival {
      :player(request) => {
        ticket = venue.change((state, tx) => state.join(edit tx, request)) catch reason {
          send(edit connection, "{report.join_refusal(reason)}\n")
          if reason is :name_taken { continue }
          return
        }

        return serve_player(edit connection, ticket)
      }
      :host(word) => {
        ticket = venue.change((state, tx) => state.admit_host(edit tx, word)) catch reason {
          if reason is :wrong_key { venue.change((state, _) => state.note_guess()) }
          return send(edit connection, "{report.host_refusal(reason)}\n")
        }

        return serve_host(edit connection, ticket)
      }
    }
  }
}

spec fn is_own(ticket: Ticket) -> Bool {
  any hall.Hall.join(_, _, _) returned given { identical(given, ticket) }
}

spec fn is_own_as_host(ticket: HostTicket) -> Bool {
  any hall.Hall.admit_host(_, _, _) returned given { identical(given, ticket) }
}

// A full listener would evict a client who takes 5 seconds over a line, even while they're typing.
// Marking the connection idle after each piece has it count from their last byte instead.
fn read_line_idly(edit connection: listener.Connection) -> List<u8> {
  loop {
    connection.mark_idle()
    if connection.buffered().has('\n') or connection.buffered_size() > max_line_size {
      return connection.read_line(max_line_size)
    }

    connection.fill_buffer()
  }
}

fn serve_player(edit connection: listener.Connection, ticket: Ticket) {
  _presence = PlayerPresence { ticket }
  converse(
    edit connection,
    seats.doorbell(ticket.name),
    () => shared_state.read(Venue, state => state.has_output(ticket)),
    () => shared_state.change(Venue, (state, _) => state.take_output(ticket)),
    line => venue.change((state, tx) => state.hear(edit tx, ticket, line)),
  )
}

fn serve_host(edit connection: listener.Connection, ticket: HostTicket) {
  _presence = HostPresence { ticket }
  converse(
    edit connection,
    podium.doorbell,
    () => shared_state.read(Venue, state => state.has_host_output(ticket)),
    () => shared_state.change(Venue, (state, _) => state.take_host_output(ticket)),
    line => venue.change((state, tx) => state.hear_host(edit tx, ticket, line)),
  )
}

// A player's or a host's connection is never marked idle, since a shutdown would then end it
// without waiting for their results. It's the hall that sends them away.
fn converse(
  edit connection: listener.Connection,
  doorbell: tasks.Notify,
  has_output: fn() -> Bool,
  take_output: fn() -> Outbox,
  hear: fn([u8]),
) {
  connection.idle_timeout = forever  // A player may only watch. TCP keepalive drops a dead one.
  connection.evict_when_full = :never
  connection.write_timeout = options.write_timeout
  loop {
    output = take_output()
    send(edit connection, output.text)
    if output.is_last { return }

    line = connection.read_line_or(max_line_size, doorbell, has_output) else continue
    if not line.trim().is_empty() { hear(line) }
  }
}

// Lines end with CR LF, which telnet needs and other clients accept.
fn send(edit connection: listener.Connection, text: Str) {
  connection.send(text.replace("\n", "\r\n"))
}

// The listener calls this whenever a connection ends, unless handle_connection returned normally.
pub fn send_goodbye(socket: net.Conn, reason: listener.EndReason) {
  goodbye = match reason {
    :full => report.server_full
    :draining => report.stopping
    :idle => report.silent_too_long
    :too_long => report.line_too_long
    :stopped(_) | :closed | :aborted => return
  }

  _ = Net.write(socket, "{goodbye}\r\n")
}
