// Handles one connection: it passes each line to the hall, and sends what the hall has for it.
import net
import shared_state
import server/listener
import ./command
import ./hall { Venue }

const max_line_size = 1024

pub const options: listener.Options = listener.Options {
  idle_timeout: 5m,  // This only applies until a client has joined.
  shutdown_timeout: 4s,
  files_per_connection: 0,
  memory_per_connection: 64 << 10,
}

// However a connection ends, even in a panic, its Presence is dropped, and the player leaves.
unique type Presence { name: Text } cleanup leave(name)

fn leave(name: Str) { shared_state.change(Venue, (state, _) => state.leave(name)) }

pub fn handle_connection(edit connection: listener.Connection) {
  send(edit connection, "Hidden Hill. To play, type: join NAME\n")
  loop {
    connection.mark_idle()
    line = connection.read_line(max_line_size)
    request = command.parse_join(line) catch mistake {
      send(edit connection, "{mistake.advice}\n")
      continue
    }

    hall.change((state, tx) => state.join(edit tx, request.name)) catch _ {
      send(edit connection, "That name is taken.\n")
      continue
    }

    presence = Presence { name: request.name }
    return play(edit connection, presence.name)
  }
}

fn play(edit connection: listener.Connection, name: Str) {
  connection.idle_timeout = forever  // A player may only watch. TCP keepalive drops a dead one.
  loop {
    output = shared_state.change(Venue, (state, _) => state.take_output(name))
    send(edit connection, output.text)
    if output.is_last { return }

    connection.mark_idle()
    line = connection.read_line_or(
      max_line_size,
      hall.doorbell(name),
      () => shared_state.read(Venue, state => state.has_output(name)),
    ) else continue
    if line.trim().is_empty() { continue }

    order = command.parse(line) catch mistake {
      hall.change((state, tx) => state.tell(edit tx, name, mistake.advice))
      continue
    }

    hall.change((state, tx) => state.obey(edit tx, name, order))
  }
}

// Lines end with CR LF, which telnet needs and other clients accept.
fn send(edit connection: listener.Connection, text: Str) {
  connection.send(text.replace("\n", "\r\n"))
}

// The listener calls this whenever a connection ends, unless handle_connection returned normally.
pub fn send_goodbye(socket: net.Conn, reason: listener.EndReason) {
  goodbye = match reason {
    :full => "The server is full."
    :draining => "The server is stopping."
    :idle => "You were silent for too long."
    :too_long => "That line is too long."
    :stopped(_) | :closed | :aborted => return
  }

  _ = Net.write(socket, "{goodbye}\r\n")
}
