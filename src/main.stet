// Hidden Hill: a server for a surveying game that's played with a plain line client.

import cli
import net
import tasks
import unix { ProcessControl }
import server/listener
import ./command { HostKey }
import ./game
import ./hall
import ./hangup
import ./podium
import ./schedule
import ./seats
import ./talk
import ./venue

// The only way to get a ticket is to join or to host, and it takes one to spend coins.
claim never uses seats.Seats.sit except [hall.Hall.join]
claim never uses podium.Podium.sit except [hall.Hall.admit_host]
claim never uses hall.Hall.obey except [hall.Hall.hear]
claim never uses hall.Hall.hear except [talk.handle_connection]
claim never uses hall.Hall.hear_host except [talk.handle_connection]

// Only a line from the host starts, holds, resumes or retimes a round in their name.
claim never uses hall.Hall.start except [hall.Hall.hear_host]
claim never uses hall.Hall.hold except [hall.Hall.hear_host]
claim never uses hall.Hall.resume except [hall.Hall.hear_host]
claim never uses hall.Hall.set_clock except [hall.Hall.hear_host]

// Only a command buys heights, even in a copy of the game, and hall/secrecy.stet covers its answer.
claim never uses game.Game.probe except [hall.Hall.obey]
claim never uses game.Game.buy_shared except [hall.Hall.obey]

// Nothing else closes a game. This doesn't stop the hall from closing a copy of itself to see how
// the round would end, so hall/secrecy.tests checks what players are told unasked.
claim never uses game.Game.close except [hall.Hall.close_round]

// Only the clock, a stop, or the players being done closes a round.
claim never uses hall.Hall.close_round except [
  hall.Hall.catch_up,
  hall.Hall.stop,
  hall.Hall.close_if_all_finished,
]

// Only the venue tells the hall the time, collects its log or stops it.
claim never uses hall.Hall.catch_up except [venue.change]
claim never uses hall.Hall.take_unlogged except [venue.change]
claim never uses hall.Hall.stop except [venue.run]

// Nothing else forgets a player.
claim never uses game.Game.remove_player except [hall.Hall.make_room]

// The server signals no process but its own.
claim never uses ProcessControl except [hangup.terminate_self]

data Options is cli.Cli {
  listen: net.Address,    // where players connect
  round: Duration = 3m,   // how long betting stays open
  pause: Duration = 20s,  // the time between rounds
  host_key: Text?,        // makes a hosted game, whose host gives this word
}

// The exit code is 2 for a bad option, and 1 for any other failure.
fn main() {
  Options { listen: address, round, pause, host_key: word } = cli.read<Options>("hidden-hill")
  if round < 1s or pause < 1s {
    fail cli.invalid("hidden-hill", "--round and --pause have to be at least 1s")
  }

  host_key = word.map(text => {
    HostKey.of(text.lower_ascii())
      else fail cli.invalid("hidden-hill", "--host-key has to be 8 to 32 letters or digits")
  })

  with venue.Venue = venue.new(schedule.Timing { round, pause }, host_key) {
    has_listened = hangup.as_sigterm(
      () => listener.serve(
        address.host,
        address.port,
        talk.options,
        port => Console.line("listening on {address.line_with_port(port)}"),
        talk.handle_connection,
        talk.send_goodbye,
        background: venue.run,
      )
    )
    if not has_listened { tasks.quit(1) }
  }
}
