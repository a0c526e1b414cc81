// Stops the built server in the ways that need a real terminal, file or pipe.
import exec
import io
import tasks
import ./harness { Client }

const stopping = "The server is stopping.\n"

fn join_and_bet(name: Str) -> Client {
  var player = Client()
  player.say("join {name}\nbet A1")
  _ = player.read_until("1 new bet.")
  player
}

// Reads the last that a player who bet on A1 is sent. `spent` is what they paid for points.
fn expect_results(edit player: Client, name: Str, spent: Int = 0) {
  _ = player.read_until("Round 1 has closed.")
  results = player.rest()
  is_crossed = results.cut_text("Scores:").0.words().has("A1")
  (coins, paid) = if is_crossed { (160, 15) } else { (145, 0) }
  if results.cut_text(". {name} ").1?.words().first() != "{coins - spent}"
      or results.count("Your bets paid ") != 1
      or not results.ends_with("Your bets paid {paid} coins.\n{stopping}") {
    panic("wrong results: {results}")
  }
}

fn expect_exit(server: exec.Child, deadline: MonotonicTime) {
  end = tasks.limit_waits(deadline - Clock.monotonic(), () => exec.wait_for_end(server))
  if end is not :exited(0) { panic("the server didn't stop cleanly in time") }
}

fn close_terminal() {
  on_terminal = exec.Start { output: :terminal, error: :terminal }
  server = harness.start(harness.command(), on_terminal)
  var ann = join_and_bet("ann")
  deadline = Clock.monotonic() + 4s
  Net.close(Exec.stream(server, :output) else panic("no terminal"))
  expect_results(edit ann, "ann")
  expect_exit(server, deadline)
}

fn hang_up_twice_on_hold(is_under_nohup: Bool) {
  plain = harness.command(harness.hosted)
  command = if is_under_nohup { exec.any_program("nohup", plain.words()) } else { plain }
  server = harness.start(command, exec.Start { output: :pipe, error: :file("game.log", :truncate) })
  var round = harness.hold_after_bet()

  for _ in 0..2 {
    _ = Exec.signal(server, :hup, false)
    _ = tasks.sleep(50ms)
  }

  if is_under_nohup {
    _ = tasks.sleep(1s)
    round.host.say("status")
    _ = round.host.read_until("Round 1 is on hold")
    _ = Exec.signal(server, :term, false)
  }

  deadline = Clock.monotonic() + 4s
  expect_results(edit round.ann, "ann")
  if not round.host.rest().ends_with(stopping) { panic("the host wasn't told of the stop") }
  expect_exit(server, deadline)
  if io.read_text("game.log").count("settled bets") != 1 { panic("the log lacks one settlement") }
}

// The longest stop waits for a client that isn't reading, and then for the log.
fn stop_with_log_unread(has_deaf_client: Bool) {
  server = harness.start(harness.command(), exec.Start { output: :pipe, error: :pipe })
  var players = List.filled_by(30, i => join_and_bet("p{i}"))
  for edit player in players {
    for i in 0..60 {
      player.say("probe {harness.point_names(i, 1)}")
      _ = player.read_until("You paid 2 coins")
    }
  }

  deaf = Client()
  if has_deaf_client {
    deaf.say("join deaf{"\nmap".repeat(10_000)}")
    _ = tasks.sleep(2s)
  }

  stopped_at = Clock.monotonic()
  _ = Exec.signal(server, :term, false)
  for i, edit player in players { expect_results(edit player, "p{i}", spent: 120) }
  if Clock.monotonic() - stopped_at > 1s { panic("the log held up the players' results") }
  expect_exit(server, stopped_at + 10s)
}

fn main() {
  close_terminal()
  for is_under_nohup in [false, true] { hang_up_twice_on_hold(is_under_nohup) }
  for has_deaf_client in [false, true] { stop_with_log_unread(has_deaf_client) }
}
