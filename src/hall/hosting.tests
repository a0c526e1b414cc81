test "neither a player's ticket nor a replaced host's directs the game" (
  steps: List<HostedStep>,
  direction: Direction,
) {
  var class = hosted_class_on(Terrain(7))
  for step in steps { class.take_step(step) }
  players = [class.hall.admit("host")] + class.tickets
  replaced = class.hosts_ticket()
  host = class.hall.seat_host()
  before = copy class.hall
  for ticket in players { class.hall.say(ticket, direction.line()) }
  class.hall.direct(replaced, direction.line())
  expect class.hall.phase == before.phase and class.hall.unlogged == before.unlogged

  class.hall.leave_podium(replaced)
  expect class.hall.podium.is_valid(host)
}

test "once a hosted hall has stopped, no host gets in, and nothing is sold or started" (
  before: List<HostedStep>,
  after: List<HostedStep>,
) {
  var class = hosted_class_on(Terrain(7)), tx = Tx.for_test()
  for step in before { class.take_step(step) }
  class.hall.stop(edit tx)
  stopped = copy class.hall
  expect stopped.game.players.all((_, player) => player.bets.is_empty())
  for step in after {
    if step is not :play(:arrive(_)) { class.take_step(step) }
  }

  expect class.hall.seat_host() fails HostRefusal.stopping
  expect class.hall.game.players == stopped.game.players and class.hall.unlogged == stopped.unlogged
  output = class.hosts_output()
  expect output.is_last and output.text.ends_with("The server is stopping.\n")
}

test "a guess is logged again at 10 seconds, and not before" {
  is_due = each(false, true)
  var hall = hosted_class_on(Terrain(7)).hall
  hall.note_guess()
  hall.pass_time(if is_due { 10s } else { 10s - 1us })
  hall.note_guess()
  expect hall.unlogged.size == if is_due { 2 } else { 1 }
}

test "a new host is sent what the last had yet to be, unless that one had quit or left" {
  parting = each("stays", "quits", "hangs up")
  var class = hosted_class_on(Terrain(7))
  first = class.hosts_ticket()
  class.take_step(:direct(:start))
  if parting == "quits" { class.hall.direct(first, "quit") }
  if parting == "hangs up" { class.hall.leave_podium(first) }
  class.hall.pass_time(3m)

  class.host = class.hall.seat_host()
  expect class.hall.take_host_output(first)
    == Outbox { text: "You've joined elsewhere.\n", is_last: true }
  output = class.hosts_output()
  expect not output.is_last and output.text.ends_with("Round 2 starts when the host is ready.\n")
  expect output.text.count("Round 1 has closed.") == if parting == "stays" { 1 } else { 0 }
  expect output.text.count("You are the host.") == if parting == "stays" { 2 } else { 1 }
  expect class.hosts_output() == Outbox {}
}

test "a host who never reads is cut off, and doesn't fill the memory" {
  var class = hosted_class_on(Terrain(7))
  for _ in 0..1000 { class.take_step(:direct(:ask(:help))) }
  output = class.hosts_output()
  expect output.is_last and output.text.ends_with("You fell too far behind.\n")
  expect 255 << 10 < output.text.size < 257 << 10
}
