test "neither a player's ticket nor a replaced host's directs the game" (
  steps: List<HostedStep>,
  direction: Direction,
) {
  var class = hosted_class_on(Terrain(7))
  for step in steps { class.take_step(step) }
  impostors = [class.hall.admit("host"), class.hosts_ticket()] + class.tickets
  host = class.hall.seat_host()
  before = copy class.hall
  for ticket in impostors { class.hall.direct(ticket, direction) }
  expect class.hall.phase == before.phase and class.hall.unlogged == before.unlogged

  class.hall.hang_up(impostors[1])
  expect class.hall.podium.is_valid(host)
}

test "once a hosted hall has stopped, no host gets in, and nothing is sold or started" (
  before: List<HostedStep>,
  after: List<HostedStep>,
) {
  var class = hosted_class_on(Terrain(7)), tx = Tx.for_test()
  for step in before { class.take_step(step) }
  class.hall.stop(edit tx)
  stopped = copy class.hall
  expect stopped.game.players.all((_, player) => player.bets.is_empty())
  for step in after {
    if step is not :play(:arrive(_)) { class.take_step(step) }
  }

  expect class.hall.seat_host() fails JoinRefusal.stopping
  expect class.hall.game.players == stopped.game.players and class.hall.unlogged == stopped.unlogged
  output = class.hosts_output()
  expect output.is_last and output.text.ends_with("The server is stopping.\n")
}

test "a guess is logged again at 10 seconds, and not before" {
  is_due = each(false, true)
  var hall = hosted_class_on(Terrain(7)).hall
  hall.note_guess()
  hall.pass_time(if is_due { 10s } else { 10s - 1us })
  hall.note_guess()
  expect hall.unlogged.size == if is_due { 2 } else { 1 }
}
