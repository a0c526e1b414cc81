fn hall_with(names: [Name]) -> Hall {
  game = Frozen.of(Game(Terrain(7), 500))
  var hall = Hall { game, timing: Timing { round: 3m, pause: 20s }, now: Clock.monotonic() }
  var tx = Tx.for_test()
  for name in names { hall.join(edit tx, name) }
  hall
}

test "a bet counts up to the deadline, and not at it" {
  is_late = each(false, true)
  var hall = hall_with(["ann"]), tx = Tx.for_test()
  hall.catch_up(edit tx, hall.now + if is_late { 3m } else { 3m - 1us })
  hall.obey(edit tx, "ann", command.parse("bet A1"))
  expect hall.game.players["ann"].coins == if is_late { 150 } else { 145 }
}

test "a server that was stalled for days closes just the one round" {
  var hall = hall_with(["ann"]), tx = Tx.for_test()
  hall.catch_up(edit tx, hall.now + 100h)
  expect hall.game.round == 1 and hall.phase == :paused(hall.now + 20s)
  expect not hall.take_output("ann").text.contains("Betting closes")
}
