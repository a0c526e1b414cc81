test "a bet counts up to the deadline, and not at it" {
  is_late = each(false, true)
  var hall = empty_hall()
  ann = hall.admit("ann")
  hall.pass_time(if is_late { 3m } else { 3m - 1us })
  hall.say(ann, "bet A1")
  expect hall.game.players["ann"].coins == if is_late { 150 } else { 145 }
}

test "a server that was stalled for days closes just the one round" {
  var hall = empty_hall()
  ann = hall.admit("ann")
  hall.pass_time(100h)
  expect hall.game.round == 1 and hall.phase == :paused(hall.now + 20s)
  expect not hall.take_output(ann).text.contains("Betting closes")
}

test "a round closes when the last unfinished player leaves, but not when the hall empties" {
  is_ann_done = each(false, true)
  var hall = empty_hall()
  ann = hall.admit("ann")
  bob = hall.admit("bob")
  if is_ann_done { hall.say(ann, "done") }
  hall.hang_up(bob)
  hall.hang_up(ann)
  expect hall.game.is_open == not is_ann_done
}

test "a round closes when a finished player comes back to an empty hall" {
  var hall = empty_hall()
  ann = hall.admit("ann")
  bob = hall.admit("bob")
  hall.say(ann, "done")
  hall.hang_up(ann)
  hall.hang_up(bob)
  expect hall.game.is_open
  again = hall.admit("ann {hall.keys.at("ann")}")
  expect not hall.game.is_open and hall.take_output(again).text.contains("Round 1 has closed.")
}

// Enough heights to tell one landscape from another, bought in a copy of the game.
fn Hall.sample_heights(self) -> List<Height> {
  var state = copy @game.value
  state.add_player("sampler")
  _ = state.probe("sampler", Set.of(grid.all_points().filter(point => point.column % 4 == 0)))
  state.players["sampler"].survey.values()
}

// The servers start at the same time, so a seed made from the clock or the round would repeat.
test "no landscape comes twice, in one server or another, and every level comes up" {
  var landscapes = Set<List<Height>>(), first_levels = Set<Height>(), later_levels = Set<Height>()
  for _ in 0..40 {
    var hall = Hall(Timing { round: 3m, pause: 20s })
    _ = hall.admit("ann")
    for round in 1..=3 {
      expect hall.game.round == round and hall.game.is_open
      expect landscapes.add(hall.sample_heights())
      if round == 1 { first_levels.add(hall.game.level) } else { later_levels.add(hall.game.level) }
      hall.pass_time(3m)
      hall.pass_time(20s)
    }
  }

  expect first_levels.keys().sorted() == [400, 450, 500, 550, 600] and later_levels == first_levels
}

test "whatever players do, the log shows each round's bets settled once" (steps: List<Step>) {
  var class = class_on(Terrain(7))
  for step in steps {
    class.play(step)
    expect class.hall.game.is_open == (class.hall.phase is not :paused(_))
  }

  class.hall.pass_time(3m)
  var placed = Map<(Int, Text), Int>(), settled = Map<(Int, Text), Int>()
  for entry in class.hall.unlogged {
    if entry.event is :bet(name, receipt) {
      placed.get_or_insert((entry.round, copy name), 0) += receipt.count
    } else if entry.event is :settled(name, outcome) {
      settled.get_or_insert((entry.round, copy name), 0) += outcome.won.size + outcome.lost.size
    }
  }

  expect settled == placed
}

test "nobody with a stake in a round has it closed early before they say done or quit" (
  steps: List<Step>,
) {
  var class = class_on(Terrain(7)), at_risk = Set<Who>(), done = Set<Who>()
  for step in steps {
    if step is :babble(_, line) and is_command(line.utf8_lossy()) { continue }
    was = copy class.hall.game.value
    if step is :done(who) and class.hall.seats.is_valid(class.tickets[who]) and was.is_open {
      done.add(who)
    }

    if step is :quit(who) and class.hall.seats.is_valid(class.tickets[who]) {
      at_risk.swap_remove(who)
    }

    class.play(step)
    if class.hall.game.is_open {
      for who in 0..3 {
        if class.hall.game.players["p{who}"].coins < was.players["p{who}"].coins {
          at_risk.add(who)
        }
      }
    } else {
      expect step is :wait(_) or done.has_all(at_risk)
      at_risk.clear()
      done.clear()
    }
  }
}

test "once the hall has stopped, nobody gets in, and nothing is sold, opened or settled" (
  before: List<Step>,
  after: List<Step>,
) {
  var class = class_on(Terrain(7)), tx = Tx.for_test()
  for step in before { class.play(step) }

  // A player who has quit has already had their last line.
  present = class.tickets.filter(ticket => not class.hall.take_output(ticket).is_last)
  class.hall.stop(edit tx)
  stopped = copy class.hall
  for step in after + [:wait(255)] {
    if step is :arrive(_) {
      expect class.play(step) fails JoinRefusal.stopping
    } else {
      class.play(step)
    }
  }

  expect class.hall.admit("late") fails JoinRefusal.stopping
  expect class.hall.game.players == stopped.game.players and class.hall.unlogged == stopped.unlogged
  for ticket in present {
    if not class.hall.seats.is_valid(ticket) { continue }
    output = class.hall.take_output(ticket)
    expect output.is_last and output.text.ends_with("The server is stopping.\n")
  }
}
