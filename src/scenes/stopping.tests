// Stopping the server, at any moment of a game with a host or without. test/stop.stet has the stops
// that need a real terminal or pipe.
import tasks
import server/scenarios { checkpoint, send_sigterm, wait, write_bytes }
import ../grid { Cell }
import ../main { start_server, with_hosted_server, with_no_server, with_server }
import ./client {
  count_logged, held, host, join, key_in, level_in, listed_under, number_after, receive, say, send,
  start_lesson, stopping, time_since, wait_until,
}

test "a stop closes the round, settles every bet and tells whoever is there" with scenarios {
  with_server(() => {
    since = checkpoint()
    level = level_in(join("ann"))
    for name in ["bob", "cy"] { _ = join(name) }
    _ = say("ann", "bet C4 D4")
    _ = say("bob", "bet E5\nquit")
    signaled = checkpoint()
    send_sigterm()

    // The server doesn't wait for the players to hang up.
    expect since.exit_codes() == [0] and time_since(signaled) < 3s

    for name in ["ann", "cy"] {
      results = receive(name)
      heading = "Round 1 has closed. The {level} m contour ran through:"
      expect results.starts_with(heading) and not results.contains("Round 2")
      crossed = listed_under(results, heading) else panic("no contour")
      winnings = 15 * crossed.count(cell => cell is "C4" | "D4")
      expect number_after(results, ". ann") == 140 + winnings
      expect number_after(results, ". bob") == if crossed.has("E5") { 160 } else { 145 }
      expect number_after(results, ". cy") == 150
      outcome = if name == "ann" { "Your bets paid {winnings} coins." } else { "You made no bets." }
      expect results.ends_with("\n{outcome}\n{stopping}")
    }

    expect count_logged(since, "round closed") == 1 and count_logged(since, "settled bets") == 2
    for name in ["ann", "bob"] {
      expect count_logged(since, "settled bets player=\"{name}\"") == 1
    }
  })
}

test "a stop with all but one player done tells and settles each of them once" with scenarios {
  with_server(() => {
    since = checkpoint()
    names = List.filled_by(6, i => "p{i}")
    for name in names { _ = say(name, "join {name}\nbet C4") }
    for name in names[..5] { _ = say(name, "done") }
    simulate(only: [], () => send_sigterm())

    for name in names {
      results = receive(name)
      expect results.count("Your bets paid ") == 1 and results.ends_with(" coins.\n{stopping}")
      expect not results.contains("Round 2")
      expect count_logged(since, "settled bets player=\"{name}\"") == 1
    }
  })
}

test "a stop between rounds settles nothing more" with scenarios {
  with_server(() => {
    since = checkpoint()
    expect say("ann", "join ann\nbet C4\ndone").contains("Your bets paid ")
    send_sigterm()
    expect receive("ann") == stopping
    expect count_logged(since, "round closed") == 1 and count_logged(since, "settled bets") == 1
  })
}

test "a stop before a round's clock has started closes nothing" with scenarios {
  with_server(() => {
    since = checkpoint()
    _ = receive("lurker")
    send_sigterm()
    expect receive("lurker") == stopping
    expect count_logged(since, "round=") == 0 and since.exit_codes() == [0]
  })
}

test "a stop settles the bets of a round that everyone has left" with scenarios {
  with_server(() => {
    since = checkpoint()
    _ = say("ann", "join ann\nbet C4\nquit")
    wait(10s)
    simulate(only: [], () => send_sigterm())
    expect count_logged(since, "round closed") == 1 and count_logged(since, "settled bets") == 1
  })
}

test "neither a client that isn't reading nor half a line holds up a stop" with scenarios {
  with_server(() => {
    _ = say("deaf", "join deaf\nbet C4")
    _ = write_bytes("deaf", "map\n".repeat(1000), 0s)
    _ = send("ann", "join ann\nbet C4\nbet D")
    since = checkpoint()
    (_, results) = tasks.all(() => send_sigterm(), () => receive("ann"))
    expect results.contains("Your bets paid ") and results.ends_with(stopping)
    expect count_logged(since, "settled bets") == 2
    expect since.exit_codes() == [0] and time_since(since) <= 4s
  })
}

test "a client that hasn't joined is told of a stop, even with half a line typed" with scenarios {
  with_server(() => {
    _ = send("lurker", each("jo", "\njo"))
    send_sigterm()
    expect receive("lurker") == stopping
  })
}

test "a stop before any start closes nothing, and tells the host too" with scenarios {
  with_hosted_server([], () => {
    since = checkpoint()
    _ = join("ann")
    _ = host("teacher")
    send_sigterm()
    expect receive("ann") == stopping and receive("teacher") == stopping
    expect count_logged(since, "round=") == 0 and since.exit_codes() == [0]
  })
}

test "a hold outlasts its host's connection, and a stop settles the round" with scenarios {
  with_hosted_server([], () => {
    since = checkpoint()
    _ = start_lesson(["ann"])
    _ = say("ann", "bet C4")
    _ = say("teacher", "hold")
    scenarios.close("teacher")
    wait(1h)
    expect receive("ann") == held
    expect say("ann", "status") == "Round 1 is on hold, with 3:00 left. You have 145 coins.\n"

    simulate(only: [], () => send_sigterm())
    results = receive("ann")
    expect results.starts_with("Round 1 has closed.") and results.contains("\nScores:\n")
    expect results.contains("Your bets paid ") and results.ends_with(" coins.\n{stopping}")
    expect count_logged(since, "settled bets player=\"ann\"") == 1 and since.exit_codes() == [0]
  })
}

type Guest = ann | bob | cy

type Move = arrive(Guest) | bet(Guest, Cell) | done(Guest) | quit(Guest) | drop(Guest) | pass(u8)

// A connection that was welcomed, and all that it has been sent.
data Visit { guest: Guest, connection: Text, heard: Text, has_left: Bool = false }

data Lesson { visits: List<Visit> = [], keys: Map<Guest, Text> = Map() }

fn Lesson.make(edit self, move: Move) {
  match move {
    :arrive(guest) => @arrive(guest)
    :bet(guest, cell) => @say(guest, "bet {cell.name()}")
    :done(guest) => @say(guest, "done")
    :quit(guest) => {
      @say(guest, "quit")
      for edit visit in @visits {
        if visit.guest == guest { visit.has_left = true }
      }
    }
    :drop(guest) => {
      edit visit =
        @visits.last_where(visit => visit.guest == guest and not visit.has_left) else return
      scenarios.close(visit.connection)
      visit.has_left = true
    }
    :pass(tenths) => {
      wait(100ms * tenths, jumps: 1)
      @listen()
    }
  }
}

// Guests keep reading, since a client that stops isn't owed its results.
fn Lesson.listen(edit self) {
  for edit visit in @visits {
    if not visit.has_left { visit.heard += receive(visit.connection) }
  }
}

fn Lesson.arrive(edit self, guest: Guest) {
  if @visits.any(visit => visit.guest == guest and not visit.has_left) { return }
  connection = "{guest.name}{@visits.size}"
  heard = say(connection, "join {guest.name} {@keys.get(guest) else ""}")
  if not heard.contains("Welcome") { return }
  if not @keys.has(guest) { @keys[guest] = key_in(heard, guest.name) }
  @visits.push(Visit { guest, connection, heard })
}

fn Lesson.say(edit self, guest: Guest, line: Str) {
  edit visit = @visits.last_where(visit => visit.guest == guest and not visit.has_left) else return
  visit.heard += say(visit.connection, line)
}

// Each round that opened has closed once, and each bet that was taken is settled once, in its
// round.
fn expect_all_settled(log: [Text]) {
  rounds = log.count(line => line.contains("round opened"))
  expect log.filter(line => line.contains("round closed"))
    == List.filled_by(rounds, i => "info: round closed round={i + 1}")
  for round in 1..=rounds {
    for guest in Guest.all {
      own = log.filter(
        line => line.contains("\"{guest.name}\"") and line.ends_with("round={round}")
      )
      placed = own.filter(line => line.contains("placed")).sum(line => number_after(line, "count="))
      settled = own
        .filter(line => line.contains("settled"))
        .map(line => number_after(line, "won=") + number_after(line, "lost="))
      expect if placed == 0 { settled.is_empty() } else { settled == [placed] }
    }
  }
}

// The results of each round that the visit saw came once, as the log has them, and then the
// goodbye.
fn Visit.expect_all_told(self, log: [Text]) {
  for round in 1..=log.count(line => line.contains("round opened")) {
    closings = @heard.split_text("Round {round} has closed.").list()[1..]
    expect closings.size == if @heard.contains("Round {round}: ") { 1 } else { 0 }
    results = closings.first() else continue
    settlement = log.first_where(line => {
      line.contains("settled bets player=\"{@guest.name}\"") and line.ends_with("round={round}")
    })

    outcome = settlement.map(line => "Your bets paid {number_after(line, "paid=")} coins.")
    expect results.cut_text("\nRound ").0.contains(outcome else "You made no bets.")
  }

  expect @heard.ends_with(stopping) and @heard.count(stopping) == 1
}

fn Lesson.expect_nothing_lost(edit self, since: scenarios.Checkpoint) {
  expect since.exit_codes() == [0]
  expect_all_settled(since.log_lines())
  @listen()
  for visit in @visits {
    if not visit.has_left { visit.expect_all_told(since.log_lines()) }
  }
}

type Stop = sigterm | ctrl_c | hangup

// Each way of stopping the server. A terminal that closes may hang up more than once.
fn Stop.send(self, server: scenarios.HostProcess) {
  match self {
    :sigterm => server.signal(:term)
    :ctrl_c => server.signal(:int)
    :hangup => {
      server.signal(:hup)
      wait(50ms)
      server.signal(:hup)
    }
  }

  expect server.wait_for_exit(4s) == 0
}

// Plays the moves, and stops the server just as the last one is made.
fn play_and_stop(moves: [Move], last: Move, stop: Stop) {
  with_no_server(() => {
    server = start_server("--round 10s --pause 2s")
    since = checkpoint()
    var lesson = Lesson {}
    for guest in Guest.all { lesson.make(:arrive(guest)) }
    for move in moves { lesson.make(move) }
    _ = simulate(only: [], () => tasks.all(() => lesson.make(last), () => stop.send(server)))
    lesson.expect_nothing_lost(since)
  })
}

test "whenever the server stops, each bet is settled once and each player there is told" (
  moves: List<Move>,
  last: Move,
  stop: Stop,
) with scenarios {
  play_and_stop(moves, last, stop)
}

test "a stop after 150 rounds loses nothing" with scenarios {
  play_and_stop([Move.pass(75)] + List.filled(103, Move.pass(174)), :drop(:bob), :sigterm)
}

test "a stop just as the last player finishes closes the round once" with scenarios {
  last: Move = each(:done(:ann), :quit(:ann), :drop(:ann), :bet(:ann, Cell { column: 1, row: 1 }))
  bets = Guest.all.map(guest => Move.bet(guest, Cell { column: 0, row: 0 }))
  play_and_stop(bets + [:done(:bob), :done(:cy)], last, each(Stop.all))
}

test "a stop just as a round closes or opens on time closes it once" with scenarios {
  stop_at = each(3m, 3m + 20s) + Duration.from_ms(each(-3..=3))
  with_server(() => {
    since = checkpoint()
    var lesson = Lesson {}
    lesson.make(:arrive(:ann))
    lesson.make(:bet(:ann, Cell { column: 0, row: 0 }))
    wait_until(stop_at, since)
    simulate(only: [], () => send_sigterm())
    lesson.expect_nothing_lost(since)
  })
}

test "a stop just as the host acts closes each round that opened, once" with scenarios {
  (earlier, last) =
    each(("who", "start"), ("start", "hold"), ("start", "time 10"), ("start\nhold", "resume"))
  with_hosted_server([], () => {
    since = checkpoint()
    var lesson = Lesson {}
    lesson.make(:arrive(:ann))
    _ = say("teacher", "host theodolite\n{earlier}")
    (_, reply, _) = simulate(
      only: [],
      () => tasks.all(
        () => lesson.make(:bet(:ann, Cell { column: 0, row: 0 })),
        () => say("teacher", last),
        () => send_sigterm(),
      ),
    )
    lesson.expect_nothing_lost(since)
    heard = reply + receive("teacher")
    expect heard.count("has closed.") == count_logged(since, "round opened")
    expect heard.ends_with(stopping)
  })
}
