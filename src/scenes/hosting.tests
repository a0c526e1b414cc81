// The host's commands, and what they mean for the players.
import tasks
import server/scenarios { checkpoint, wait }
import ../main { with_hosted_server }
import ./client {
  count_logged, first_points, held, host, join, join_for_key, level_in, not_a_command, number_after,
  receive, say, start_lesson, wait_for_host, wait_until,
}

const not_now = "Refused: not now.\n"

fn expect_no_play(name: Str) {
  for line in [
    "probe A1", "shared", "shared 5", "shared A1 B2", "shared A1 B2 4", "bet C4", "done",
  ] {
    expect say(name, line) == wait_for_host
  }
}

test "a hosted round starts when the host says so, with its full time" with scenarios {
  with_hosted_server([], () => {
    since = checkpoint()
    expect join("ann").ends_with("\nRound 1 starts when the host is ready. You have 150 coins.\n")
    expect_no_play("ann")
    expect say("ann", "start") == not_a_command
    expect say("ann", "map").count("  ?") == 160

    wait(each(2s, 1h))
    expect say("teacher", "host THEODOLITE").ends_with("\nRound 1 starts when the host is ready.\n")
    status = say("teacher", "start")
    level = level_in(status)
    expect status == "Round 1: find the {level} m contour. 3:00 left.\n"
    expect receive("ann") == "{status.trim()} You have 150 coins.\n"
    expect say("teacher", "scores") == "Scores:\n   1. ann                150\n"
    expect since.log_lines()
      == ["info: host started the round round=1", "info: round opened contour={level} round=1"]
  })
}

test "a start needs a connected player, and no round under way" with scenarios {
  with_hosted_server([], () => {
    since = checkpoint()
    _ = host("teacher")
    expect say("teacher", "start") == not_now
    _ = say("bob", "join bob\nquit")
    expect say("teacher", "start") == not_now
    _ = join("ann")
    expect say("teacher", "start").starts_with("Round 1: ")
    expect say("teacher", "start") == not_now
    expect count_logged(since, "host ") == 1
  })
}

test "the host is told the public results, and the top-up waits for the next start" with scenarios {
  with_hosted_server(["--pause", "1s"], () => {
    _ = start_lesson(["ann"])
    _ = say("ann", "probe {first_points(75)}")
    results = say("ann", "done").trim_prefix("Everyone is done.\n")
    between = "Round 2 starts when the host is ready."
    (public, personal) = results.cut_text("You made no bets.\n")
    expect public.starts_with("Round 1 has closed.") and public.contains("\nScores:\n")
    expect personal == "{between} You have 0 coins.\n"
    expect receive("teacher") == "{public}{between}\n"

    wait(3s)
    expect say("ann", "status") == "{between} You have 0 coins.\n"
    expect_no_play("ann")
    expect say("ann", "map").contains("guessed from 75 points")
    expect say("teacher", "start").starts_with("Round 2: ")
    opening = receive("ann")
    expect opening.starts_with("Round 2: ") and opening.ends_with("3:00 left. You have 50 coins.\n")
  })
}

test "a host who only watches is warned, and doesn't count as somebody connected" with scenarios {
  with_hosted_server([], () => {
    _ = start_lesson(["ann"])
    _ = say("ann", "bet C4\nquit")
    wait(150s)
    expect receive("teacher") == "Betting closes in 0:30.\n"
    wait(1h)
    expect receive("teacher").ends_with("\nRound 2 starts when the host is ready.\n")
    expect say("teacher", "start") == not_now
  })
}

test "a hold stops the clock and the play, until the host resumes" with scenarios {
  with_hosted_server(["--round", "3s"], () => {
    level = start_lesson(["ann"])
    height = number_after(say("ann", "probe A1"), "A1 is ")
    since = checkpoint()
    expect say("teacher", "hold") == held and receive("ann") == held

    wait(each(4s, 1h))
    expect say("teacher", "hold") == not_now and say("teacher", "start") == not_now
    expect_no_play("ann")
    for line in ["hold", "resume"] { expect say("ann", line) == not_a_command }
    expect say("ann", "map").lines()[2].starts_with(" 1 {height} ")
    expect say("ann", "status") == "Round 1 is on hold, with 0:03 left. You have 148 coins.\n"
    expect join("bob").ends_with("\nRound 1 is on hold, with 0:03 left. You have 150 coins.\n")

    resumed = checkpoint()
    status = "Round 1: find the {level} m contour. 0:03 left."
    expect say("teacher", "resume") == "{status}\n"
    expect receive("ann") == "{status} You have 148 coins.\n"
    expect say("ann", "bet C4") == "1 new bet. You paid 5 coins, and have 143.\n"
    wait_until(2s, resumed)
    expect since.log_lines() == [
      "info: host put the round on hold round=1",
      "info: host resumed the round round=1",
      "info: placed bets player=\"ann\" count=1 price=5 round=1",
    ]
    wait(1s)
    expect count_logged(since, "round closed") == 1
  })
}

test "a hold needs a running round, and a resume needs a held one" with scenarios {
  with_hosted_server([], () => {
    since = checkpoint()
    _ = host("teacher")
    for line in ["hold", "resume"] { expect say("teacher", line) == not_now }
    _ = join("ann")
    _ = say("teacher", "start")
    expect say("teacher", "resume") == not_now
    _ = say("ann", "done")
    _ = receive("teacher")
    for line in ["hold", "resume"] { expect say("teacher", line) == not_now }
    expect count_logged(since, "host ") == 1
  })
}

test "a hold neither loses the warning nor repeats it" with scenarios {
  with_hosted_server(["--round", "40s"], () => {
    _ = start_lesson(["ann"])
    for _ in 0..5 {
      _ = say("teacher", "hold")
      wait(1m)
      _ = say("teacher", "resume")
      wait(6s)
    }

    wait(10s)
    heard = receive("ann")
    expect heard.count("Betting closes") == 1 and heard.contains("Round 1 has closed.")
  })
}

test "a bet that races with a hold is taken before it, or refused" with scenarios {
  with_hosted_server([], () => {
    _ = start_lesson(["ann"])
    lines: List<(Text, Text)> = [("teacher", "hold"), ("ann", "bet C4\ndone")]
    replies = simulate(only: [], () => tasks.map(lines, ((name, line)) => say(name, line)))
    (before, after) = (replies[1] + receive("ann")).cut_text(held)
    if after is some(rest) {
      expect rest == wait_for_host.repeat(if before.contains("1 new bet.") { 1 } else { 2 })
      coins = if before == "" { 150 } else { 145 }
      expect say("ann", "status") == "Round 1 is on hold, with 3:00 left. You have {coins} coins.\n"
    } else {
      expect before.count("Your bets paid ") == 1
      expect (replies[0] + receive("teacher")).ends_with(not_now)
    }
  })
}

test "`time` sets the deadline, and the warning comes as the clock falls to 0:30" with scenarios {
  with_hosted_server([], () => {
    _ = start_lesson(["ann"])
    _ = say("ann", "bet C4")
    since = checkpoint()
    for _ in 0..2 {
      set = "The host has set the clock to 0:31.\n"
      expect say("teacher", "time 31") == set and receive("ann") == set
      wait(1s)
      for name in ["ann", "teacher"] { expect receive(name) == "Betting closes in 0:30.\n" }
    }

    last_set = checkpoint()
    set = "The host has set the clock to 0:10.\n"
    expect say("teacher", "time 10") == set and receive("ann") == set
    wait_until(9900ms, last_set)
    expect since.log_lines()
      == [31, 31, 10].map(seconds => "info: host set the clock seconds={seconds} round=1")
    wait(200ms)
    expect count_logged(since, "settled bets player=\"ann\"") == 1
    for name in ["ann", "teacher"] { expect receive(name).starts_with("Round 1 has closed.") }
    expect say("teacher", "start").ends_with("3:00 left.\n")
  })
}

test "`time 30` brings no warning" with scenarios {
  with_hosted_server([], () => {
    _ = start_lesson(["ann"])
    _ = say("teacher", "time 30")
    wait(30s)
    expect receive("ann").starts_with("The host has set the clock to 0:30.\nRound 1 has closed.")
  })
}

test "`time` leaves a held round on hold" with scenarios {
  with_hosted_server([], () => {
    _ = start_lesson(["ann"])
    _ = say("teacher", "hold")
    expect say("teacher", "time 3600") == "The host has set the clock to 60:00.\n"
    expect say("teacher", "time 90") == "The host has set the clock to 1:30.\n"
    wait(1h)
    expect say("teacher", "status") == "Round 1 is on hold, with 1:30 left.\n"
    expect say("teacher", "resume").ends_with(" 1:30 left.\n")
    wait(1m)
    expect receive("teacher") == "Betting closes in 0:30.\n"
  })
}

test "`time` needs a host, a round under way, and 10 to 3600 seconds" with scenarios {
  with_hosted_server([], () => {
    since = checkpoint()
    advice = "Give 10 to 3600 seconds, as in: time 60\n"
    _ = host("teacher")
    expect say("teacher", "time 60") == not_now and say("teacher", "time 9") == advice
    _ = join("ann")
    _ = say("teacher", "start")
    for line in ["time 9", "time 3601", "time soon"] { expect say("teacher", line) == advice }
    _ = receive("ann")
    expect say("ann", "time 60") == not_a_command
    _ = say("ann", "done")
    _ = receive("teacher")
    expect say("teacher", "time 60") == not_now and count_logged(since, "set the clock") == 0
  })
}

test "`who` lists who is awaited, and a held round closes early only when resumed" with scenarios {
  with_hosted_server([], () => {
    since = checkpoint()
    key = join_for_key("cy")
    _ = start_lesson(["bob", "ann"])
    expect say("teacher", "who") == "Connected: ann, bob, cy\nWaiting for: ann, bob, cy\n"
    expect say("ann", "who") == not_a_command
    _ = say("ann", "done")
    _ = say("cy", "bet C4")
    scenarios.close("cy")
    expect say("ann", "done") == "Waiting for 2 more players.\n"
    expect say("teacher", "who") == "Connected: ann, bob\nWaiting for: bob, cy\n"

    _ = say("teacher", "hold")
    expect say("teacher", "who") == "Connected: ann, bob\nWaiting for: bob, cy\n"
    _ = say("bob", "quit")
    _ = say("cy", "join cy {key}\nquit")
    expect say("teacher", "who") == "Connected: ann\nWaiting for: nobody\n"
    expect receive("ann") == held and count_logged(since, "round closed") == 0

    expect say("teacher", "resume").lines()[1].starts_with("Round 1 has closed.")
    expect count_logged(since, "settled bets player=\"cy\"") == 1
  })
}

test "nobody is awaited when no round is under way" with scenarios {
  with_hosted_server([], () => {
    _ = host("teacher")
    expect say("teacher", "who") == "Connected: nobody\nWaiting for: nobody\n"
    _ = join("ann")
    expect say("teacher", "who") == "Connected: ann\nWaiting for: nobody\n"
    _ = say("teacher", "start")
    _ = say("ann", "probe A1\ndone")
    _ = receive("teacher")
    expect say("teacher", "who") == "Connected: ann\nWaiting for: nobody\n"
  })
}
