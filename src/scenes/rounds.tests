// A round's clock, its close against the true contour, and the scores.
import tasks
import server/scenarios { checkpoint, wait }
import ../grid { Point }
import ../main { with_server }
import ./client {
  count_logged, first_points, join, level_in, listed_under, number_after, point_advice, receive,
  round_closed, say,
}

const top_row = "A1 B1 C1 D1 E1 F1 G1 H1 I1 J1 K1 L1 M1 N1 O1"

// Has a player buy the points, and returns their heights by name.
fn probe_heights(player: Str, points: [Point]) -> Map<Text, Int> {
  names = points.map(point => point.name())
  readings = say(player, "probe {names.join(" ")}")
  Map.of(names, name => (copy name, number_after(readings, " {name} is ")))
}

// Has three new players buy every point between them and leave.
fn survey_everything() -> Map<Text, Int> {
  var heights = Map<Text, Int>()
  for i, share in grid.all_points().chunks(54).list() {
    _ = join("surveyor{i}")
    for name, height in probe_heights("surveyor{i}", share) { heights[name] = height }
    _ = say("surveyor{i}", "quit")
  }

  heights
}

// Works out from spot heights alone which cells of the top rows are crossed, in reading order.
fn contour_from(heights: Map<Text, Int>, level: Int, rows: Int = 9) -> List<Text> {
  var crossed = List<Text>()
  for row in 1..=rows {
    for left in "ABCDEFGHIJKLMNO".bytes {
      corners =
        [Char(left), Char(left + 1)].flat_map(letter => ["{letter}{row}", "{letter}{row + 1}"])
      if 0 < corners.count(corner => heights[corner] < level) < 4 { crossed.push(corners[0]) }
    }
  }

  crossed
}

fn crossings_in_top_row(player: Str) -> Int {
  level = level_in(say(player, "status"))
  contour_from(probe_heights(player, grid.all_points()[..32]), level, rows: 1).size
}

test "a round warns, closes on time, settles once and gives way to the next" with scenarios {
  with_server(() => {
    expect join("ann").contains("m contour. 3:00 left. You have 150 coins.\n")
    wins = crossings_in_top_row("ann")
    expect wins > 0
    expect say("ann", "bet {top_row}") == "15 new bets. You paid 75 coins, and have 11.\n"
    since = checkpoint()

    wait(147s)
    expect receive("ann") == ""
    wait(2s)
    expect receive("ann") == "Betting closes in 0:30.\n"
    wait(30s)
    results = receive("ann")
    expect results.starts_with("Round 1 has closed.")
    expect results.contains("Your bets paid {wins * 15} coins.\n")
      and results.contains("\nScores:\n")
    expect results.ends_with("Round 2 starts in 0:20. You have {11 + wins * 15} coins.\n")
    expect say("ann", "bet A2") == round_closed

    wait(20s)
    expect receive("ann").starts_with("Round 2: find the ")
    expect say("ann", "map").count("  ?") == 160
    wait(3m)
    expect receive("ann").contains("You made no bets.")
    expect since.log_lines().filter(line => line.contains("settled"))
      == ["info: settled bets player=\"ann\" won={wins} lost={15 - wins} paid={wins * 15} round=1"]
  })
}

test "the close lists the true contour, and tells each player of their own bets" with scenarios {
  with_server(() => {
    for name in ["ann", "bob", "cy"] { _ = join(name) }
    level = level_in(say("ann", "status"))
    crossed = contour_from(survey_everything(), level)
    missed = grid.all_cells().map(cell => cell.name()).filter(name => not crossed.has(name))
    _ = say("ann", "bet {missed[0]} {crossed[0]} {missed[1]} {crossed[1]} {missed[2]}")
    _ = say("bob", "bet {crossed[2]}")
    _ = say("cy", "bet {missed[3]}")
    wait(3m)

    outcomes = [
      (
        "ann",
        "You were right about:\n  {crossed[0]}  {crossed[1]}\nYou were wrong about:\n  {missed[..3].join("  ")}\nYour bets paid 30 coins.",
        155,
      ),
      ("bob", "You were right about:\n  {crossed[2]}\nYour bets paid 15 coins.", 160),
      ("cy", "You were wrong about:\n  {missed[3]}\nYour bets paid 0 coins.", 145),
    ]
    for (name, outcome, coins) in outcomes {
      results = receive(name)
      expect listed_under(results, "Round 1 has closed. The {level} m contour ran through:")
        == crossed
      expect listed_under(results, "Scores:")?.first_items(9).join(" ")
        == "1. bob 160 2. ann 155 3. cy 145"
      ending = "{outcome}\nRound 2 starts in 0:20. You have {coins} coins.\n"
      expect results.ends_with(ending) and results.count("You were") == outcome.count("You were")
      expect results.lines().all(line => line.size < 80)
    }
  })
}

test "a player who has left is still settled, and an empty hall stops the clock" with scenarios {
  with_server(() => {
    wait(1h)
    expect join("ann").contains("Round 1: ")
    wins = crossings_in_top_row("ann")
    _ = say("ann", "bet {top_row}\nquit")
    wait(1h)
    welcome = join("bob")
    expect welcome.contains("Round 2: ") and welcome.contains("3:00 left")
    expect number_after(say("bob", "scores"), "ann") == max(11 + wins * 15, 50)
  })
}

test "the same points have new heights in each round" with scenarios {
  with_server(() => {
    _ = join("ann")
    var seen = Set<Text>()
    for round in 1..=4 {
      expect say("ann", "status").starts_with("Round {round}: ")
      expect seen.add(say("ann", "probe A1 H1 P1 D5 L5 A10 H10 P10").cut_text("You paid").0)
      _ = say("ann", "done")
      wait(20s)
      _ = receive("ann")
    }
  })
}

test "players who act at once are each charged and settled once" with scenarios {
  with_server(() => {
    names: List<Text> = ["ann", "bob", "cy"]
    for name in names { _ = join(name) }
    since = checkpoint()
    replies = simulate(only: [], () => tasks.map_index(3, i => {
      say(names[i], "probe A{i + 1}\nshared 2\nbet {top_row}\nbet {top_row}\ndone\ndone")
    }))

    for i, name in names {
      transcript = replies[i] + receive(name)
      expect transcript.count("Your bets paid ") == 1
      shared_cost =
        number_after(transcript.cut_text("new point").1 else panic("no map"), "You paid ")
      expect number_after(say(name, "status"), "You have ")
        == 150 - 2 - shared_cost - 75 + number_after(transcript, "Your bets paid ")
    }

    expect count_logged(since, "settled bets") == 3
  })
}

test "scores ranks everyone, and ties share a place" with scenarios {
  with_server(() => {
    for name in ["cy", "bob", "ann"] { _ = join(name) }
    _ = say("ann", "probe A1")
    expect say("bob", "scores") == """
      Scores:
         1. bob                150
         1. cy                 150
         3. ann                148

      """
  })
}

fn scores_in(text: Str) -> Text? { listed_under(text, "Scores:")?.join(" ") }

test "only a player with under 50 coins is topped up, and not until the next round" with scenarios {
  with_server(() => {
    for name in ["ann", "bob", "cy"] { _ = join(name) }
    _ = say("cy", "probe P10")
    for name in ["ann", "bob"] { _ = say(name, "shared 1") }
    _ = say("ann", "probe {first_points(50)}\ndone")
    _ = say("bob", "probe {first_points(49)}\ndone")
    expect scores_in(say("cy", "done")) == "1. cy 148 2. bob 51 3. ann 49"
    _ = receive("ann")
    expect say("ann", "probe Z9") == point_advice

    wait(20s)
    expect receive("ann").starts_with("Round 2: ")
    expect scores_in(say("ann", "scores")) == "1. cy 148 2. bob 51 3. ann 50"
  })
}

test "the game that README.md begins with runs as shown" with scenarios {
  with_server(() => {
    welcome = join("ann")
    level = level_in(welcome)
    expect welcome.ends_with(
      "\nRound 1: find the {level} m contour. 3:00 left. You have 150 coins.\n"
    )
    expect say("ann", "probe C2 G2 K2 C5 G5 K5").ends_with("\nYou paid 12 coins, and have 138.\n")
    expect say("ann", "map").starts_with("The {level} m contour, guessed from 6 points:\n")
    expect say("ann", "bet E2 I2") == "2 new bets. You paid 10 coins, and have 128.\n"

    results = say("ann", "done")
    heading = "Everyone is done.\nRound 1 has closed. The {level} m contour ran through:"
    crossed = listed_under(results, heading) else panic("no contour")
    coins = 128 + 15 * crossed.count(cell => cell is "E2" | "I2")
    expect scores_in(results) == "1. ann {coins}"
    expect results.ends_with("\nRound 2 starts in 0:20. You have {coins} coins.\n")
  })
}
