// Quoting and buying the shared map, or a part of it.
import tasks
import server/scenarios { checkpoint }
import ../main { with_server }
import ./client {
  first_cells, first_points, join, level_in, not_a_command, number_after, round_closed, say,
  shows_a1_to_b2,
}

fn with_ann_and_bob(scenario: fn()) {
  with_server(() => {
    for name in ["ann", "bob"] { _ = join(name) }
    scenario()
  })
}

test "the shared map is quoted, and never costs more than the offer" with scenarios {
  with_server(() => {
    for name in ["ann", "bob"] { _ = join(name) }
    expect say("bob", "shared") == "The shared map has no points that are new to you.\n"
    _ = say("ann", "probe A1 H5")
    expect say("bob", "shared")
      == "The shared map adds 2 points to yours, for 2 coins. To buy it: shared 2\n"
    _ = say("ann", "probe P10")
    expect say("bob", "shared 2") == "Refused: the shared map now costs 3 coins.\n"

    since = checkpoint()
    expect say("bob", "shared 9")
      == say("ann", "map") + "3 new points. You paid 3 coins, and have 147.\n"
    expect since.was_logged("bought the shared map player=\"bob\" count=3 price=3 round=1")
  })
}

test "a part is quoted for nothing, from any two opposite corners" with scenarios {
  with_ann_and_bob(() => {
    _ = say("bob", "probe A1 B1 A2 B2 P10")
    for line in ["shared A1 B2", "shared b2 a1", "shared A2,B1"] {
      expect say("ann", line)
        == "That part adds 4 points to yours, for 4 coins. To buy it: shared A1 B2 4\n"
    }

    expect say("ann", "shared P10 P10")
      == "That part adds 1 point to yours, for 1 coin. To buy it: shared P10 P10 1\n"
    expect say("ann", "shared P10 A1")
      == "That part adds 5 points to yours, for 5 coins. To buy it: shared A1 P10 5\n"
    expect say("ann", "shared C3 H5") == "That part has no points that are new to you.\n"
    expect say("ann", "status").ends_with("You have 150 coins.\n")
  })
}

test "a bad corner gets advice about corners, and a bad offer about offers" with scenarios {
  with_ann_and_bob(() => {
    for line in ["shared A1 Q1", "shared A1 A11 5", "shared A0 B2 -1", "shared 20 30"] {
      expect say("ann", line) == "Name two corners from A1 to P10, as in: shared A1 H5\n"
    }

    for line in ["shared A1 B2 -1", "shared A1 B2 C3", "shared A1"] {
      expect say("ann", line) == "Give the most that you'll pay, as in: shared 20\n"
    }

    expect say("ann", "shared A1 B2 4 4") == not_a_command
  })
}

test "a part is paid for once, and its points stay on the buyer's map" with scenarios {
  with_ann_and_bob(() => {
    level = level_in(say("ann", "status"))
    readings = say("bob", "probe A1 B1 A2 B2 P10")
    since = checkpoint()
    bought = say("ann", "shared A1 B2 9")
    map = say("ann", "map")
    expect bought == "{map}4 new points. You paid 4 coins, and have 146.\n"
    expect map.starts_with("The {level} m contour, guessed from 4 points:\n")
    expect shows_a1_to_b2(map, readings)

    expect say("ann", "shared A1 B2 9") == "{map}0 new points. You paid 0 coins, and have 146.\n"
    expect say("ann", "probe B2").ends_with("You paid 0 coins, and have 146.\n")
    expect say("ann", "shared")
      == "The shared map adds 1 point to yours, for 1 coin. To buy it: shared 1\n"
    expect say("bob", "status").ends_with("You have 140 coins.\n")
    expect since.log_lines()
      == ["info: bought the shared map player=\"ann\" count=4 price=4 round=1"]
  })
}

test "a part costs only its new points, and never more than the offer" with scenarios {
  with_ann_and_bob(() => {
    _ = say("bob", "probe A1 B1 A2")
    _ = say("ann", "probe A1")
    expect say("ann", "shared A1 B2")
      == "That part adds 2 points to yours, for 2 coins. To buy it: shared A1 B2 2\n"
    _ = say("bob", "probe B2")
    expect say("ann", "shared A1 B2 2") == "Refused: that part now costs 3 coins.\n"
    expect say("ann", "shared A1 B2 3")
      .ends_with("\n3 new points. You paid 3 coins, and have 145.\n")
  })
}

test "a part that can't be paid for is refused whole, and the last coin can be spent"
    with scenarios {
  with_ann_and_bob(() => {
    _ = say("bob", "probe {first_points(16)}")
    _ = say("ann", "bet {first_cells(29)}")
    expect say("ann", "shared A1 F1 6") == "Refused: that costs 6 coins, and you have 5.\n"
    expect say("ann", "shared A1 E1 6").ends_with("\n5 new points. You paid 5 coins, and have 0.\n")
  })
}

test "a part that has all of the shared map's points gets the whole map's answer" with scenarios {
  with_ann_and_bob(() => {
    _ = join("cy")
    _ = say("bob", "probe C3 F6 H2")
    answer = say("ann", "shared A1 H6 3")
    expect answer == say("cy", "shared 3")
    expect answer.ends_with("\n3 new points. You paid 3 coins, and have 147.\n")
  })
}

test "a part with no points in it shows nothing of the points around it" with scenarios {
  with_ann_and_bob(() => {
    blank = say("ann", "map")
    _ = say("bob", "probe A1 P1 A10 P10")
    expect say("ann", "shared A2 P9 0") == "{blank}0 new points. You paid 0 coins, and have 150.\n"
  })
}

test "a part is neither quoted nor sold in the pause" with scenarios {
  with_ann_and_bob(() => {
    for name in ["bob", "ann"] { _ = say(name, "done") }
    for line in ["shared A1 B2", "shared A1 B2 4"] { expect say("ann", line) == round_closed }
  })
}

test "parts that are bought as the price rises cost their new points, within the offer"
    with scenarios {
  with_ann_and_bob(() => {
    _ = join("cy")
    _ = say("bob", "probe A1 B1 P10")
    lines: List<(Text, Text)> = [
      ("ann", "shared A1 B2 3"),
      ("bob", "probe A2\nprobe B2"),
      ("cy", "shared A1 B2 3"),
    ]
    replies = simulate(only: [], () => tasks.map(lines, ((name, line)) => say(name, line)))
    for (name, reply) in [("ann", replies[0]), ("cy", replies[2])] {
      count = number_after(say(name, "map"), "guessed from ")
      expect say(name, "status").ends_with("You have {150 - count} coins.\n")
      if count == 0 {
        expect reply == "Refused: that part now costs 4 coins.\n"
      } else {
        expect 2 <= count <= 3
        expect reply.ends_with(
          "\n{count} new points. You paid {count} coins, and have {150 - count}.\n"
        )
      }
    }
  })
}

test "an offer that's too low is refused for that, ahead of a lack of coins" with scenarios {
  with_ann_and_bob(() => {
    _ = say("bob", "probe A1 B1 C1 D1 E1 F1")
    expect say("ann", "bet {first_cells(29)}").ends_with("and have 5.\n")
    expect say("ann", "shared 5") == "Refused: the shared map now costs 6 coins.\n"
    expect say("ann", "shared A1 F1 5") == "Refused: that part now costs 6 coins.\n"
    expect say("ann", "shared 6") == "Refused: that costs 6 coins, and you have 5.\n"
  })
}
