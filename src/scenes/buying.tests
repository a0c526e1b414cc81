// Buying spot heights, drawing a map from them, and betting.
import server/scenarios { checkpoint }
import ../main { with_server }
import ./client { first_cells, join, point_advice, say }

test "a point is paid for once, logged once, and is the same for everyone" with scenarios {
  with_server(() => {
    for name in ["ann", "bob"] { _ = join(name) }
    since = checkpoint()
    first = say("ann", "probe c4")
    reading = first.lines()[0]
    expect reading.starts_with("  C4 is ")
    expect first == "{reading}\nYou paid 2 coins, and have 148.\n"
    expect say("ann", "probe C4") == "{reading}\nYou paid 0 coins, and have 148.\n"
    expect since.log_lines() == ["info: bought points player=\"ann\" count=1 price=2 round=1"]
    expect say("bob", "probe C4") == first
  })
}

test "a probe with one bad point buys nothing" with scenarios {
  with_server(() => {
    _ = join("ann")
    expect say("ann", "probe A1 Z9") == point_advice
    expect say("ann", "probe A1").ends_with("You paid 2 coins, and have 148.\n")
  })
}

test "a map shows a player's own points, and nobody else's" with scenarios {
  with_server(() => {
    for name in ["ann", "bob"] { _ = join(name) }
    blank = say("bob", "map")
    expect blank.count("  ?") == 160

    height = say("ann", "probe A1").words().get(2) else panic("no height")
    expect say("ann", "map").lines()[2].starts_with(" 1 {height} ")
    expect say("bob", "map") == blank
  })
}

test "bets are paid for and marked on the map, or refused whole" with scenarios {
  with_server(() => {
    _ = join("ann")
    expect say("ann", "bet A1 C1") == "2 new bets. You paid 10 coins, and have 140.\n"
    marked = say("ann", "map")
    expect marked.lines()[3] == "      $       $"

    expect say("ann", "bet {first_cells(31)}")
      == "Refused: that costs 145 coins, and you have 140.\n"
    expect say("ann", "map") == marked
  })
}

test "a player who is done can still play, and a repeated or bad cell costs nothing"
    with scenarios {
  with_server(() => {
    for name in ["ann", "bob"] { _ = join(name) }
    expect say("ann", "done") == "Waiting for 1 more player.\n"
    expect say("ann", "probe A1").ends_with("You paid 2 coins, and have 148.\n")
    expect say("ann", "bet C4, c4 C4") == "1 new bet. You paid 5 coins, and have 143.\n"
    expect say("ann", "bet C4") == "0 new bets. You paid 0 coins, and have 143.\n"
    expect say("ann", "bet D4 P1")
      == "Name cells by their top left corners, A1 to O9, as in: bet C4 D4\n"
    expect say("ann", "status").ends_with("You have 143 coins.\n")
    expect say("ann", "done") == "Waiting for 1 more player.\n"
  })
}
