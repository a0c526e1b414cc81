// These tests run the real main on a simulated network and clock, so a wait takes no time and a
// race can be repeated.
import tasks
import server/scenarios { checkpoint, send_sigterm, write_bytes }
import ./grid

fn with_server(scenario: fn()) {
  scenarios.run(main, settings: ["--listen", "127.0.0.1:8090"], scenario)
}

// Sends text on the named connection, which stays open, and returns what arrives within a second.
fn send(connection: Str, text: Str) -> Text {
  write_bytes(connection, text, 1s).bytes().utf8_lossy().replace("\r\n", "\n")
}

fn say(connection: Str, line: Str) -> Text { send(connection, "{line}\n") }

fn join(name: Str) -> Text { say(name, "join {name}") }

test "a client has to join before it can play" with scenarios {
  with_server(() => {
    expect send("a", "") == "Hidden Hill. To play, type: join NAME\n"
    expect say("a", "scores") == "To play, type: join NAME\n"
    expect say("a", "join a!") == "A name has 1 to 16 letters, digits, - or _.\n"
    expect send("a", "JOIN Ann\r\n").starts_with("Welcome, ann.")
    expect say("a", "") == ""
    expect say("a", "dig").starts_with("That isn't a command.")
  })
}

test "scores ranks everyone, and ties share a place" with scenarios {
  with_server(() => {
    for name in ["cy", "bob", "ann"] { _ = join(name) }
    _ = say("ann", "probe A1")
    expect say("bob", "scores") == """
      Scores:
         1. bob                150
         1. cy                 150
         3. ann                148

      """
  })
}

test "a point is paid for once, logged once, and is the same for everyone" with scenarios {
  with_server(() => {
    for name in ["ann", "bob"] { _ = join(name) }
    since = checkpoint()
    first = say("ann", "probe c4")
    reading = first.lines()[0]
    expect reading.starts_with("  C4 is ")
    expect first == "{reading}\nYou paid 2 coins, and have 148.\n"
    expect say("ann", "probe C4") == "{reading}\nYou paid 0 coins, and have 148.\n"
    expect since.log_lines() == ["info: bought points player=\"ann\" count=1 price=2 round=1"]
    expect say("bob", "probe C4") == first
  })
}

test "a probe with one bad point buys nothing" with scenarios {
  with_server(() => {
    _ = join("ann")
    expect say("ann", "probe A1 Z9") == "Name points from A1 to P10, as in: probe C4 H7\n"
    expect say("ann", "probe A1").ends_with("You paid 2 coins, and have 148.\n")
  })
}

test "a map shows a player's own points, and nobody else's" with scenarios {
  with_server(() => {
    for name in ["ann", "bob"] { _ = join(name) }
    blank = say("bob", "map")
    expect blank.count("  ?") == 160

    height = say("ann", "probe A1").words().get(2) else panic("no height")
    expect say("ann", "map").lines()[2].starts_with(" 1 {height} ")
    expect say("bob", "map") == blank
  })
}

test "bets are paid for and marked on the map, or refused whole" with scenarios {
  with_server(() => {
    _ = join("ann")
    expect say("ann", "bet A1 C1") == "2 new bets. You paid 10 coins, and have 140.\n"
    marked = say("ann", "map")
    expect marked.lines()[3] == "      $       $"

    too_many = grid.all_cells().first_items(31).map(cell => cell.name()).join(" ")
    expect say("ann", "bet {too_many}") == "Refused: that costs 145 coins, and you have 140.\n"
    expect say("ann", "map") == marked
  })
}

test "of the clients that ask for a name at once, only one gets it" with scenarios {
  with_server(() => {
    replies = simulate(only: [], () => tasks.map_index(3, i => say("client-{i}", "join ann")))
    expect replies.count(reply => reply.contains("Welcome, ann.")) == 1
    expect replies.count(reply => reply.contains("That name is taken.")) == 2
  })
}

test "quitting or an endless line closes the connection" with scenarios {
  with_server(() => {
    _ = join("ann")
    goodbye = write_bytes("ann", "quit\nscores\n", 1s)
    expect goodbye.bytes() == "Goodbye.\r\n" and goodbye.is_closed()

    _ = join("bob")
    refusal = write_bytes("bob", "x".repeat(5000), 1s)
    expect refusal.bytes() == "That line is too long.\r\n" and refusal.is_closed()
  })
}

test "a shutdown tells the players, and doesn't wait for them" with scenarios {
  with_server(() => {
    _ = join("ann")
    since = checkpoint()
    send_sigterm()
    expect since.exit_codes() == [0]
    expect checkpoint().at - since.at < 3000
    expect send("ann", "") == "The server is stopping.\n"
  })
}
