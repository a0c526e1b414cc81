// Taking a name, coming back with its key, and who is forgotten when the game is full.
import tasks
import server/scenarios { checkpoint, write_bytes }
import ../main { with_hosted_server, with_server }
import ./client {
  host, join, join_for_key, level_in, number_after, receive, say, send, start_lesson,
}

test "a client has to join before it can play" with scenarios {
  with_server(() => {
    expect send("a", "") == "Hidden Hill. To play, type: join NAME\n"
    expect say("a", "scores") == "To play, type: join NAME\n"
    expect say("a", "join a!") == "A name has 1 to 16 letters, digits, - or _.\n"
    expect send("a", "JOIN Ann\r\n").starts_with("Welcome, ann.")
    expect say("a", "") == ""
    expect say("a", "dig").starts_with("That isn't a command.")
  })
}

test "help fits a terminal, and a new player gets it" with scenarios {
  with_server(() => {
    welcome = join("ann")
    help = say("ann", "help")
    expect help.contains("bet C4 D4") and welcome.contains(help)
    expect help.contains("\n  shared A1 H5  ") and help.contains("\n  shared A1 H5 12\n")
    expect welcome.lines().all(line => line.size < 80)
  })
}

test "of the clients that ask for a name at once, only one gets it" with scenarios {
  with_server(() => {
    replies = simulate(only: [], () => tasks.map_index(3, i => say("client-{i}", "join ann")))
    expect replies.count(reply => reply.contains("Welcome, ann.")) == 1
    expect replies.count(reply => reply.contains("That name is taken.")) == 2
  })
}

const wrong_key = "That isn't the key for that name.\n"

test "a full name gets advice and another try, and a wrong key doesn't" with scenarios {
  with_server(() => {
    advice = "A name is one word. Type: join NAME, or to come back: join NAME KEY\n"
    for connection in ["first", "second"] { _ = receive(connection) }
    for line in ["join Ann Lee", "join Ann Marie Lee"] { expect say("first", line) == advice }
    expect say("first", "join Ann").starts_with("Welcome, ann.")

    expect say("second", "join Ann Lee") == advice
    refusal = write_bytes("second", "join ann {"0".repeat(32)}\n", 1s)
    expect refusal.bytes() == "That isn't the key for that name.\r\n" and refusal.is_closed()
    expect say("first", "bet C4") == "1 new bet. You paid 5 coins, and have 145.\n"
  })
}

test "only its key gets a name back, with its coins and its points" with scenarios {
  with_server(() => {
    key = join_for_key("ann")
    others_key = join_for_key("bob")
    reading = say("ann", "probe C4").lines()[0] + "\n"
    scenarios.close("ann")

    expect say("thief", "join ann").contains("That name is taken.")
    refusal = write_bytes("thief", "join ann {others_key}\nbet A1\n", 1s)
    expect refusal.bytes().starts_with("That isn't the key") and refusal.is_closed()

    expect say("again", "join ann {key}").contains("Welcome back, ann.")
    expect say("again", "probe C4") == "{reading}You paid 0 coins, and have 148.\n"
  })
}

test "a key is sent to its owner alone, and the log shows no key, height, point or cell"
    with scenarios {
  with_server(() => {
    since = checkpoint()
    level = level_in(join("bob"))
    key = join_for_key("ann")
    _ = say("again", "join ann {key}\nprobe C4 C5\nbet C4\ndone")
    expect not say("bob", "shared 2\nscores\nstatus\ndone").contains(key)
    paid = number_after(receive("again"), "Your bets paid ")
    expect since.log_lines() == [
      "info: round opened contour={level} round=1",
      "info: bought points player=\"ann\" count=2 price=4 round=1",
      "info: placed bets player=\"ann\" count=1 price=5 round=1",
      "info: bought the shared map player=\"bob\" count=2 price=2 round=1",
      "info: round closed round=1",
      "info: settled bets player=\"ann\" won={paid / 15} lost={1 - paid / 15} paid={paid} round=1",
    ]
  })
}

test "a player's new connection takes over from the old one" with scenarios {
  with_server(() => {
    key = join_for_key("ann")
    _ = say("again", "join ann {key}")
    old_one = write_bytes("ann", "", 1s)
    expect old_one.bytes() == "You've joined elsewhere.\r\n" and old_one.is_closed()
    expect say("again", "status").ends_with("You have 150 coins.\n")
  })
}

test "a player who changes connections just as the round closes is told their results"
    with scenarios {
  with_server(() => {
    key = join_for_key("ann")
    _ = join("bob")
    _ = receive("again")
    _ = say("ann", "bet C4\ndone")
    (_, welcome) = simulate(
      only: [],
      () => tasks.all(() => say("bob", "done"), () => say("again", "join ann {key}")),
    )
    expect (receive("ann") + welcome).count("Your bets paid ") == 1
  })
}

test "a flood of names doesn't erase a player who paid in an earlier round" with scenarios {
  with_hosted_server([], () => {
    key = join_for_key("ann")
    _ = start_lesson(["bob"])
    _ = say("ann", "probe A1 A2 A3\ndone")
    _ = say("bob", "done")
    expect say("teacher", "start").contains("Round 2: ")
    scenarios.close("ann")

    for i in 0..500 {
      expect say("prankster", "join n{i}").contains("Welcome, n{i}.")
      scenarios.close("prankster")
    }

    welcome = say("ann", "join ann {key}")
    expect welcome.contains("Welcome back, ann.\n") and welcome.ends_with("You have 144 coins.\n")
    expect say("ann", "scores").lines()[1..].size == 500
  })
}

test "once 500 names have paid, no newcomer gets in, and taking nothing isn't paying"
    with scenarios {
  has_p7_paid = each(true, false)
  with_hosted_server([], () => {
    keys = List.filled_by(500, i => join_for_key("p{i}"))
    _ = host("teacher")
    _ = say("teacher", "start")
    _ = say("p7", if has_p7_paid { "probe A1\ndone" } else { "shared 0\ndone" })
    for i in 0..500 {
      if i != 7 { _ = say("p{i}", "probe A1\ndone") }
    }

    for i in 1..500 { scenarios.close("p{i}") }
    expect say("teacher", "start").contains("Round 2: ")

    expect join("zed").contains(if has_p7_paid { "The game is full.\n" } else { "Welcome, zed." })
    for i in 1..500 {
      reply = say("p{i}", "join p{i} {keys[i]}")
      expect reply.ends_with(
        if i != 7 or has_p7_paid { "You have 148 coins.\n" } else { wrong_key }
      )
    }
  })
}

test "before joining, even `help` and `quit` get the way to join" with scenarios {
  with_server(() => {
    _ = receive("a")
    for line in ["help", "quit", ""] { expect say("a", line) == "To play, type: join NAME\n" }
    expect say("a", "join abcdefghijklmnop").starts_with("Welcome, abcdefghijklmnop.")
  })
}
