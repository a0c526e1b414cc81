// Who a round waits for before it closes early.
import server/scenarios { checkpoint, wait }
import ../main { with_options, with_server }
import ./client { count_logged, join, join_for_key, receive, say, shows_a1_to_b2, wait_until }

test "a round closes early once everyone is done, and the next starts afresh" with scenarios {
  with_server(() => {
    for name in ["ann", "bob"] { _ = join(name) }
    expect say("ann", "done") == "Waiting for 1 more player.\n"
    expect say("bob", "done").starts_with("Everyone is done.\nRound 1 has closed.")
    expect receive("ann").starts_with("Round 1 has closed.")
    expect say("ann", "done").starts_with("Refused: this round has closed.")

    wait(20s)
    expect receive("bob").starts_with("Round 2: ")
    expect say("bob", "done") == "Waiting for 1 more player.\n"
  })
}

test "a round waits for a player who bought points and was cut off" with scenarios {
  with_server(() => {
    _ = join("ann")
    key = join_for_key("bob")
    _ = say("bob", "probe A1 B1 C1 D1 E1")
    _ = say("ann", "done")
    scenarios.close("bob")
    expect receive("ann") == ""

    welcome = say("bob", "join bob {key}")
    expect welcome.contains("Round 1: find the ") and welcome.ends_with("You have 140 coins.\n")
    expect say("bob", "bet D4") == "1 new bet. You paid 5 coins, and have 135.\n"
    expect say("bob", "done").starts_with("Everyone is done.\nRound 1 has closed.")
  })
}

test "a round waits for a player who bought a part and was cut off" with scenarios {
  with_server(() => {
    key = join_for_key("ann")
    _ = join("bob")
    readings = say("bob", "probe A1 B1 A2 B2")
    since = checkpoint()
    _ = say("ann", "shared A1 B2 4")
    scenarios.close("ann")
    expect say("bob", "done") == "Waiting for 1 more player.\n"

    _ = say("again", "join ann {key}")
    expect shows_a1_to_b2(say("again", "map"), readings)
    expect since.log_lines()
      == ["info: bought the shared map player=\"ann\" count=4 price=4 round=1"]
  })
}

test "a round doesn't wait for a player who quit, or left with no stake" with scenarios {
  with_server(() => {
    for name in ["ann", "cy", "di"] { _ = join(name) }
    key = join_for_key("bob")
    _ = say("bob", "bet C4")
    scenarios.close("bob")
    _ = say("cy", "probe A1\nquit")
    scenarios.close("di")
    expect receive("ann") == ""
    expect say("ann", "done") == "Waiting for 1 more player.\n"

    _ = say("bob", "join bob {key}")
    expect say("bob", "quit") == "Goodbye.\n"
    expect receive("ann").starts_with("Round 1 has closed.")
  })
}

test "a player who quit, came back and was cut off is waited for" with scenarios {
  with_server(() => {
    _ = join("ann")
    key = join_for_key("bob")
    _ = say("bob", "probe A1\nquit")
    _ = say("again", "join bob {key}")
    scenarios.close("again")
    expect receive("ann") == ""
    expect say("ann", "done") == "Waiting for 1 more player.\n"

    _ = say("again", "join bob {key}")
    expect say("again", "done").starts_with("Everyone is done.\nRound 1 has closed.")
  })
}

test "the wait for a missing player ends at the deadline, and doesn't carry over" with scenarios {
  with_options(["--round", "5s", "--pause", "1s"], () => {
    since = checkpoint()
    for name in ["ann", "bob"] { _ = join(name) }
    _ = say("bob", "bet C4")
    scenarios.close("bob")
    expect say("ann", "done") == "Waiting for 1 more player.\n"
    wait_until(4500ms, since)
    expect count_logged(since, "round closed") == 0
    expect receive("ann").starts_with("Round 1 has closed.")

    wait(1s)
    expect receive("ann").starts_with("Round 2: ")
    expect say("ann", "done").starts_with("Everyone is done.\nRound 2 has closed.")
    expect count_logged(since, "settled bets player=\"bob\"") == 1
  })
}
