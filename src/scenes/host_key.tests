// Who gets in as the host, and what's logged of those who only guess.
import tasks
import server/scenarios { checkpoint, write_bytes }
import ../main { with_hosted_server, with_server }
import ./client {
  Seconds, count_logged, held, host, join, not_a_command, point_advice, receive, say, wait_for_host,
  wait_until,
}

test "only the key makes a host, a new host takes over, and the key is never shown" with scenarios {
  with_hosted_server([], () => {
    since = checkpoint()
    for connection in ["first", "second", "thief"] { _ = receive(connection) }
    welcome = host("first")
    expect welcome == "You are the host.\n{say("first", "help")}\n{say("first", "status")}"
    expect welcome.lines().all(line => line.size < 80) and not welcome.contains("theodolite")

    word = each("wrongword", "theodolit", "theodolites", "x")
    refusal = write_bytes("thief", "host {word}\nstatus\n", 1s)
    expect refusal.bytes() == "That isn't the host's key.\r\n" and refusal.is_closed()
    expect say("first", "scores") == "Scores:\n"

    expect host("second").starts_with("You are the host.\n")
    old_one = write_bytes("first", "", 1s)
    expect old_one.bytes() == "You've joined elsewhere.\r\n" and old_one.is_closed()
    goodbye = write_bytes("second", "quit\nscores\n", 1s)
    expect goodbye.bytes() == "Goodbye.\r\n" and goodbye.is_closed()
    expect count_logged(since, "theodolite") == 0
  })
}

test "`host` takes one word" with scenarios {
  with_hosted_server([], () => {
    _ = receive("teacher")
    expect say("teacher", each("host", "host theodolite now")) == "To play, type: join NAME\n"
    expect host("teacher").starts_with("You are the host.\n")
  })
}

test "a game with no host's key has no host, and starts by itself" with scenarios {
  with_server(() => {
    _ = receive("ann")
    expect host("ann") == "To play, type: join NAME\n"
    expect join("ann").ends_with("m contour. 3:00 left. You have 150 coins.\n")
  })
}

test "the host isn't a player, and a player named host isn't the host" with scenarios {
  with_hosted_server([], () => {
    _ = host("teacher")
    _ = join("host")
    _ = receive("teacher")
    for line in ["probe A1", "probe", "shared", "shared 5", "bet C4", "map", "done", "join ann"] {
      expect say("teacher", line) == not_a_command
    }

    expect say("host", "host theodolite") == not_a_command
    expect say("teacher", "scores") == "Scores:\n   1. host               150\n"
    expect receive("host") == ""
  })
}

test "of the clients that give the host's key at once, one is left as the host" with scenarios {
  with_hosted_server([], () => {
    replies = simulate(only: [], () => tasks.map_index(3, i => host("client-{i}")))
    heard = replies.map(reply => reply.contains("You've joined elsewhere."))
    expect heard.count(was_replaced => not was_replaced) == 1
    last = heard.find(false) else panic("no host")
    expect say("client-{last}", "scores") == "Scores:\n"
  })
}

fn guess(connection: Str, word: Str) {
  refusal = write_bytes(connection, "host {word}\n", 1s)
  expect refusal.bytes().ends_with("\nThat isn't the host's key.\r\n") and refusal.is_closed()
}

test "guesses at the host's key are logged without the word, and don't lock the host out"
    with scenarios {
  with_hosted_server([], () => {
    since = checkpoint()
    _ = tasks.map_index(100, i => {
      _ = tasks.sleep(500ms * (i / 10))
      guess("guesser{i}", "wrongword")
    })

    expect since.log_lines() == ["warn: wrong host key round=1"]
    expect host("teacher").contains("You are the host.\n")

    wait_until(11s, since)
    guess("guesser", "wrongword")
    expect since.log_lines() == List.filled(2, "warn: wrong host key round=1")
  })
}

test "a game with no host's key logs no guess" with scenarios {
  with_server(() => {
    since = checkpoint()
    expect say("guesser", "host wrongword").ends_with("\nTo play, type: join NAME\n")
    expect since.log_lines().is_empty()
  })
}

type Knock = wrong_host_key | right_host_key | wrong_player_key | new_player

// A knock may arrive a millisecond late, so a second here is a little long, to keep clear of a tie.
// hall/hosting.tests has the exact boundary.
test "a wrong host's key is logged at once, unless one was less than 10 seconds before" (
  knocks: List<(Seconds, Knock)>,
) with scenarios {
  with_hosted_server([], () => {
    since = checkpoint()
    var second = 0, logged_at = List<Int>()
    for i, (gap, knock) in knocks {
      second += gap + 1
      wait_until(1005ms * second, since)
      match knock {
        :wrong_host_key => guess("c{i}", "guess{i}")
        :right_host_key => _ = host("c{i}")
        :wrong_player_key => _ = say("c{i}", "join ann {"0".repeat(32)}")
        :new_player => _ = join("c{i}")
      }

      is_quiet = logged_at.last() is some(last) and second - last < 10
      if knock is :wrong_host_key and not is_quiet { logged_at.push(second) }
      expect since.log_lines() == List.filled(logged_at.size, "warn: wrong host key round=1")
    }
  })
}

test "a player whose name is spelled like the host's key is only a player" with scenarios {
  with_hosted_server([], () => {
    expect join("theodolite").contains("Welcome, theodolite.")
    expect say("theodolite", "start") == not_a_command
    expect host("teacher").contains("You are the host.\n")
    expect say("teacher", "who") == "Connected: theodolite\nWaiting for: nobody\n"

    _ = say("teacher", "start\nhold")
    expect receive("theodolite").ends_with(held)
    expect say("theodolite", "probe Z9") == point_advice
    expect say("theodolite", "probe A1") == wait_for_host
  })
}
