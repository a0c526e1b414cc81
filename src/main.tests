// These tests run the real main on a simulated network and clock, so a wait takes no time and a
// race can be repeated.
import tasks
import server/scenarios { checkpoint, send_sigterm, write_bytes }

fn with_server(scenario: fn()) {
  scenarios.run(main, settings: ["--listen", "127.0.0.1:8090"], scenario)
}

// Sends text on the named connection, which stays open, and returns what arrives within a second.
fn send(connection: Str, text: Str) -> Text {
  write_bytes(connection, text, 1s).bytes().utf8_lossy().replace("\r\n", "\n")
}

fn say(connection: Str, line: Str) -> Text { send(connection, "{line}\n") }

fn join(name: Str) -> Text { say(name, "join {name}") }

test "a client has to join before it can play" with scenarios {
  with_server(() => {
    expect send("a", "") == "Hidden Hill. To play, type: join NAME\n"
    expect say("a", "scores") == "To play, type: join NAME\n"
    expect say("a", "join a!") == "A name has 1 to 16 letters, digits, - or _.\n"
    expect send("a", "JOIN Ann\r\n").starts_with("Welcome, ann.")
    expect say("a", "") == ""
    expect say("a", "dig").starts_with("That isn't a command.")
  })
}

test "scores lists everyone" with scenarios {
  with_server(() => {
    _ = join("bob")
    _ = join("ann")
    expect say("bob", "scores") == "ann\nbob\n"
  })
}

test "of the clients that ask for a name at once, only one gets it" with scenarios {
  with_server(() => {
    replies = simulate(only: [], () => tasks.map_index(3, i => say("client-{i}", "join ann")))
    expect replies.count(reply => reply.contains("Welcome, ann.")) == 1
    expect replies.count(reply => reply.contains("That name is taken.")) == 2
  })
}

test "quitting or an endless line closes the connection" with scenarios {
  with_server(() => {
    _ = join("ann")
    goodbye = write_bytes("ann", "quit\nscores\n", 1s)
    expect goodbye.bytes() == "Goodbye.\r\n" and goodbye.is_closed()

    _ = join("bob")
    refusal = write_bytes("bob", "x".repeat(5000), 1s)
    expect refusal.bytes() == "That line is too long.\r\n" and refusal.is_closed()
  })
}

test "a shutdown tells the players, and doesn't wait for them" with scenarios {
  with_server(() => {
    _ = join("ann")
    since = checkpoint()
    send_sigterm()
    expect since.exit_codes() == [0]
    expect checkpoint().at - since.at < 3000
    expect send("ann", "") == "The server is stopping.\n"
  })
}
