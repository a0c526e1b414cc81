// When the server ends a connection, and who gives way when it's full. test/crowd.stet fills the
// built server.
import server/listener
import server/scenarios { checkpoint, wait, write_bytes }
import ../main { loopback, with_server }
import ../schedule
import ../talk
import ../venue
import ./client { Seconds, host, join, receive, say, send, time_since }

test "quitting or an endless line closes the connection" with scenarios {
  with_server(() => {
    _ = join("ann")
    goodbye = write_bytes("ann", "quit\nscores\n", 1s)
    expect goodbye.bytes() == "Goodbye.\r\n" and goodbye.is_closed()

    _ = join("bob")
    refusal = write_bytes("bob", "x".repeat(5000), 1s)
    expect refusal.bytes() == "That line is too long.\r\n" and refusal.is_closed()
  })
}

test "five minutes of silence ends a connection, unless it has joined" with scenarios {
  with_server(() => {
    _ = receive("lurker")
    _ = join("ann")
    wait(295s)
    expect not write_bytes("lurker", "", 1s).is_closed()
    wait(10s)
    goodbye = write_bytes("lurker", "", 1s)
    expect goodbye.bytes() == "You were silent for too long.\r\n" and goodbye.is_closed()
    wait(1h)
    _ = receive("ann")
    expect say("ann", "status").ends_with("You have 150 coins.\n")
  })
}

const slot_count = 4

// Serves a hosted game as main does, but with room for only a few connections.
fn small_server() -> u8 {
  with venue.Venue = venue.new(schedule.Timing { round: 3m, pause: 20s }, "theodolite") {
    options = listener.Options { ..talk.options, max_connections: slot_count }
    _ = listener.serve(
      loopback,
      scenarios.port,
      options,
      _ => {},
      talk.handle_connection,
      talk.send_goodbye,
      background: venue.run,
    )
  }

  0
}

type Utterance = nothing | blank_line | half_line | join | host

type CrowdStep = connect(Utterance) | speak(who: u8, Utterance) | stay_silent(Seconds)

// A connection that the server had room for. `spoke_at` is just before its last byte was sent.
data Caller {
  name: Text,
  spoke_at: scenarios.Checkpoint,
  has_sent_line: Bool = false,
  has_joined: Bool = false,
}

fn Caller.silence(self) -> Duration { time_since(@spoke_at) }

// Half a line is a space, so it doesn't spoil the next. Only the first caller ever hosts, since a
// second host would displace them.
fn Caller.utter(edit self, utterance: Utterance) {
  if utterance is :nothing { return }
  @spoke_at = checkpoint()
  reply = write_bytes(
    @name,
    match utterance {
      :nothing | :half_line => " "
      :blank_line => "\n"
      :host if @name == "c0" => "host theodolite\n"
      :host | :join => "join {@name}\n"
    },
    100ms,
  )
  expect not reply.is_closed()
  if utterance is not :half_line { @has_sent_line = true }
  if utterance is :join | :host { @has_joined = true }
}

fn play_crowd(steps: [CrowdStep]) {
  scenarios.run(small_server, () => {
    var callers = List<Caller>()
    for i, step in steps {
      was_full = callers.size == slot_count
      is_one_stale = callers.any(caller => not caller.has_joined and caller.silence() >= 15s)
      var newcomer: Caller? = none
      match step {
        :connect(utterance) => {
          var caller = Caller { name: "c{i}", spoke_at: checkpoint() }
          if receive(caller.name) == "The server is full.\n" {
            expect was_full and not is_one_stale
          } else {
            caller.utter(utterance)
            newcomer = caller
          }
        }
        :speak(who, utterance) if not callers.is_empty() => {
          callers[who % callers.size].utter(utterance)
        }
        :speak(_, _) => {}
        :stay_silent(seconds) => wait(Duration.from_seconds(seconds))
      }

      gone = callers.filter(caller => write_bytes(caller.name, "", 1ms).is_closed())
      for caller in gone {
        expect not caller.has_joined
        expect not caller.has_sent_line or caller.silence() >= 5s
        expect (was_full and newcomer is not none) or caller.silence() >= 5m
      }

      callers.retain(caller => not gone.has(caller))
      if newcomer is some(caller) { callers.push(caller) }
    }
  })
}

test "a full server makes room only by a silent connection that hasn't joined" (
  first: [Utterance; 4],
  steps: List<CrowdStep>,
) with scenarios {
  play_crowd(first.map(utterance => CrowdStep.connect(utterance)) + steps)
}

test "a connection gives way after 15 silent seconds, unless it's a player's or the host's"
    with scenarios {
  kind = each(Utterance.all)
  play_crowd([
    :connect(:host),
    :connect(:join),
    :connect(:join),
    :connect(kind),
    :speak(each(0, 1, 3), each(:nothing, :half_line)),
    :stay_silent(each(4, 15)),
    :connect(:join),
    :connect(:join),
  ])
}

test "a client that's slowly typing its second line isn't silent" with scenarios {
  letter: List<CrowdStep> = [:speak(0, :half_line), :stay_silent(3), :connect(:join)]
  others = List.filled(slot_count - 1, CrowdStep.connect(:join))
  play_crowd([CrowdStep.connect(:blank_line)] + others + letter + letter + letter + letter)
}

test "a client that floods and doesn't read gives way, unless it has joined" with scenarios {
  has_joined = each(false, true)
  scenarios.run(small_server, () => {
    for i in 1..slot_count { _ = join("p{i}") }
    _ = say("deaf", if has_joined { "join deaf" } else { "" })
    _ = write_bytes("deaf", if has_joined { "map\n".repeat(200) } else { "\n".repeat(10_000) }, 0s)
    wait(15s)
    expect host("teacher").contains(if has_joined { "The server is full." } else { "the host." })
  })
}

test "a line may have 1,024 bytes, not counting its ending" with scenarios {
  ending = each("\n", "\r\n")
  with_server(() => {
    for connection in ["ann", "stranger"] { _ = receive(connection) }
    expect send("ann", "join ann".pad_end(1024) + ending).starts_with("Welcome, ann.")
    expect send("ann", "status".pad_end(1024) + ending).ends_with("You have 150 coins.\n")

    for (connection, line) in [("stranger", "join ann"), ("ann", "status")] {
      refusal = write_bytes(connection, line.pad_end(1025) + ending, 1s)
      expect refusal.bytes() == "That line is too long.\r\n" and refusal.is_closed()
    }
  })
}
