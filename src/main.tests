// These tests run the real main on a simulated network and clock, so a wait takes no time and a
// race can be repeated. This file starts the server and tests its options, and scenes/ has the
// rest, by subject.
import server/scenarios { checkpoint, wait }
import ./scenes/client { count_logged, join, receive, say }

pub const loopback = "127.0.0.1"
const address = "{loopback}:{scenarios.port}"

pub fn with_options(options: [Text], scenario: fn()) {
  settings: List<Text> = ["--listen", address]
  scenarios.run(main, settings: settings + options, scenario)
}

pub fn with_server(scenario: fn()) { with_options([], scenario) }

pub fn with_hosted_server(options: [Text], scenario: fn()) {
  hosted: List<Text> = ["--host-key", "theodolite"]
  with_options(hosted + options, scenario)
}

// For a scene that starts the server itself, by one of the next two.
pub fn with_no_server(scenario: fn()) { scenarios.run(main, autostart: false, scenario) }

pub fn start_server(options: Str) -> scenarios.HostProcess {
  server = scenarios.start_command("--listen {address} {options}")
  scenarios.wait_for(1s, () => server.stdout().contains("listening on"))
  server
}

fn run_server(options: Str) -> scenarios.CommandResult {
  scenarios.run_command("--listen {address} {options}")
}

test "the options set the times, and only a round of over 30 seconds warns" with scenarios {
  seconds = each(30, 31)
  with_options(["--round", "{seconds}s", "--pause", "7s"], () => {
    expect join("ann").contains("0:{seconds} left.")
    wait(Duration.from_seconds(seconds))
    heard = receive("ann")
    expect heard.contains("Betting closes in 0:30.") == (seconds == 31)
    expect heard.ends_with("Round 2 starts in 0:07. You have 150 coins.\n")
  })
}

test "a round that's too short is a bad option" with scenarios {
  with_no_server(() => {
    option = each("--round", "--pause")
    expect run_server("{option} 0s").exit_code == 2
  })
}

test "a host's key that isn't 8 to 32 letters or digits is a bad option" with scenarios {
  with_no_server(() => {
    word = each("short", "seven77", "x".repeat(33), "theo-dolite", "théodolite", "''")
    since = checkpoint()
    expect run_server("--host-key {word}").exit_code == 2
    expect count_logged(since, "--host-key has to be") == 1 and count_logged(since, word) == 0
  })
}

test "a host's key may have 8 or 32 characters, in either case" with scenarios {
  word = each("Level123", "Ab3d".repeat(8))
  with_options(["--host-key", word], () => {
    typed = each(word, word.lower_ascii(), word.upper_ascii())
    expect say("teacher", "host {typed}").contains("You are the host.\n")
  })
}

test "a second server on the same address fails, and the first plays on" with scenarios {
  with_server(() => {
    _ = join("ann")
    second = run_server("")
    expect second.exit_code == 1 and second.stderr.contains("already in use")
    expect say("ann", "status").ends_with("You have 150 coins.\n")
  })
}
