// What the scripts share: starting the built server, a line client for it, and a round's opening.
import exec
import net
import settings
import streams

pub const hosted: List<Text> = ["--host-key", "theodolite"]

fn port() -> net.Port { settings.port("PORT") else panic("PORT isn't set") }

pub fn command(options: [Text] = []) -> exec.Command {
  program = Env.get("PROGRAM") else panic("PROGRAM isn't set")
  exec.any_program(program, ["--listen", "127.0.0.1:{port()}"] + options)
}

// Returns once the server is listening.
pub fn start(command: exec.Command, how: exec.Start = exec.Start { output: :pipe }) -> exec.Child {
  :started(server) = exec.start(command, how) else panic("the server didn't start")
  if Exec.stream(server, :output)?.next() is none { panic("the server didn't start") }
  server
}

// Names `count` of the 160 points, beginning with the one at `start`.
pub fn point_names(start: Int, count: Size) -> Text {
  List
    .filled_by(count, i => "{Char(u8('A' + (start + i) % 16))}{(start + i) / 16 % 10 + 1}")
    .join(" ")
}

pub type Client { socket: net.Conn, lines: streams.LineReader }

pub fn Client.new() -> Client {
  Client { socket: net.connect("127.0.0.1", port()), lines: streams.LineReader.new(16 << 10) }
}

pub fn Client.say(self, line: Str) { @socket.add("{line}\n") }

pub fn Client.close(self) { Net.close(@socket) }

// Skips lines until one contains `text`, and returns that one.
pub fn Client.read_until(edit self, text: Str) -> Text {
  while @socket.next_line(edit @lines) {
    if @lines.line().contains(text) { return @lines.line().utf8_lossy() }
  }

  panic("the connection closed before \"{text}\"")
}

pub fn Client.number_after(edit self, text: Str) -> Int {
  line = @read_until(text)
  word = line.cut_text(text).1?.words().first() else panic("nothing after \"{text}\"")
  word.trim_suffix(".").to_int() else panic("no number after \"{text}\"")
}

// Everything that's left to read, up to the end of the connection.
pub fn Client.rest(edit self) -> Text {
  var text = ""
  while @socket.next_line(edit @lines) { text.add("{@lines.line().utf8_lossy()}\n") }
  text
}

// A hosted round that's on hold, in which Ann has bet on A1. `comeback` is the line that she would
// join again with.
pub data HeldRound { ann: Client, host: Client, comeback: Text }

pub fn hold_after_bet() -> HeldRound {
  var ann = Client(), host = Client()
  ann.say("join ann")
  comeback = ann.read_until("  join ann ")
  _ = ann.read_until("Round 1 starts when")
  host.say("host theodolite\nstart")
  _ = ann.read_until("Round 1: ")
  ann.say("bet A1")
  _ = ann.read_until("1 new bet.")
  host.say("hold")
  _ = host.read_until("on hold.")
  HeldRound { ann, host, comeback }
}
