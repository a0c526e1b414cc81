// What the scenes share: playing as a client, reading what it's sent, and watching the time and the
// log. A connection is known by a name, which for a player is usually their own.
import server/scenarios { Checkpoint, checkpoint, wait, write_bytes }
import ../grid

pub const not_a_command = "That isn't a command. For the list, type: help\n"
pub const point_advice = "Name points from A1 to P10, as in: probe C4 H7\n"
pub const round_closed = "Refused: this round has closed. The next one starts soon.\n"
pub const wait_for_host = "Refused: wait for the host.\n"
pub const held = "The host has put the round on hold.\n"
pub const stopping = "The server is stopping.\n"

// Sends text on the named connection, which stays open, and returns what arrives within a second.
pub fn send(connection: Str, text: Str) -> Text {
  write_bytes(connection, text, 1s).bytes().utf8_lossy().replace("\r\n", "\n")
}

pub fn say(connection: Str, line: Str) -> Text { send(connection, "{line}\n") }

pub fn receive(connection: Str) -> Text { send(connection, "") }

pub fn join(name: Str) -> Text { say(name, "join {name}") }

pub fn key_in(welcome: Str, name: Str) -> Text { word_after(welcome, "  join {name} ") }

pub fn join_for_key(name: Str) -> Text { key_in(join(name), name) }

pub fn host(connection: Str) -> Text { say(connection, "host theodolite") }

// Seats the players and a host called "teacher", starts round 1, and returns its level.
pub fn start_lesson(names: [Str]) -> Int {
  for name in names { _ = join(name) }
  _ = host("teacher")
  level = level_in(say("teacher", "start"))
  for name in names { _ = receive(name) }
  level
}

// The names of the first points or cells in reading order, as a command takes them.
pub fn first_points(count: Size) -> Text {
  grid.all_points().first_items(count).map(point => point.name()).join(" ")
}

pub fn first_cells(count: Size) -> Text {
  grid.all_cells().first_items(count).map(cell => cell.name()).join(" ")
}

pub fn word_after(text: Str, before: Str) -> Text {
  rest = text.cut_text(before).1 else panic("no \"{before}\" in {text}")
  copy (rest.words().first() else panic("nothing after \"{before}\""))
}

pub fn number_after(text: Str, before: Str) -> Int {
  word_after(text, before).trim_suffix(".").to_int() else panic("no number after \"{before}\"")
}

pub fn level_in(status: Str) -> Int { number_after(status, "find the ") }

// The words on the indented lines that follow a heading, or none if there's no such heading.
pub fn listed_under(text: Str, heading: Str) -> List<Text>? {
  var words = List<Text>()
  for line in (try text.cut_text("{heading}\n").1).lines() {
    if not line.starts_with("  ") { break }
    words.append(line.words().map(word => copy word))
  }

  words
}

pub fn time_since(since: Checkpoint) -> Duration { Duration.from_ms(checkpoint().at - since.at) }

pub fn wait_until(time: Duration, since: Checkpoint) { wait(time - time_since(since)) }

pub fn count_logged(since: Checkpoint, text: Str) -> Int {
  since.log_lines().count(line => line.contains(text))
}

// A wait that a test draws, which reaches past the limits of 5, 10 and 15 seconds.
pub type Seconds = Int where 0 <= it <= 20

// Whether a map's top left corner has the four heights that a probe reported.
pub fn shows_a1_to_b2(map: Str, readings: Str) -> Bool {
  [1, 2].all(row => {
    heights = ["A", "B"].map(letter => word_after(readings, "{letter}{row} is "))
    map.contains("\n {row} {heights.join(" ")} ")
  })
}
