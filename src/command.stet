// Reads the lines that clients send. Upper and lower case are the same in all of them.
import ./grid { Cell, Point, Portion, Rectangle }

pub const max_name_size = 16
pub const key_bytes = 16  // A key is written as two hexadecimal digits for each of these.

// Everyone sees a name, so it can't hold anything that a terminal would act on.
pub type Name = Text where is_name(it)

fn is_name(text: Str) -> Bool {
  1 <= text.size <= max_name_size
    and text.bytes.all(byte => byte is 'a'..='z' | '0'..='9' | '_' | '-')
}

// The form of every key that's given out, so that a surname can't be taken for one.
pub type PlayerKey = Text where is_key(it)

fn is_key(text: Str) -> Bool {
  text.size == 2 * key_bytes and text.bytes.all(byte => byte is '0'..='9' | 'a'..='f')
}

// It's in lower case, as the word that's compared with it will be.
pub type HostKey = Text where is_host_key(it)

fn is_host_key(text: Str) -> Bool {
  8 <= text.size <= 32 and text.bytes.all(byte => byte is '0'..='9' | 'a'..='z')
}

// What a client sends before it can play. A player who is coming back gives their key.
pub data Join { name: Name, key: PlayerKey? = none }

pub type Arrival = player(Join) | host(word: Text)

pub type Command =
  | probe(Set<Point>)
  | quote_shared(Portion)
  | buy_shared(Portion, offer: Int)
  | bet(Set<Cell>)
  | map
  | done
  | status
  | scores
  | help
  | quit

pub type Seconds = Int where 10 <= it <= 3600

pub type HostCommand = start | hold | resume | time(Seconds) | who | status | scores | help | quit

// Why a line can't be obeyed. report.advice has what its sender is told.
pub type Mistake =
  | not_a_join
  | bad_name
  | name_of_several_words
  | not_a_command
  | bad_points
  | bad_corners
  | bad_offer
  | bad_cells
  | bad_seconds

fn words_of(line: [u8]) -> List<Text> {
  line.utf8_lossy().lower_ascii().replace(",", " ").words().map(word => copy word)
}

pub fn parse_arrival(line: [u8], is_hosted: Bool) -> Arrival fails Mistake {
  if is_hosted and words_of(line) is ["host", word] { return :host(word) }
  :player(parse_join(line))
}

pub fn parse_join(line: [u8]) -> Join fails Mistake {
  match words_of(line) {
    ["join", name] => Join { name: parse_name(name) }
    ["join", name, word] if PlayerKey.of(word) is some(key) => Join { name: parse_name(name), key }
    ["join", _, _, ..] => fail Mistake.name_of_several_words
    else => fail Mistake.not_a_join
  }
}

fn parse_name(word: Str) -> Name { Name.of(word) else fail Mistake.bad_name }

pub fn parse(line: [u8]) -> Command fails Mistake {
  words = words_of(line)
  match words {
    ["probe", ..] => :probe(parse_points(words[1..]))
    ["shared"] => :quote_shared(:whole)
    ["shared", offer] => :buy_shared(:whole, parse_offer(offer))
    ["shared", one, other] => :quote_shared(parse_part(one, other))
    ["shared", one, other, offer] => :buy_shared(parse_part(one, other), parse_offer(offer))
    ["bet", ..] => :bet(parse_cells(words[1..]))
    ["map"] => :map
    ["done"] => :done
    ["status"] => :status
    ["scores"] => :scores
    ["help"] => :help
    ["quit"] => :quit
    else => fail Mistake.not_a_command
  }
}

pub fn parse_host(line: [u8]) -> HostCommand fails Mistake {
  words = words_of(line)
  match words {
    ["start"] => :start
    ["hold"] => :hold
    ["resume"] => :resume
    ["time", ..] => :time(parse_seconds(words[1..]))
    ["who"] => :who
    ["status"] => :status
    ["scores"] => :scores
    ["help"] => :help
    ["quit"] => :quit
    else => fail Mistake.not_a_command
  }
}

fn parse_seconds(words: [Text]) -> Seconds {
  if words is [word] and word.to_int() is some(number) and Seconds.of(number) is some(seconds) {
    return seconds
  }

  fail Mistake.bad_seconds
}

fn parse_points(words: [Text]) -> Set<Point> {
  if words.is_empty() { fail Mistake.bad_points }
  Set.of(words.map(word => Point.from_name(word) else fail Mistake.bad_points))
}

fn parse_part(one: Str, other: Str) -> Portion {
  if Point.from_name(one) is some(corner) and Point.from_name(other) is some(opposite) {
    return :part(Rectangle.between(corner, opposite))
  }

  fail Mistake.bad_corners
}

fn parse_offer(word: Str) -> Int {
  if word.to_int() is some(offer) and offer >= 0 { return offer }
  fail Mistake.bad_offer
}

fn parse_cells(words: [Text]) -> Set<Cell> {
  if words.is_empty() { fail Mistake.bad_cells }
  Set.of(words.map(word => Point.from_name(word)?.cell() else fail Mistake.bad_cells))
}

expect parse_join(" JOIN  Ann ") == Join { name: "ann" }
expect parse_join("join ann {"0F".repeat(16)}") == Join { name: "ann", key: "0f".repeat(16) }
expect parse_join("join {"a".repeat(17)}") fails :bad_name
expect parse_join([0x6a, 0x6f, 0x69, 0x6e, 0x20, 0x1b, 0xff]) fails :bad_name
expect parse("Scores") == :scores
expect parse("scores now") fails :not_a_command
expect parse("probe b1, B1") == :probe(Set.of([Point { column: 1, row: 0 }]))
expect parse("probe") fails :bad_points
expect parse("probe A1 Z9") fails :bad_points
expect parse("bet o9") == :bet(Set.of([Cell { column: 14, row: 8 }]))
expect parse(each("bet", "bet P1", "bet A1 A10")) fails :bad_cells
expect parse("shared 20") == :buy_shared(:whole, 20)
expect parse(each("shared -1", "shared map", "shared 99999999999999999999")) fails :bad_offer
expect parse_host("TIME 10") == :time(10) and parse_host("time 3600") == :time(3600)

expect parse_host(
  each("time", "time -60", "time 60.5", "time 1:30", "time 60 60")
) fails :bad_seconds
