// What the tests in hall/ share: ways to drive a hall with no server, and the steps of generated
// play.

fn empty_hall() -> Hall { hall_on(Terrain(7)) }

fn hall_on(take landscape: Terrain) -> Hall {
  game = Frozen.of(Game(landscape, 500))
  Hall { game, timing: Timing { round: 3m, pause: 20s }, now: Clock.monotonic() }
}

fn Hall.admit(edit self, line: Str) -> Ticket {
  var tx = Tx.for_test()
  @join(edit tx, command.parse_join("join {line}"))
}

fn Hall.say(edit self, ticket: Ticket, line: Str) {
  var tx = Tx.for_test()
  @hear(edit tx, ticket, line)
}

fn Hall.hang_up(edit self, ticket: Ticket) {
  var tx = Tx.for_test()
  @leave(edit tx, ticket)
}

fn Hall.pass_time(edit self, time: Duration) {
  var tx = Tx.for_test()
  @catch_up(edit tx, @now + time)
}

pub type Who = Int where 0 <= it <= 2

pub type Question = map | shared | status | scores | help

pub type Step =
  | arrive(Who)
  | depart(Who)
  | quit(Who)
  | probe(Who, List<Point>)
  | bet(Who, List<Cell>)
  | shared(Who, offer: u8)
  | quote_part(Who, Point, Point)
  | buy_part(Who, Point, Point, offer: u8)
  | done(Who)
  | ask(Who, Question)
  | babble(Who, List<u8>)
  | wait(seconds: u8)

pub type HostQuestion = who | status | scores | help

pub type Direction = start | hold | resume | time(seconds: u8) | ask(HostQuestion)

pub type HostedStep = play(Step) | direct(Direction)

// A hall with three players, p0 to p2, and a host if it's hosted. It keeps each player's latest
// ticket, so a player who has left goes on trying a lapsed one.
pub type Class { hall: Hall, tickets: List<Ticket>, host: HostTicket? = none }

fn class_in(take hall: Hall) -> Class {
  tickets = List.filled_by(3, who => hall.admit("p{who}"))
  Class { hall, tickets }
}

pub fn class_on(take landscape: Terrain) -> Class { class_in(hall_on(landscape)) }

// The host has yet to start the first round.
pub fn hosted_class_on(take landscape: Terrain) -> Class {
  var class = class_in(Hall { ..hall_on(landscape), host_key: "theodolite", phase: :awaiting_host })
  class.host = class.hall.seat_host()
  class
}

fn Hall.seat_host(edit self) -> HostTicket {
  var tx = Tx.for_test()
  @admit_host(edit tx, "theodolite")
}

fn Class.hosts_ticket(self) -> HostTicket { @host else panic("this class has no host") }

fn Class.say(edit self, who: Who, line: Str) { @hall.say(@tickets[who], line) }

// What a player or the host has been told since they last looked.
fn Class.output(edit self, who: Who) -> Outbox { @hall.take_output(@tickets[who]) }

fn Class.reply_to(edit self, who: Who, line: Str) -> Text {
  _ = @output(who)
  @say(who, line)
  @output(who).text
}

pub fn Class.hosts_output(edit self) -> Outbox { @hall.take_host_output(@hosts_ticket()) }

pub fn Class.play(edit self, step: Step) {
  match step {
    :arrive(who) => @tickets[who] = @hall.admit("p{who} {@hall.keys.at("p{who}")}")
    :depart(who) => @hall.hang_up(@tickets[who])
    :quit(who) => {
      @say(who, "quit")
      @hall.hang_up(@tickets[who])
    }
    :probe(who, points) => @say(who, "probe {points.map(p => p.name()).join(" ")}")
    :bet(who, cells) => @say(who, "bet {cells.map(c => c.name()).join(" ")}")
    :shared(who, offer) => @say(who, "shared {offer}")
    :quote_part(who, one, other) => @say(who, "shared {one.name()} {other.name()}")
    :buy_part(who, one, other, offer) => @say(who, "shared {one.name()} {other.name()} {offer}")
    :done(who) => @say(who, "done")
    :ask(who, question) => @say(who, question.name)
    :babble(who, line) => @say(who, line.utf8_lossy())
    :wait(seconds) => @hall.pass_time(Duration.from_seconds(seconds))
  }
}

fn Direction.line(self) -> Text {
  match self {
    :start => "start"
    :hold => "hold"
    :resume => "resume"
    :time(seconds) => "time {seconds}"
    :ask(question) => "{question.name}"
  }
}

fn Hall.direct(edit self, ticket: HostTicket, line: Str) {
  var tx = Tx.for_test()
  @hear_host(edit tx, ticket, line)
}

pub fn Class.take_step(edit self, step: HostedStep) {
  match step {
    :play(move) => @play(move)
    :direct(direction) => @hall.direct(@hosts_ticket(), direction.line())
  }
}

fn Hall.true_contour(self) -> List<Cell> {
  var state = copy @game.value
  if state.is_open { state.close().contour } else { [] }
}

pub fn is_command(line: Str) -> Bool {
  _ = command.parse(line) catch _ { return false }
  true
}

// A point is outside a rectangle if two opposite corners are both on the same side of it.
pub fn lies_between(point: Point, one: Point, other: Point) -> Bool {
  (one.column - point.column) * (other.column - point.column) <= 0
    and (one.row - point.row) * (other.row - point.row) <= 0
}

// What model.tests compares, since it can't see inside a hall.
pub fn Class.game(self) -> read Game { @hall.game.value }

pub fn Class.true_contour(self) -> List<Cell> { @hall.true_contour() }

pub fn Class.awaited_count(self) -> Int { @hall.awaited().size }

pub fn Class.time_left(self) -> Duration { @hall.time_left() }

pub fn Class.is_held(self) -> Bool { @hall.phase is :held(_) }
