import clock { FakeRandom }

fn empty_hall() -> Hall { hall_on(Terrain(7)) }

fn hall_on(take landscape: Terrain) -> Hall {
  game = Frozen.of(Game(landscape, 500))
  Hall { game, timing: Timing { round: 3m, pause: 20s }, now: Clock.monotonic() }
}

fn Hall.admit(edit self, line: Str) -> Ticket {
  var tx = Tx.for_test()
  @join(edit tx, command.parse_join("join {line}"))
}

fn Hall.say(edit self, ticket: Ticket, line: Str) {
  var tx = Tx.for_test()
  @hear(edit tx, ticket, line)
}

fn Hall.hang_up(edit self, ticket: Ticket) {
  var tx = Tx.for_test()
  @leave(edit tx, ticket)
}

fn Hall.pass_time(edit self, time: Duration) {
  var tx = Tx.for_test()
  @catch_up(edit tx, @now + time)
}

pub type Who = Int where 0 <= it <= 2

pub type Question = map | shared | status | scores | help

pub type Step =
  | arrive(Who)
  | depart(Who)
  | quit(Who)
  | probe(Who, List<Point>)
  | bet(Who, List<Cell>)
  | shared(Who, offer: u8)
  | quote_part(Who, Point, Point)
  | buy_part(Who, Point, Point, offer: u8)
  | done(Who)
  | ask(Who, Question)
  | babble(Who, List<u8>)
  | wait(seconds: u8)

pub type HostQuestion = who | status | scores | help

pub type Direction = start | hold | resume | time(seconds: u8) | ask(HostQuestion)

pub type HostedStep = play(Step) | direct(Direction)

// A hall with three players, p0 to p2, and a host if it's hosted. It keeps each player's latest
// ticket, so a player who has left goes on trying a lapsed one.
pub type Class { hall: Hall, tickets: List<Ticket>, host: Ticket? = none }

fn class_in(take hall: Hall) -> Class {
  tickets = List.filled_by(3, who => hall.admit("p{who}"))
  Class { hall, tickets }
}

pub fn class_on(take landscape: Terrain) -> Class { class_in(hall_on(landscape)) }

// The host has yet to start the first round.
pub fn hosted_class_on(take landscape: Terrain) -> Class {
  var class = class_in(Hall { ..hall_on(landscape), host_key: "theodolite", phase: :awaiting_host })
  class.host = class.hall.seat_host()
  class
}

fn Hall.seat_host(edit self) -> Ticket {
  var tx = Tx.for_test()
  @admit_host(edit tx, "theodolite")
}

fn Class.hosts_ticket(self) -> Ticket { @host else panic("this class has no host") }

fn Class.say(edit self, who: Who, line: Str) { @hall.say(@tickets[who], line) }

// What a player or the host has been told since they last looked.
fn Class.output(edit self, who: Who) -> Outbox { @hall.take_output(@tickets[who]) }

fn Class.reply_to(edit self, who: Who, line: Str) -> Text {
  _ = @output(who)
  @say(who, line)
  @output(who).text
}

pub fn Class.hosts_output(edit self) -> Outbox { @hall.take_output(@hosts_ticket()) }

pub fn Class.play(edit self, step: Step) {
  match step {
    :arrive(who) => @tickets[who] = @hall.admit("p{who} {@hall.keys.at("p{who}")}")
    :depart(who) => @hall.hang_up(@tickets[who])
    :quit(who) => {
      @say(who, "quit")
      @hall.hang_up(@tickets[who])
    }
    :probe(who, points) => @say(who, "probe {points.map(p => p.name()).join(" ")}")
    :bet(who, cells) => @say(who, "bet {cells.map(c => c.name()).join(" ")}")
    :shared(who, offer) => @say(who, "shared {offer}")
    :quote_part(who, one, other) => @say(who, "shared {one.name()} {other.name()}")
    :buy_part(who, one, other, offer) => @say(who, "shared {one.name()} {other.name()} {offer}")
    :done(who) => @say(who, "done")
    :ask(who, question) => @say(who, question.name)
    :babble(who, line) => @say(who, line.utf8_lossy())
    :wait(seconds) => @hall.pass_time(Duration.from_seconds(seconds))
  }
}

fn Hall.direct(edit self, ticket: Ticket, direction: Direction) {
  var tx = Tx.for_test()
  @hear_host(edit tx, ticket, match direction {
    :start => "start"
    :hold => "hold"
    :resume => "resume"
    :time(seconds) => "time {seconds}"
    :ask(question) => "{question.name}"
  })
}

pub fn Class.take_step(edit self, step: HostedStep) {
  match step {
    :play(move) => @play(move)
    :direct(direction) => @hall.direct(@hosts_ticket(), direction)
  }
}

// What p0 and the log were told until the round closed, and what p0 had bought by then. If it did
// close, the last thing that p0 is told is the map that they can still draw.
data Experience { messages: List<Text>, log: List<journal.Entry>, survey: Map<Point, Height> }

fn experience_on(take landscape: Terrain, steps: [Step]) -> Experience {
  with Random = FakeRandom {} {  // So that every landscape's players get the same keys.
    var class = class_on(landscape), messages = List<Text>()
    for step in steps {
      class.play(step)
      messages.push(class.output(0).text.cut_text("Round 1 has closed.").0)
      if not class.hall.game.is_open { break }
    }

    class.play(:arrive(0))
    messages.push(class.reply_to(0, "map"))
    log = class.hall.unlogged.filter(entry => entry.event is not :settled(_, _))
    Experience { messages, log, survey: class.hall.game.players["p0"].survey }
  }
}

// Plays the steps again on landscapes that differ everywhere but at the points that p0 bought. Each
// other point is low in one of them and high in another, and each cell that those points don't
// decide is crossed in one and not in another.
fn expect_nothing_given_away(seed: u64, steps: [Step]) {
  real = experience_on(Terrain(seed), steps)
  for (even, odd) in [(100, 100), (900, 900), (100, 900)] {
    other = terrain.shaped_by(point => {
      real.survey.get(point) else (if (point.column + point.row) % 2 == 0 { even } else { odd })
    })

    expect experience_on(other, steps) == real
  }
}

test "whatever players do, one is told nothing of the points that they haven't bought" (
  seed: u64,
  steps: List<Step>,
) {
  expect_nothing_given_away(seed, steps)
}

test "no bet, map or other reply gives away any cell" {
  cell = each(grid.all_cells())
  [own, others, _, later] = cell.corners()
  questions: List<Step> = Question.all.map(question => Step.ask(0, question))
  steps: List<Step> = [:bet(0, [cell]), :bet(1, [cell]), :probe(1, [others]), :probe(0, [own])]
  ending: List<Step> = [
    :shared(0, 0),
    :shared(0, 1),
    :probe(2, [later]),
    :done(0),
    :arrive(0),
    :wait(150),
  ]
  expect_nothing_given_away(7, steps + questions + ending + questions + [:wait(30)])
}

test "a part gives away none of the shared map's heights outside it" (
  seed: u64,
  probed: List<Point>,
  one: Point,
  other: Point,
) {
  expect_nothing_given_away(seed, [
    :probe(1, probed),
    :quote_part(0, one, other),
    :buy_part(0, one, other, 0),
    :buy_part(0, one, other, 255),
  ])
}

test "neither a player's ticket nor a replaced host's directs the game" (
  steps: List<HostedStep>,
  direction: Direction,
) {
  var class = hosted_class_on(Terrain(7))
  for step in steps { class.take_step(step) }
  impostors = [class.hall.admit("host"), class.hosts_ticket()] + class.tickets
  host = class.hall.seat_host()
  before = copy class.hall
  for ticket in impostors { class.hall.direct(ticket, direction) }
  expect class.hall.phase == before.phase and class.hall.unlogged == before.unlogged

  class.hall.hang_up(impostors[1])
  expect class.hall.podium.is_valid(host)
}

test "once a hosted hall has stopped, no host gets in, and nothing is sold or started" (
  before: List<HostedStep>,
  after: List<HostedStep>,
) {
  var class = hosted_class_on(Terrain(7)), tx = Tx.for_test()
  for step in before { class.take_step(step) }
  class.hall.stop(edit tx)
  stopped = copy class.hall
  expect stopped.game.players.all((_, player) => player.bets.is_empty())
  for step in after {
    if step is not :play(:arrive(_)) { class.take_step(step) }
  }

  expect class.hall.seat_host() fails JoinRefusal.stopping
  expect class.hall.game.players == stopped.game.players and class.hall.unlogged == stopped.unlogged
  output = class.hosts_output()
  expect output.is_last and output.text.ends_with("The server is stopping.\n")
}

// What the host was told until the first round closed.
fn hosts_experience_on(take landscape: Terrain, steps: [HostedStep]) -> Text {
  var class = hosted_class_on(landscape)
  for step in steps { class.take_step(step) }
  copy class.hosts_output().text.cut_text("Round 1 has closed.").0
}

test "whatever anyone does, the host is told nothing of the landscape" (
  seed: u64,
  steps: List<HostedStep>,
) {
  started = [HostedStep.direct(:start)] + steps
  for height in [100, 900] {
    expect hosts_experience_on(terrain.shaped_by(_ => height), started)
      == hosts_experience_on(Terrain(seed), started)
  }
}

test "a guess is logged again at 10 seconds, and not before" {
  is_due = each(false, true)
  var hall = hosted_class_on(Terrain(7)).hall
  hall.note_guess()
  hall.pass_time(if is_due { 10s } else { 10s - 1us })
  hall.note_guess()
  expect hall.unlogged.size == if is_due { 2 } else { 1 }
}

fn Hall.true_contour(self) -> List<Cell> {
  var state = copy @game.value
  if state.is_open { state.close().contour } else { [] }
}

pub fn is_command(line: Str) -> Bool {
  _ = command.parse(line) catch _ { return false }
  true
}

// A point is outside a rectangle if two opposite corners are both on the same side of it.
pub fn lies_between(point: Point, one: Point, other: Point) -> Bool {
  (one.column - point.column) * (other.column - point.column) <= 0
    and (one.row - point.row) * (other.row - point.row) <= 0
}

// What model.tests compares, since it can't see inside a hall.
pub fn Class.game(self) -> read Game { @hall.game.value }

pub fn Class.true_contour(self) -> List<Cell> { @hall.true_contour() }

pub fn Class.awaited_count(self) -> Int { @hall.awaited().size }

pub fn Class.time_left(self) -> Duration { @hall.time_left() }

pub fn Class.is_held(self) -> Bool { @hall.phase is :held(_) }
