import clock { FakeRandom }

fn empty_hall() -> Hall { hall_on(Terrain(7)) }

fn hall_on(take landscape: Terrain) -> Hall {
  game = Frozen.of(Game(landscape, 500))
  Hall { game, timing: Timing { round: 3m, pause: 20s }, now: Clock.monotonic() }
}

fn Hall.admit(edit self, line: Str) -> Ticket {
  var tx = Tx.for_test()
  @join(edit tx, command.parse_join("join {line}"))
}

fn Hall.say(edit self, ticket: Ticket, line: Str) {
  var tx = Tx.for_test()
  @hear(edit tx, ticket, line)
}

fn Hall.hang_up(edit self, ticket: Ticket) {
  var tx = Tx.for_test()
  @leave(edit tx, ticket)
}

fn Hall.pass_time(edit self, time: Duration) {
  var tx = Tx.for_test()
  @catch_up(edit tx, @now + time)
}

test "a client that never reads is cut off, and doesn't fill the memory" {
  var hall = empty_hall()
  ann = hall.admit("ann")
  for _ in 0..400 { hall.say(ann, "map") }
  output = hall.take_output(ann)
  expect output.is_last and output.text.ends_with("You fell too far behind.\n")
  expect output.text.size < 257 << 10
}

type Who = Int where 0 <= it <= 2

type Question = map | shared | status | scores | help

type Step =
  | arrive(Who)
  | depart(Who)
  | quit(Who)
  | probe(Who, List<Point>)
  | bet(Who, List<Cell>)
  | shared(Who, offer: u8)
  | quote_part(Who, Point, Point)
  | buy_part(Who, Point, Point, offer: u8)
  | done(Who)
  | ask(Who, Question)
  | babble(Who, List<u8>)
  | wait(seconds: u8)

type HostQuestion = who | status | scores | help

type Direction = start | hold | resume | time(seconds: u8) | ask(HostQuestion)

type HostedStep = play(Step) | direct(Direction)

// A hall with three players, p0 to p2, and a host if it's hosted. It keeps each player's latest
// ticket, so a player who has left goes on trying a lapsed one.
data Class { hall: Hall, tickets: List<Ticket>, host: Ticket? = none }

fn class_in(take hall: Hall) -> Class {
  tickets = List.filled_by(3, who => hall.admit("p{who}"))
  Class { hall, tickets }
}

fn class_on(take landscape: Terrain) -> Class { class_in(hall_on(landscape)) }

// The host has yet to start the first round.
fn hosted_class_on(take landscape: Terrain) -> Class {
  var class = class_in(Hall { ..hall_on(landscape), host_key: "theodolite", phase: :awaiting_host })
  class.host = class.hall.seat_host()
  class
}

fn Hall.seat_host(edit self) -> Ticket {
  var tx = Tx.for_test()
  @admit_host(edit tx, "theodolite")
}

fn Class.hosts_ticket(self) -> Ticket { @host else panic("this class has no host") }

fn Class.say(edit self, who: Who, line: Str) { @hall.say(@tickets[who], line) }

// What a player or the host has been told since they last looked.
fn Class.output(edit self, who: Who) -> Outbox { @hall.take_output(@tickets[who]) }

fn Class.hosts_output(edit self) -> Outbox { @hall.take_output(@hosts_ticket()) }

fn Class.play(edit self, step: Step) {
  match step {
    :arrive(who) => @tickets[who] = @hall.admit("p{who} {@hall.keys.at("p{who}")}")
    :depart(who) => @hall.hang_up(@tickets[who])
    :quit(who) => {
      @say(who, "quit")
      @hall.hang_up(@tickets[who])
    }
    :probe(who, points) => @say(who, "probe {points.map(p => p.name()).join(" ")}")
    :bet(who, cells) => @say(who, "bet {cells.map(c => c.name()).join(" ")}")
    :shared(who, offer) => @say(who, "shared {offer}")
    :quote_part(who, one, other) => @say(who, "shared {one.name()} {other.name()}")
    :buy_part(who, one, other, offer) => @say(who, "shared {one.name()} {other.name()} {offer}")
    :done(who) => @say(who, "done")
    :ask(who, question) => @say(who, question.name)
    :babble(who, line) => @say(who, line.utf8_lossy())
    :wait(seconds) => @hall.pass_time(Duration.from_seconds(seconds))
  }
}

fn Hall.direct(edit self, ticket: Ticket, direction: Direction) {
  var tx = Tx.for_test()
  @hear_host(edit tx, ticket, match direction {
    :start => "start"
    :hold => "hold"
    :resume => "resume"
    :time(seconds) => "time {seconds}"
    :ask(question) => "{question.name}"
  })
}

fn Class.take_step(edit self, step: HostedStep) {
  match step {
    :play(move) => @play(move)
    :direct(direction) => @hall.direct(@hosts_ticket(), direction)
  }
}

// A plain model of the game, written from README.md and NOTES.md.
data Entrant {
  coins: Int = 150,
  points: Set<Point> = Set(),
  bets: Set<Cell> = Set(),
  is_here: Bool = true,
  is_done: Bool = false,
  has_paid: Bool = false,
  was_cut_off: Bool = false,  // Whether they last left without a `quit`.
}

data Model {
  entrants: List<Entrant>,
  is_open: Bool = true,
  seconds_left: Int? = 180,  // This is none while the game waits for a first player, or a `start`.
  is_hosted: Bool = false,
  is_held: Bool = false,
  warnings: Int = 0,
}

fn Entrant.buy(edit self, points: [Point], unit_price: Int, offer: Int) {
  price = Set.of(points).difference(@points).size * unit_price
  if price > min(@coins, offer) { return }
  @coins -= price
  if price > 0 { @has_paid = true }
  @points.extend(points)
}

fn Entrant.bet(edit self, cells: [Cell]) {
  price = Set.of(cells).difference(@bets).size * 5
  if price > @coins { return }
  @coins -= price
  if price > 0 { @has_paid = true }
  @bets.extend(cells)
}

fn Entrant.leave(edit self, was_cut_off: Bool) {
  if @is_here { @was_cut_off = was_cut_off }
  @is_here = false
}

// A point is outside a rectangle if two opposite corners are both on the same side of it.
fn lies_between(point: Point, one: Point, other: Point) -> Bool {
  (one.column - point.column) * (other.column - point.column) <= 0
    and (one.row - point.row) * (other.row - point.row) <= 0
}

fn Model.waiting_for(self) -> Int {
  present = @entrants.count(entrant => entrant.is_here and not entrant.is_done)
  missing = @entrants.filter(entrant => not entrant.is_here and entrant.was_cut_off)
  present
    + missing.count(entrant => entrant.points.size + entrant.bets.size > 0 and not entrant.is_done)
}

fn Model.take_step(edit self, step: Step, contour: [Cell]) {
  revealed = @entrants.flat_map(entrant => entrant.points.keys())
  match step {
    :arrive(who) => @entrants[who].is_here = true
    :depart(who) => @entrants[who].leave(was_cut_off: true)
    :quit(who) => @entrants[who].leave(was_cut_off: false)
    :probe(who, points) if @may_play(who) => @entrants[who].buy(points, 2, Int.max_value())
    :shared(who, offer) if @may_play(who) => @entrants[who].buy(revealed, 1, offer)
    :buy_part(who, one, other, offer) if @may_play(who) => {
      @entrants[who].buy(revealed.filter(point => lies_between(point, one, other)), 1, offer)
    }
    :bet(who, cells) if @may_play(who) => @entrants[who].bet(cells)
    :done(who) if @may_play(who) => @entrants[who].is_done = true
    :wait(seconds) if not @is_held and @seconds_left is some(left) => {
      if @is_open and left > 30 and 0 < left - seconds <= 30 { @warnings += 1 }
      @seconds_left = left - seconds
    }
    else => {}
  }

  if not @is_held { @move_on(contour) }
}

fn Model.move_on(edit self, contour: [Cell]) {
  present = @entrants.filter(entrant => entrant.is_here)
  is_time_up = @seconds_left is some(left) and left <= 0
  is_everyone_done = not present.is_empty() and @waiting_for() == 0
  if @is_open and (is_time_up or is_everyone_done) {
    @close(contour)
  } else if is_time_up {
    @open()
  }

  if @seconds_left is none and not present.is_empty() and not @is_hosted { @seconds_left = 180 }
}

fn Model.is_under_way(self) -> Bool { @is_open and @seconds_left is not none }

fn Model.may_play(self, who: Who) -> Bool {
  @is_under_way() and not @is_held and @entrants[who].is_here
}

fn Model.close(edit self, contour: [Cell]) {
  for edit entrant in @entrants {
    entrant.coins += 15 * contour.count(cell => entrant.bets.has(cell))
    entrant.bets.clear()
  }

  @is_open = false
  @seconds_left = if @is_hosted { none } else { 20 }
}

fn Model.open(edit self) {
  for edit entrant in @entrants {
    entrant = Entrant {
      coins: max(entrant.coins, 50),
      is_here: entrant.is_here,
      has_paid: entrant.has_paid,
    }
  }

  @is_open = true
  @seconds_left = none
}

fn Hall.true_contour(self) -> List<Cell> {
  var state = copy @game.value
  if state.is_open { state.close().contour } else { [] }
}

test "the hall agrees with a plain model" (steps: List<Step>) {
  var class = class_on(Terrain(7)), model = Model { entrants: List.filled(3, Entrant {}) }
  for step in steps {
    // The model reads no text, so it can't follow babble that happens to be a command.
    if step is :babble(_, line) and is_command(line.utf8_lossy()) { continue }
    model.take_step(step, class.hall.true_contour())
    class.play(step)
    class.hall.expect_like(model)
  }
}

fn Hall.expect_like(self, model: Model) {
  expect @game.is_open == model.is_open
  expect not model.is_open or @awaited().size == model.waiting_for()
  expect @phase.time_left(@now)
    == (model.seconds_left.map(left => Duration.from_seconds(left)) else forever)
  for who, entrant in model.entrants {
    player = @game.players["p{who}"]
    expect (player.coins, Set.of(player.survey.keys()), player.bets, player.has_paid)
      == (entrant.coins, entrant.points, entrant.bets, entrant.has_paid)
  }
}

fn is_command(line: Str) -> Bool {
  _ = command.parse(line) catch _ { return false }
  true
}

// What p0 and the log were told until the round closed, and what p0 had bought by then. If it did
// close, the last thing that p0 is told is the map that they can still draw.
data Experience { messages: List<Text>, log: List<journal.Entry>, survey: Map<Point, Height> }

fn experience_on(take landscape: Terrain, steps: [Step]) -> Experience {
  with Random = FakeRandom {} {  // So that every landscape's players get the same keys.
    var class = class_on(landscape), messages = List<Text>()
    for step in steps {
      class.play(step)
      messages.push(class.output(0).text.cut_text("Round 1 has closed.").0)
      if not class.hall.game.is_open { break }
    }

    class.play(:arrive(0))
    messages.push(class.reply_to(0, "map"))
    log = class.hall.unlogged.filter(entry => entry.event is not :settled(_, _))
    Experience { messages, log, survey: class.hall.game.players["p0"].survey }
  }
}

// Plays the steps again on landscapes that differ everywhere but at the points that p0 bought. Each
// other point is low in one of them and high in another, and each cell that those points don't
// decide is crossed in one and not in another.
fn expect_nothing_given_away(seed: u64, steps: [Step]) {
  real = experience_on(Terrain(seed), steps)
  for (even, odd) in [(100, 100), (900, 900), (100, 900)] {
    other = terrain.shaped_by(point => {
      real.survey.get(point) else (if (point.column + point.row) % 2 == 0 { even } else { odd })
    })

    expect experience_on(other, steps) == real
  }
}

test "whatever players do, one is told nothing of the points that they haven't bought" (
  seed: u64,
  steps: List<Step>,
) {
  expect_nothing_given_away(seed, steps)
}

test "no bet, map or other reply gives away any cell" {
  cell = each(grid.all_cells())
  [own, others, _, later] = cell.corners()
  questions: List<Step> = Question.all.map(question => Step.ask(0, question))
  steps: List<Step> = [:bet(0, [cell]), :bet(1, [cell]), :probe(1, [others]), :probe(0, [own])]
  ending: List<Step> = [
    :shared(0, 0),
    :shared(0, 1),
    :probe(2, [later]),
    :done(0),
    :arrive(0),
    :wait(150),
  ]
  expect_nothing_given_away(7, steps + questions + ending + questions + [:wait(30)])
}

test "a part gives away none of the shared map's heights outside it" (
  seed: u64,
  probed: List<Point>,
  one: Point,
  other: Point,
) {
  expect_nothing_given_away(seed, [
    :probe(1, probed),
    :quote_part(0, one, other),
    :buy_part(0, one, other, 0),
    :buy_part(0, one, other, 255),
  ])
}

fn Class.reply_to(edit self, who: Who, line: Str) -> Text {
  _ = @output(who)
  @say(who, line)
  @output(who).text
}

test "a part's quote is its price, and the line that it suggests buys just its new points" (
  probed: List<Point>,
  own: List<Point>,
  one: Point,
  other: Point,
) {
  var class = class_on(Terrain(7))
  for step in [Step.probe(1, probed), :probe(0, own)] { class.play(step) }
  before = copy class.hall.game.players["p0"]
  news = class.hall.game.players["p1"].survey.keys().filter(point => {
    lies_between(point, one, other) and not before.survey.has(point)
  })

  quote = class.reply_to(0, "shared {one.name()} {other.name()}")
  expect (quote == "That part has no points that are new to you.\n") == news.is_empty()
  line = quote.cut_text("To buy it: ").1 else return
  expect line.ends_with(" {news.size}\n")
  class.say(0, line)
  bought = if news.size <= before.coins { news } else { [] }
  after = class.hall.game.players["p0"]
  expect after.coins == before.coins - bought.size
  expect Set.of(after.survey.keys()) == Set.of(before.survey.keys() + bought)
}

test "a part's map is the whole shared map's, if its buyer has the points outside it" (
  probed: List<Point>,
  one: Point,
  other: Point,
) {
  var class = class_on(Terrain(7))
  class.play(:probe(2, probed))
  shared = class.hall.game.players["p2"].survey.keys()
  class.play(:probe(0, shared.filter(point => not lies_between(point, one, other))))
  part = class.reply_to(0, "shared {one.name()} {other.name()} 150").lines()
  whole = class.reply_to(1, "shared 150").lines()

  // The last line is the receipt.
  expect part.size == 23 and part[..22] == whole[..22]
}

fn Model.direct(edit self, direction: Direction, contour: [Cell]) {
  match direction {
    :start if not @is_under_way() and @entrants.any(entrant => entrant.is_here) => {
      if not @is_open { @open() }
      @seconds_left = 180
    }
    :hold if @is_under_way() => @is_held = true
    :resume => @is_held = false
    :time(seconds) if @is_under_way() and seconds >= 10 => @seconds_left = seconds
    else => {}
  }

  if not @is_held { @move_on(contour) }
}

test "a hosted hall agrees with the plain model" (steps: List<HostedStep>) {
  var class = hosted_class_on(Terrain(7)), warnings = 0
  var model = Model { entrants: List.filled(3, Entrant {}), seconds_left: none, is_hosted: true }
  for step in steps {
    match step {
      :play(:babble(_, line)) if is_command(line.utf8_lossy()) => continue
      :play(move) => model.take_step(move, class.hall.true_contour())
      :direct(direction) => model.direct(direction, class.hall.true_contour())
    }

    class.take_step(step)
    class.hall.expect_like(model)
    warnings += class.hosts_output().text.count("Betting closes in ")
    expect warnings == model.warnings and (class.hall.phase is :held(_)) == model.is_held
  }
}

test "neither a player's ticket nor a replaced host's directs the game" (
  steps: List<HostedStep>,
  direction: Direction,
) {
  var class = hosted_class_on(Terrain(7))
  for step in steps { class.take_step(step) }
  impostors = [class.hall.admit("host"), class.hosts_ticket()] + class.tickets
  host = class.hall.seat_host()
  before = copy class.hall
  for ticket in impostors { class.hall.direct(ticket, direction) }
  expect class.hall.phase == before.phase and class.hall.unlogged == before.unlogged

  class.hall.hang_up(impostors[1])
  expect class.hall.podium.is_valid(host)
}

test "once a hosted hall has stopped, no host gets in, and nothing is sold or started" (
  before: List<HostedStep>,
  after: List<HostedStep>,
) {
  var class = hosted_class_on(Terrain(7)), tx = Tx.for_test()
  for step in before { class.take_step(step) }
  class.hall.stop(edit tx)
  stopped = copy class.hall
  expect stopped.game.players.all((_, player) => player.bets.is_empty())
  for step in after {
    if step is not :play(:arrive(_)) { class.take_step(step) }
  }

  expect class.hall.seat_host() fails JoinRefusal.stopping
  expect class.hall.game.players == stopped.game.players and class.hall.unlogged == stopped.unlogged
  output = class.hosts_output()
  expect output.is_last and output.text.ends_with("The server is stopping.\n")
}

// What the host was told until the first round closed.
fn hosts_experience_on(take landscape: Terrain, steps: [HostedStep]) -> Text {
  var class = hosted_class_on(landscape)
  for step in steps { class.take_step(step) }
  copy class.hosts_output().text.cut_text("Round 1 has closed.").0
}

test "whatever anyone does, the host is told nothing of the landscape" (
  seed: u64,
  steps: List<HostedStep>,
) {
  started = [HostedStep.direct(:start)] + steps
  for height in [100, 900] {
    expect hosts_experience_on(terrain.shaped_by(_ => height), started)
      == hosts_experience_on(Terrain(seed), started)
  }
}

test "a guess is logged again at 10 seconds, and not before" {
  is_due = each(false, true)
  var hall = hosted_class_on(Terrain(7)).hall
  hall.note_guess()
  hall.pass_time(if is_due { 10s } else { 10s - 1us })
  hall.note_guess()
  expect hall.unlogged.size == if is_due { 2 } else { 1 }
}
