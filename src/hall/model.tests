// A plain model of the game, written from README.md and NOTES.md, and generated play that compares
// the hall with it. It isn't a part of the hall, so it can't share any of the hall's code.
import ../grid { Cell, Point }
import ../hall {
  Class, Direction, HostedStep, Step, Who, class_on, hosted_class_on, is_command, lies_between,
}
import ../terrain { Terrain }

data Entrant {
  coins: Int = 150,
  points: Set<Point> = Set(),
  bets: Set<Cell> = Set(),
  is_here: Bool = true,
  is_done: Bool = false,
  has_paid: Bool = false,
  was_cut_off: Bool = false,  // Whether they last left without a `quit`.
}

data Model {
  entrants: List<Entrant>,
  is_open: Bool = true,
  seconds_left: Int? = 180,  // This is none while the game waits for a first player, or a `start`.
  is_hosted: Bool = false,
  is_held: Bool = false,
  warnings: Int = 0,
}

fn Entrant.buy(edit self, points: [Point], unit_price: Int, offer: Int) {
  price = Set.of(points).difference(@points).size * unit_price
  if price > min(@coins, offer) { return }
  @coins -= price
  if price > 0 { @has_paid = true }
  @points.extend(points)
}

fn Entrant.bet(edit self, cells: [Cell]) {
  price = Set.of(cells).difference(@bets).size * 5
  if price > @coins { return }
  @coins -= price
  if price > 0 { @has_paid = true }
  @bets.extend(cells)
}

fn Entrant.leave(edit self, was_cut_off: Bool) {
  if @is_here { @was_cut_off = was_cut_off }
  @is_here = false
}

fn Model.waiting_for(self) -> Int {
  present = @entrants.count(entrant => entrant.is_here and not entrant.is_done)
  missing = @entrants.filter(entrant => not entrant.is_here and entrant.was_cut_off)
  present
    + missing.count(entrant => entrant.points.size + entrant.bets.size > 0 and not entrant.is_done)
}

fn Model.take_step(edit self, step: Step, contour: [Cell]) {
  revealed = @entrants.flat_map(entrant => entrant.points.keys())
  match step {
    :arrive(who) => @entrants[who].is_here = true
    :depart(who) => @entrants[who].leave(was_cut_off: true)
    :quit(who) => @entrants[who].leave(was_cut_off: false)
    :probe(who, points) if @may_play(who) => @entrants[who].buy(points, 2, Int.max_value())
    :shared(who, offer) if @may_play(who) => @entrants[who].buy(revealed, 1, offer)
    :buy_part(who, one, other, offer) if @may_play(who) => {
      @entrants[who].buy(revealed.filter(point => lies_between(point, one, other)), 1, offer)
    }
    :bet(who, cells) if @may_play(who) => @entrants[who].bet(cells)
    :done(who) if @may_play(who) => @entrants[who].is_done = true
    :wait(seconds) if not @is_held and @seconds_left is some(left) => {
      if @is_open and left > 30 and 0 < left - seconds <= 30 { @warnings += 1 }
      @seconds_left = left - seconds
    }
    else => {}
  }

  if not @is_held { @move_on(contour) }
}

fn Model.direct(edit self, direction: Direction, contour: [Cell]) {
  match direction {
    :start if not @is_under_way() and @entrants.any(entrant => entrant.is_here) => {
      if not @is_open { @open() }
      @seconds_left = 180
    }
    :hold if @is_under_way() => @is_held = true
    :resume => @is_held = false
    :time(seconds) if @is_under_way() and seconds >= 10 => @seconds_left = seconds
    else => {}
  }

  if not @is_held { @move_on(contour) }
}

fn Model.move_on(edit self, contour: [Cell]) {
  present = @entrants.filter(entrant => entrant.is_here)
  is_time_up = @seconds_left is some(left) and left <= 0
  is_everyone_done = not present.is_empty() and @waiting_for() == 0
  if @is_open and (is_time_up or is_everyone_done) {
    @close(contour)
  } else if is_time_up {
    @open()
  }

  if @seconds_left is none and not present.is_empty() and not @is_hosted { @seconds_left = 180 }
}

fn Model.is_under_way(self) -> Bool { @is_open and @seconds_left is not none }

fn Model.may_play(self, who: Who) -> Bool {
  @is_under_way() and not @is_held and @entrants[who].is_here
}

fn Model.close(edit self, contour: [Cell]) {
  for edit entrant in @entrants {
    entrant.coins += 15 * contour.count(cell => entrant.bets.has(cell))
    entrant.bets.clear()
  }

  @is_open = false
  @seconds_left = if @is_hosted { none } else { 20 }
}

fn Model.open(edit self) {
  for edit entrant in @entrants {
    entrant = Entrant {
      coins: max(entrant.coins, 50),
      is_here: entrant.is_here,
      has_paid: entrant.has_paid,
    }
  }

  @is_open = true
  @seconds_left = none
}

fn expect_alike(class: Class, model: Model) {
  expect class.game().is_open == model.is_open
  expect not model.is_open or class.awaited_count() == model.waiting_for()
  expect class.time_left()
    == (model.seconds_left.map(left => Duration.from_seconds(left)) else forever)
  for who, entrant in model.entrants {
    player = class.game().players["p{who}"]
    expect (player.coins, Set.of(player.survey.keys()), player.bets, player.has_paid)
      == (entrant.coins, entrant.points, entrant.bets, entrant.has_paid)
  }
}

test "the hall agrees with a plain model" (steps: List<Step>) {
  var class = class_on(Terrain(7)), model = Model { entrants: List.filled(3, Entrant {}) }
  for step in steps {
    // The model reads no text, so it can't follow babble that happens to be a command.
    if step is :babble(_, line) and is_command(line.utf8_lossy()) { continue }
    model.take_step(step, class.true_contour())
    class.play(step)
    expect_alike(class, model)
  }
}

test "a hosted hall agrees with the plain model" (steps: List<HostedStep>) {
  var class = hosted_class_on(Terrain(7)), warnings = 0
  var model = Model { entrants: List.filled(3, Entrant {}), seconds_left: none, is_hosted: true }
  for step in steps {
    match step {
      :play(:babble(_, line)) if is_command(line.utf8_lossy()) => continue
      :play(move) => model.take_step(move, class.true_contour())
      :direct(direction) => model.direct(direction, class.true_contour())
    }

    class.take_step(step)
    expect_alike(class, model)
    warnings += class.hosts_output().text.count("Betting closes in ")
    expect warnings == model.warnings and class.is_held() == model.is_held
  }
}
