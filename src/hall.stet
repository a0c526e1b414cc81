// The state that all connections share: the game, who is here, and what they have yet to be sent.
import shared_state { SharedState, Table, Tx, Visitor }
import tasks
import ./command { Command, Name }
import ./game { Game }
import ./grid { Cell, Height, Point }
import ./journal
import ./report
import ./schedule { Phase, Timing }
import ./terrain { Terrain }

const max_outbox_size = 256 << 10  // A client that falls further behind than this is disconnected.
const levels: [Height] = [400, 450, 500, 550, 600]
const output_added = tasks.Notify.new()
const phase_changed = tasks.Notify.new()

pub shared port Venue = SharedState<Hall>

// What a client has yet to be sent. If `is_last` is set, its connection ends after that.
pub data Outbox { text: Text = "", is_last: Bool = false }

pub type Hall {
  game: Frozen<Game>,  // Frozen, so that only the changes that edit it have to copy it.
  timing: Timing,
  phase: Phase = :waiting,
  now: MonotonicTime,  // The time of the change that's being made.
  outboxes: Table<Text, Outbox> = Table(),
  unlogged: List<journal.Entry> = [],
}

fn Hall.visit_tables(edit self, edit visitor: Visitor) { @outboxes.visit(edit visitor) }

pub fn new(timing: Timing) -> SharedState<Hall> {
  first_round = Game(random_terrain(), random_level())
  shared_state.new(
    Hall { game: Frozen.of(first_round), timing, now: Clock.monotonic() },
    Hall.visit_tables,
  )
}

fn random_terrain() -> Terrain { Terrain(Random.bytes(8).le64(0) else panic("8 bytes")) }

fn random_level() -> Height { levels[Random.below(levels.size)] }

// Makes a change that may affect the game, and logs what it did once it has been committed.
pub fn change<E>(action: pure fn(edit Hall, edit Tx) fails E) fails E {
  entries = shared_state.change(Venue, (hall, tx) => {
    // This comes first so that a late bet is refused even if `keep_time` hasn't woken yet.
    hall.catch_up(edit tx, Clock.monotonic())
    action(edit hall, edit tx)
    replace(edit hall.unlogged, [])
  })

  for entry in entries { journal.log(entry) }
}

// Moves the rounds along while nobody is typing.
pub fn keep_time() {
  while not tasks.is_canceled() {
    phase = shared_state.read(Venue, hall => hall.phase)
    timeout = if phase.end() is some(end) { end - Clock.monotonic() } else { forever }
    _ = phase_changed.wait_until(
      timeout,
      () => shared_state.read(Venue, hall => hall.phase != phase),
    )
    change((_, _) => {})
  }
}

// Goes through the phases that have ended by `now`.
fn Hall.catch_up(edit self, edit tx: Tx, now: MonotonicTime) {
  @now = now
  while @phase.end() is some(end) and end <= now {
    match @phase {
      :waiting => never
      :betting(closes_at) => {
        @enter(edit tx, :closing(closes_at))
        if now < closes_at { @tell_everyone(edit tx, report.warning(closes_at - now)) }
      }
      :closing(_) => @close_round(edit tx)
      :paused(_) => {
        @game.edit_value(state => state.open_next_round(random_terrain(), random_level()))
        if @outboxes.is_empty() { @enter(edit tx, :waiting) } else { @start_round(edit tx) }
      }
    }
  }
}

fn Hall.enter(edit self, edit tx: Tx, phase: Phase) {
  @phase = phase
  tx.wake_all(phase_changed)
}

fn Hall.start_round(edit self, edit tx: Tx) {
  @enter(edit tx, @timing.start_round(@now))
  @record(:opened(@game.level))
  for name in @outboxes.keys() { @tell(edit tx, name, @status(name)) }
}

fn Hall.close_round(edit self, edit tx: Tx) {
  results = @game.edit_value(state => state.close())
  @enter(edit tx, :paused(@now + @timing.pause))
  @record(:closed)
  for name, settlement in results.settlements { @record(:settled(name, settlement)) }

  announcement = report.closing(@game.value, results.contour)
  scores = report.scores(@game.value)
  for name in @outboxes.keys() {
    outcome = report.settlement(results.settlements.get(name))
    @tell(edit tx, name, [announcement, outcome, scores, @status(name)].join("\n"))
  }
}

fn Hall.status(self, name: Str) -> Text {
  report.status(@game.value, @game.players[name], @phase.time_left(@now))
}

fn Hall.record(edit self, take event: journal.Event) {
  @unlogged.push(journal.Entry { round: @game.round, event })
}

// What wakes a player's connection when there's something to send.
pub fn doorbell(name: Str) -> tasks.Notify { output_added.derive_from_text(name) }

pub type JoinRefusal = name_taken

pub fn Hall.join(edit self, edit tx: Tx, name: Name) fails JoinRefusal {
  if @game.players.has(name) { fail JoinRefusal.name_taken }
  @game.edit_value(state => state.add_player(name))
  @outboxes.put(name, Outbox {})
  @tell(edit tx, name, "Welcome, {name}.")
  if @phase is :waiting { @start_round(edit tx) } else { @tell(edit tx, name, @status(name)) }
}

pub fn Hall.leave(edit self, name: Str) { @outboxes.remove(name) }

pub fn Hall.obey(edit self, edit tx: Tx, name: Str, order: Command) {
  reply = match order {
    :probe(points) => @probe(name, points)
    :bet(cells) => @bet(name, cells)
    :map => report.map(@game.players[name], @game.level)
    :status => @status(name)
    :scores => report.scores(@game.value)
    :quit => "Goodbye."
  } catch reason {
    report.refusal(reason, @game.players[name])
  }

  @tell(edit tx, name, reply)
  if order is :quit { @outboxes.at_to_edit(name).is_last = true }
}

fn Hall.probe(edit self, name: Str, points: Set<Point>) -> Text {
  receipt = @game.edit_value(state => state.probe(name, points))
  if receipt.count > 0 { @record(:probed(name, receipt)) }
  report.heights(points, receipt, @game.players[name])
}

fn Hall.bet(edit self, name: Str, cells: Set<Cell>) -> Text {
  receipt = @game.edit_value(state => state.bet(name, cells))
  if receipt.count > 0 { @record(:bet(name, receipt)) }
  report.bets_placed(receipt, @game.players[name])
}

pub fn Hall.has_output(self, name: Str) -> Bool { @outboxes.at(name).text != "" }

pub fn Hall.take_output(edit self, name: Str) -> Outbox {
  replace(edit @outboxes.at_to_edit(name), Outbox {})
}

// Replies and notices share one outbox, so that a player reads them in the order they happened.
pub fn Hall.tell(edit self, edit tx: Tx, name: Str, message: Str) {
  edit outbox = @outboxes.at_to_edit(name)
  if outbox.is_last { return }
  outbox.is_last = outbox.text.size + message.size > max_outbox_size
  outbox.text.add(if outbox.is_last { "You fell too far behind.\n" } else { "{message}\n" })
  tx.wake_all(doorbell(name))
}

fn Hall.tell_everyone(edit self, edit tx: Tx, message: Str) {
  for name in @outboxes.keys() { @tell(edit tx, name, message) }
}
