// Keeps the one hall that all connections share, moves it along with the clock, and logs what it
// does. This is apart from the hall so that it too can only call the hall's pub methods.
import net { Signal }
import shared_state { SharedState, Tx }
import tasks
import ./command { HostKey }
import ./hall { Hall }
import ./journal
import ./schedule { Timing }

pub shared port Venue = SharedState<Hall>

pub fn new(timing: Timing, take host_key: HostKey? = none) -> SharedState<Hall> {
  shared_state.new(Hall(timing, host_key), Hall.visit_tables)
}

// Makes a change that may affect the game, and logs what it did once it has been committed.
pub fn change<R: Owned, E>(action: fn(edit Hall, edit Tx) -> R fails E) -> R fails E {
  (answer, entries) = shared_state.change(Venue, (state, tx) => {
    // This comes first so that a late bet is refused even if `keep_time` hasn't woken yet.
    state.catch_up(edit tx, Clock.monotonic())
    outcome = action(edit state, edit tx)
    (outcome, state.take_unlogged())
  })

  for entry in entries { journal.log(entry) }
  answer
}

// Runs the game until Ctrl-C or SIGTERM, and then ends it. If nobody is connected, the listener may
// cancel this before it sees the signal, and absent players' bets still have to be settled.
pub fn run() {
  _ = tasks.cancel_when(() => Signal.wait_for_term(), keep_time)
  change((state, tx) => state.stop(edit tx))
}

// Moves the rounds along while nobody is typing.
fn keep_time() {
  while not tasks.is_canceled() {
    phase = shared_state.read(Venue, state => state.phase)
    timeout = if phase.end() is some(end) { end - Clock.monotonic() } else { forever }
    _ = hall.phase_changed.wait_until(
      timeout,
      () => shared_state.read(Venue, state => state.phase != phase),
    )
    change((_, _) => {})
  }
}
