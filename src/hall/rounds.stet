// Opens and closes rounds: on time, early once nobody is awaited, or at a stop.
part of hall

// Goes through the phases that have ended by `now`.
pub fn Hall.catch_up(edit self, edit tx: Tx, now: MonotonicTime) {
  claim @game.round > old @game.round or game.is_later_in_round(old @game, @game)

  @now = now
  while @phase.end() is some(end) and end <= now {
    invariant @game.round > old @game.round or game.is_later_in_round(old @game, @game)
    invariant leaves_clock_alone(old self, self)
    invariant if (old @phase) is :held(_) | :awaiting_host {
      @phase == old @phase and identical(@game, old @game)
    }

    match @phase {
      :waiting | :awaiting_host | :held(_) | :stopped => never
      :betting(closes_at) => {
        @enter(edit tx, :closing(closes_at))
        if now < closes_at { @announce(edit tx, report.warning(closes_at - now)) }
      }
      :closing(_) => @close_and_pause(edit tx)
      :paused(_) => {
        @open_next_round()
        if @seats.is_empty() { @enter(edit tx, :waiting) } else { @start_round(edit tx) }
      }
    }
  }
}

fn Hall.enter(edit self, edit tx: Tx, phase: Phase) {
  proved require not @is_hosted() or phase is not :waiting | :paused(_)

  @phase = phase
  tx.wake_all(phase_changed)
}

fn Hall.open_next_round(edit self) {
  @game.edit_value(state => state.open_next_round(random_terrain(), random_level()))
}

fn Hall.start_round(edit self, edit tx: Tx) {
  claim seats.same_tickets_are_valid(old @seats, @seats)

  @enter(edit tx, schedule.running(@now, @timing.round))
  @record(:opened(@game.level))
  @tell_status(edit tx)
}

fn Hall.close_round(edit self, edit tx: Tx) {
  claim not @game.is_open and game.settles_everyone(old @game, @game)
  claim seats.same_tickets_are_valid(old @seats, @seats)

  results = @game.edit_value(state => state.close())
  @finished.clear()
  @record(:closed)
  for name, settlement in results.settlements { @record(:settled(name, settlement)) }

  announcement = report.closing(@game.value, results.contour)
  scores = report.scores(@game.balances())
  for name in @seats.names() {
    outcome = report.settlement(results.settlements.get(name))
    @seats.tell(edit tx, name, [announcement, scores, outcome].join("\n"))
  }

  @podium.tell(edit tx, [announcement, scores].join("\n"))
}

fn Hall.close_and_pause(edit self, edit tx: Tx) {
  @close_round(edit tx)
  @enter(edit tx, if @is_hosted() { :awaiting_host } else { :paused(@now + @timing.pause) })
  @tell_status(edit tx)
}

// Closes the round if one is under way, and sends everyone away once they have their results.
pub fn Hall.stop(edit self, edit tx: Tx) {
  claim if (old @phase) is :waiting | :awaiting_host | :paused(_) | :stopped {
    identical(@game.value, old @game.value)
  } else {
    not @game.is_open and game.settles_everyone(old @game, @game)
  }

  if @phase.is_under_way() { @close_round(edit tx) }
  @enter(edit tx, :stopped)
  @announce(edit tx, report.stopping)
  for name in @seats.names() { @seats.dismiss(name) }
  @podium.dismiss()
}

// A round waits for whoever is here, and for whoever has a stake and has been cut off.
fn Hall.awaited(self) -> List<Text> {
  claim if result.is_empty() { @stakeholders_have_signed_off() }

  here = @seats.names().filter(name => not @finished.has(name))
  cut_off = @game.stakeholders().filter(name => {
    not @seats.has(name) and not @finished.has(name) and not @quitters.has(name)
  })

  here + cut_off
}

// With nobody here the round runs on, so that a lone player who's cut off can come back to it.
fn Hall.close_if_all_finished(edit self, edit tx: Tx) {
  claim if @game.is_open { identical(self, old self) }
  claim seats.same_tickets_are_valid(old @seats, @seats)

  // It never closes on a player who has a stake, until they've said `done` or `quit`.
  claim if old @game.is_open and not @game.is_open { (old self).stakeholders_have_signed_off() }

  if not @phase.is_running() or @seats.is_empty() { return }

  // Every line comes this way, so absent players are only counted once everyone here is done.
  if @seats.names().all(name => @finished.has(name)) and @awaited().is_empty() {
    @close_and_pause(edit tx)
  }
}

spec fn Hall.has_signed_off(self, name: Str) -> Bool { @finished.has(name) or @quitters.has(name) }

spec fn Hall.stakeholders_have_signed_off(self) -> Bool {
  every name, player in @game.players { not player.has_stake() or @has_signed_off(name) }
}
