// What the host of a hosted game can do. The host has a seat apart from the players', and no place
// in the game.
part of hall

const guess_log_interval = 10s

pub fn Hall.is_hosted(self) -> Bool { @host_key is not none }

pub type HostRefusal = wrong_key | stopping

// The only way to get the host's ticket. An earlier host's then lapses.
pub fn Hall.admit_host(edit self, edit tx: Tx, word: Str) -> HostTicket fails HostRefusal {
  claim succeeds == (@host_key is some(key) and key == word and @phase is not :stopped)
  claim if succeeds {
    @podium.is_valid(result) and every ticket: HostTicket {
      if (old @podium).is_valid(ticket) { @podium.has_lapsed(ticket) }
    }
  } else {
    identical(self, old self)
  }

  // The host isn't a player.
  claim identical(self, Hall { ..old self, podium: @podium })

  if @phase is :stopped { fail HostRefusal.stopping }
  is_right = @host_key is some(key) and sha256.constant_time_eq(key, word)
  if not is_right { fail HostRefusal.wrong_key }

  ticket = @podium.sit(edit tx)
  @podium.tell(edit tx, report.host_welcome())
  @podium.tell(edit tx, @round_status())
  ticket
}

// Logs that somebody gave a wrong host's key, unless that would flood the log. This has to be a
// change of its own, since the one that refused them was undone.
pub fn Hall.note_guess(edit self) {
  // It changes nothing that could keep the host out.
  claim identical(self, Hall { ..old self, guess_logged_at: @guess_logged_at, unlogged: @unlogged })

  if @guess_logged_at is some(last) and @now - last < guess_log_interval { return }
  @guess_logged_at = @now
  @record(:wrong_host_key)
}

pub fn Hall.leave_podium(edit self, ticket: HostTicket) {
  claim identical(self, Hall { ..old self, podium: @podium })

  @podium.leave(ticket)
}

pub fn Hall.has_host_output(self, ticket: HostTicket) -> Bool { @podium.has_output(ticket) }

pub fn Hall.take_host_output(edit self, ticket: HostTicket) -> Outbox {
  @podium.take_output(ticket)
}

// Answers a line from the host.
pub fn Hall.hear_host(edit self, edit tx: Tx, ticket: HostTicket, line: [u8]) {
  claim if not (old @podium).is_valid(ticket) { identical(self, old self) }

  // As for the hall's other methods, except that the host may open a round once the last has
  // closed.
  claim game.is_later_in_round(old @game, @game)
    or (not old @game.is_open and @game.round == old @game.round + 1)

  // Each command that comes at the right moment is obeyed.
  claim if (old @podium).is_valid(ticket) and command.parse_host(line) returns order {
    match order {
      :start if (old @phase) is :awaiting_host and not @seats.is_empty() => @phase.is_running()
      :hold if (old @phase).is_running() => @phase is :held(_)
      :resume => @phase is not :held(_)
      :time(seconds) if (old @phase).is_under_way() => @has_left(Duration.from_seconds(seconds))
      else => true
    }
  }

  // While a round stays under way, the host changes nothing in the game. Only `time` changes the
  // time left, and nothing cuts it to under 10 seconds.
  claim if (old @phase).is_under_way() and @phase.is_under_way() {
    identical(@game.value, old @game.value)
      and (@has_left((old self).time_left())
        or (command.parse_host(line) returns order
          and order is :time(seconds)
          and Duration.from_seconds(seconds) >= 10s
          and @has_left(Duration.from_seconds(seconds))))
  }

  // Only `resume` ends a hold, and it closes the round only if nobody with a stake is still
  // playing.
  claim if (old @phase) is :held(_) and @phase is not :held(_) {
    command.parse_host(line) returns order and order is :resume
  }

  claim if (old @phase).is_under_way() and not @phase.is_under_way() {
    (old @phase) is :held(_)
      and game.is_later_in_round(old @game, @game)
      and (old self).stakeholders_have_signed_off()
  }

  // At any other time, all that the host can do is to start a round, which needs a player.
  claim if not (old @phase).is_under_way() {
    (@phase == old @phase and identical(@game.value, old @game.value))
      or (command.parse_host(line) returns order
        and order is :start
        and not @seats.is_empty()
        and @phase.is_running()
        and @game.is_open
        and @has_left(@timing.round))
  }

  // Until the round closes, the host is told only an answer, a notice about the clock, or what was
  // wrong with their line.
  claim before Podium.tell(_, _, message) { Game.close called or is_fit_for_host(message) }

  if not @podium.is_valid(ticket) { return }
  order = command.parse_host(line) catch mistake {
    return @podium.tell(edit tx, report.advice(mistake))
  }

  match order {
    :start if @phase is :awaiting_host and not @seats.is_empty() => @start(edit tx)
    :hold if @phase.is_running() => @hold(edit tx)
    :resume if @phase is :held(_) => @resume(edit tx)
    :time(seconds) if @phase.is_under_way() => @set_clock(edit tx, seconds)
    else => @podium.tell(edit tx, @answer_host(order))
  }

  if order is :quit { @podium.dismiss() }
}

spec fn is_fit_for_host(message: Str) -> Bool {
  Hall.answer_host returned message
    or Hall.round_status returned message
    or report.clock_set returned message
    or message == report.held
    or any command.parse_host(_) failed mistake { report.advice(mistake) == message }
}

// Whether a round is under way, with just that long to run.
spec fn Hall.has_left(self, time: Duration) -> Bool {
  match @phase {
    :held(time_left) => time_left == time
    :betting(closes_at) | :closing(closes_at) => closes_at == @now + time
    else => false
  }
}

// Answers a command that leaves the round as it is. secrecy.stet proves that this gives no height
// away, so put anything new that the host is told in here.
fn Hall.answer_host(self, order: command.HostCommand) -> Text {
  match order {
    :start | :hold | :resume | :time(_) => report.not_now
    :who => report.who(@seats.names(), if @phase.is_under_way() { @awaited() } else { [] })
    :status => @round_status()
    :scores => report.scores(@game.balances())
    :help => report.host_help()
    :quit => report.goodbye
  }
}

fn Hall.start(edit self, edit tx: Tx) {
  claim @game.is_open and @phase.is_running() and @has_left(@timing.round)
  claim if old @game.is_open {
    identical(@game, old @game)
  } else {
    @game.round == old @game.round + 1
  }

  if not @game.is_open { @open_next_round() }
  @record(:host_started)
  @start_round(edit tx)
}

fn Hall.time_left(self) -> Duration { @phase.time_left(@now) }

fn Hall.hold(edit self, edit tx: Tx) {
  @enter(edit tx, :held(@time_left()))
  @record(:host_held)
  @announce(edit tx, report.held)
}

fn Hall.resume(edit self, edit tx: Tx) {
  claim @phase.is_running() or @phase is :awaiting_host | :paused(_)
  claim if not @phase.is_running() { (old self).stakeholders_have_signed_off() }

  @enter(edit tx, schedule.running(@now, @time_left()))
  @record(:host_resumed)
  @tell_status(edit tx)
  @close_if_all_finished(edit tx)
}

fn Hall.set_clock(edit self, edit tx: Tx, seconds: command.Seconds) {
  time_left = Duration.from_seconds(seconds)
  @enter(
    edit tx,
    if @phase is :held(_) { :held(time_left) } else { schedule.running(@now, time_left) },
  )
  @record(:host_set_clock(seconds))
  @announce(edit tx, report.clock_set(time_left))
}
