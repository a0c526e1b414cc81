// When rounds close and open.

const warning_time = 30s

pub data Timing { round: Duration, pause: Duration }

pub type Phase =
  | waiting        // A round is ready, and its clock starts when somebody is there to play it.
  | awaiting_host  // In a hosted game, this takes the place of `waiting` and `paused`.
  | betting(closes_at: MonotonicTime)
  | closing(closes_at: MonotonicTime)  // The last moments of betting, after the warning.
  | held(time_left: Duration)          // The host has stopped the round's clock.
  | paused(until: MonotonicTime)
  | stopped  // The server is shutting down, and no round follows.

// Sets a round's clock going. If it's already too late for a warning, there won't be one.
pub fn running(now: MonotonicTime, time_left: Duration) -> Phase {
  if time_left > warning_time { :betting(now + time_left) } else { :closing(now + time_left) }
}

pub fn Phase.is_running(self) -> Bool { self is :betting(_) | :closing(_) }

pub fn Phase.is_under_way(self) -> Bool { @is_running() or self is :held(_) }

// When the next phase is due, or none if it isn't the clock that will bring one on.
pub fn Phase.end(self) -> MonotonicTime? {
  match self {
    :waiting | :awaiting_host | :held(_) | :stopped => none
    :betting(closes_at) => closes_at - warning_time
    :closing(closes_at) => closes_at
    :paused(until) => until
  }
}

// How long it is until betting closes, or during a pause, until it opens again.
pub fn Phase.time_left(self, now: MonotonicTime) -> Duration {
  match self {
    :waiting | :awaiting_host | :stopped => forever
    :betting(time) | :closing(time) | :paused(time) => time - now
    :held(time_left) => time_left
  }
}
