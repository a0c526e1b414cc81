// The state that all connections share: the game, its clock, and who is playing it. This file has
// the rules that every change keeps, and the parts in hall/ make the changes.
part hall/hosting, hall/joining, hall/playing, hall/rounds, hall/secrecy

import codec
import sha256
import shared_state { Table, Tx, Visitor }
import tasks
import ./command { Command, HostKey, Join }
import ./game { Game }
import ./grid { Cell, Height, Point, Portion }
import ./journal
import ./outbox { Outbox }
import ./podium { HostTicket, Podium }
import ./report
import ./schedule { Phase, Timing }
import ./seats { Seats, Ticket }
import ./terrain { Terrain }

const levels: [Height] = [400, 450, 500, 550, 600]
pub const phase_changed = tasks.Notify.new()

pub type Hall {
  game: Frozen<Game>,  // Frozen, so that only the changes that edit it have to copy it.
  timing: Timing,
  host_key: HostKey? = none,
  pub readonly phase: Phase = :waiting,
  now: MonotonicTime,                 // The time of the change that's being made.
  keys: Table<Text, Text> = Table(),  // What each of the game's players shows to come back.
  seats: Seats = Seats(),
  podium: Podium = Podium(),
  finished: Set<Text> = Set(),          // The players who are ready for this round to close.
  quitters: Table<Text, ()> = Table(),  // Those who said `quit`, and haven't come back.
  unlogged: List<journal.Entry> = [],
  guess_logged_at: MonotonicTime? = none,  // When a wrong host's key was last logged.
}
  // Every player's name is guarded by a key.
  claim every name: Text { @keys.has(name) == @game.players.has(name) }

  // These are the phases that would start a round without the host.
  claim not @is_hosted() or @phase is not :waiting | :paused(_)

  // The next two are about the pub methods, which are the only ways into the hall, so each covers
  // the helpers that those call.

  // Only a line from the host or a stop interferes with a hosted game's clock. The claims on
  // `hear_host` say just what each of the host's commands may do to it.
  claim every pub method except [hear_host, stop] { leaves_clock_alone(old self, self) }

  // Nothing is bought, bet or settled on hold, or while a round has yet to be started. The host may
  // end that wait, by `start` or `resume`, and a stop settles a round that's on hold.
  claim every pub method except [hear_host, stop] {
    if (old @phase) is :held(_) | :awaiting_host { game.stands_still(old @game, @game) }
  }

  // A player keeps the key that they were given.
  claim every method {
    every name: Text {
      if (old @keys).has(name) and @keys.has(name) { @keys.get(name) == (old @keys).get(name) }
    }
  }

  // A connection that has lost its seat never gets it back, whoever has the name by then.
  claim every method { seats.revives_no_ticket(old @seats, @seats) }
  claim every method { podium.revives_no_ticket(old @podium, @podium) }

  // The host's key never changes, and only giving it makes a host.
  claim every method { @host_key == old @host_key }
  claim every method except [admit_host] {
    every ticket: HostTicket {
      if @podium.is_valid(ticket) { (old @podium).is_valid(ticket) }
    }
  }

  // Only a newcomer's arrival forgets a player.
  claim every method except [join, enroll, make_room] { forgets_nobody(old @game, @game) }

  // Nothing at all forgets a player who has paid.
  claim every method { game.keeps_payers(old @game, @game) }

  // Only a player's command costs coins.
  claim every method except [hear, answer, obey, probe, buy_shared, bet] {
    every name: Text { is_not_charged(old @game, @game, name) }
  }

  // Only a player's command says that a round needn't wait for them.
  claim every method except [hear, answer, obey, finish] {
    every name: Text {
      if @has_signed_off(name) { (old self).has_signed_off(name) }
    }
  }

  // The game's own claims are about its methods. These stop the hall from going round them, as by
  // putting back an earlier copy of the game. Only the clock or the host opens a round.
  claim every method except [catch_up, open_next_round, hear_host, start] {
    game.is_later_in_round(old @game, @game)
  }

// A clock that isn't running stays as it is. One that is keeps its deadline until the round closes.
spec fn leaves_clock_alone(was: Hall, now: Hall) -> Bool {
  not was.is_hosted() or now.phase == was.phase or match was.phase {
    :betting(deadline) | :closing(deadline) => {
      now.phase == :closing(deadline) or (now.phase is :awaiting_host and not now.game.is_open)
    }
    else => false
  }
}

spec fn forgets_nobody(was: Game, now: Game) -> Bool {
  every name, _ in was.players { now.players.has(name) }
}

spec fn is_not_charged(was: Game, now: Game, name: Str) -> Bool {
  if was.players.has(name) and now.players.has(name) {
    now.players[name].coins >= was.players[name].coins
  }
}

pub fn Hall.visit_tables(edit self, edit visitor: Visitor) {
  @keys.visit(edit visitor)
  @seats.visit_tables(edit visitor)
  @quitters.visit(edit visitor)
}

pub fn Hall.new(timing: Timing, take host_key: HostKey? = none) -> Hall {
  first_round = Game(random_terrain(), random_level())
  phase: Phase = if host_key is none { :waiting } else { :awaiting_host }
  Hall { game: Frozen.of(first_round), timing, host_key, phase, now: Clock.monotonic() }
}

fn random_terrain() -> Terrain { Terrain(Random.bytes(8).le64(0) else panic("8 bytes")) }

fn random_level() -> Height { levels[Random.below(levels.size)] }

fn Hall.announce(edit self, edit tx: Tx, message: Str) {
  @seats.tell_everyone(edit tx, message)
  @podium.tell(edit tx, message)
}

fn Hall.tell_status(edit self, edit tx: Tx) {
  claim seats.same_tickets_are_valid(old @seats, @seats)

  for name in @seats.names() { @seats.tell(edit tx, name, @status(name)) }
  @podium.tell(edit tx, @round_status())
}

fn Hall.round_status(self) -> Text { report.round_status(@game.value, @phase, @now) }

fn Hall.status(self, name: Str) -> Text { "{@round_status()} {report.purse(@game.players[name])}" }

fn Hall.record(edit self, take event: journal.Event) {
  @unlogged.push(journal.Entry { round: @game.round, event })
}

pub fn Hall.take_unlogged(edit self) -> List<journal.Entry> { replace(edit @unlogged, []) }

pub fn Hall.has_output(self, ticket: Ticket) -> Bool { @seats.has_output(ticket) }

pub fn Hall.take_output(edit self, ticket: Ticket) -> Outbox { @seats.take_output(ticket) }
