// All the words that players and the host are sent, apart from the map that chart.stet draws. None
// of these texts ends with a newline.
import ./chart
import ./command { Mistake }
import ./game { Game, Player, Receipt, Refusal, Settlement }
import ./grid { Cell, Height, Point, Portion }
import ./hall { HostRefusal, JoinRefusal }
import ./schedule { Phase }

const line_width = 78

pub const greeting = "Hidden Hill. To play, type: join NAME"
pub const not_now = "Refused: not now."
pub const wait_for_host = "Refused: wait for the host."
pub const held = "The host has put the round on hold."

// The last that a connection is sent.
pub const goodbye = "Goodbye."
pub const stopping = "The server is stopping."
pub const server_full = "The server is full."
pub const joined_elsewhere = "You've joined elsewhere."
pub const fell_behind = "You fell too far behind."
pub const silent_too_long = "You were silent for too long."
pub const line_too_long = "That line is too long."

const name_advice = "A name has 1 to {command.max_name_size} letters, digits, - or _."

pub table advice(mistake: Mistake) -> Str {
  :not_a_join            => "To play, type: join NAME"
  :bad_name              => name_advice
  :name_of_several_words => "A name is one word. Type: join NAME, or to come back: join NAME KEY"
  :not_a_command         => "That isn't a command. For the list, type: help"
  :bad_points            => "Name points from A1 to P10, as in: probe C4 H7"
  :bad_corners           => "Name two corners from A1 to P10, as in: shared A1 H5"
  :bad_offer             => "Give the most that you'll pay, as in: shared 20"
  :bad_cells             => "Name cells by their top left corners, A1 to O9, as in: bet C4 D4"
  :bad_seconds           => "Give 10 to 3600 seconds, as in: time 60"
}

pub table join_refusal(reason: JoinRefusal) -> Str {
  :name_taken => "That name is taken. If it's yours, type: join NAME KEY"
  :wrong_key  => "That isn't the key for that name."
  :full       => "The game is full."
  :stopping   => stopping
}

pub table host_refusal(reason: HostRefusal) -> Str {
  :wrong_key => "That isn't the host's key."
  :stopping  => stopping
}

fn coins(amount: Int) -> Text { amount.with_noun("coin", "coins") }

// Joins items into indented lines that fit a terminal.
fn listing(items: [Text]) -> Text {
  var lines = List<Text>(), line = ""
  for item in items {
    if line.size + 2 + item.size > line_width { lines.push(replace(edit line, "")) }
    line.add("  {item}")
  }

  lines.push(line)
  lines.join("\n")
}

pub fn welcome(name: Str, key: Str) -> Text {
  "Welcome, {name}. If you're cut off, come back with:\n  join {name} {key}\n\n{help()}\n"
}

pub fn welcome_back(name: Str) -> Text { "Welcome back, {name}." }

pub fn help() -> Text {
  """
    Somewhere on a hidden landscape runs a contour. Survey it, and bet on where.
      probe C4 H7   Buy spot heights, from A1 to P10, for {coins(game.probe_price)} each.
      map           Draw a map from the points that you've bought.
      shared        Price a map of everyone's points: {coins(game.shared_price)} for each new one.
      shared 20     Buy that map, if it costs no more than 20 coins.
      shared A1 H5  Price just the part of that map between two opposite corners.
      shared A1 H5 12
                    Buy that part, if it costs no more than 12 coins.
      bet C4 D4     Stake {coins(game.bet_price)} a cell. One that the contour crosses pays {game.payout}.
                    Cell C4 is the square whose top left corner is point C4.
      done          The round closes early once everyone has said this.
      status, scores, help, quit
    """
}

pub fn host_welcome() -> Text { "You are the host.\n{host_help()}\n" }

pub fn host_help() -> Text {
  """
    The host's commands:
      start         Open the next round, once a player is connected.
      hold          Stop the round's clock, and all buying and betting.
      resume        Restart the clock.
      time 60       Set the time left in this round, from 10 to 3600 seconds.
      who           See who is connected, and who the round is waiting for.
      status, scores, help, quit
    """
}

fn payment(receipt: Receipt, player: Player) -> Text {
  "You paid {coins(receipt.price)}, and have {player.coins}."
}

pub fn heights(points: Set<Point>, receipt: Receipt, player: Player) -> Text {
  readings = points.map(point => "{point.name()} is {player.survey[point]} m")
  "{listing(readings)}\n{payment(receipt, player)}"
}

pub fn bets_placed(receipt: Receipt, player: Player) -> Text {
  "{receipt.count.with_noun("new bet", "new bets")}. {payment(receipt, player)}"
}

pub fn map(player: Player, level: Height) -> Text {
  source = player.survey.size.with_noun("point", "points")
  drawing = chart.draw(player.survey, level, player.bets)
  "The {level} m contour, guessed from {source}:\n{drawing}"
}

pub fn quote(portion: Portion, terms: Receipt) -> Text {
  Receipt { count, price } = terms
  (subject, command) = match portion {
    :whole => ("The shared map", "shared {price}")
    :part(rectangle) => ("That part", "shared {rectangle.name()} {price}")
  }

  if count == 0 { return "{subject} has no points that are new to you." }
  news = count.with_noun("point", "points")
  "{subject} adds {news} to yours, for {coins(price)}. To buy it: {command}"
}

// The map is the buyer's own, even inside a part. Shading a part as the whole shared map has it
// would give away heights outside it, which they haven't bought.
pub fn shared_map(receipt: Receipt, player: Player, level: Height) -> Text {
  news = receipt.count.with_noun("new point", "new points")
  "{map(player, level)}\n{news}. {payment(receipt, player)}"
}

pub fn refusal(reason: Refusal, player: Player) -> Text {
  match reason {
    :cannot_pay(price) => "Refused: that costs {coins(price)}, and you have {player.coins}."
    :over_offer(:whole, price) => "Refused: the shared map now costs {coins(price)}."
    :over_offer(:part(_), price) => "Refused: that part now costs {coins(price)}."
    :round_closed => "Refused: this round has closed. The next one starts soon."
  }
}

// Rounds up, so that there's never "0:00 left" while bets are still taken.
fn minutes_and_seconds(time: Duration) -> Text {
  seconds = time.micros().ceil_div(1_000_000)
  "{seconds / 60}:{(seconds % 60).zero_pad(2)}"
}

pub fn round_status(state: Game, phase: Phase, now: MonotonicTime) -> Text {
  // The first round is ready from the outset, and each later one is made as it starts.
  next = if state.is_open { state.round } else { state.round + 1 }
  if phase is :awaiting_host { return "Round {next} starts when the host is ready." }

  time = minutes_and_seconds(phase.time_left(now))
  if not state.is_open { return "Round {next} starts in {time}." }
  if phase is :held(_) { return "Round {state.round} is on hold, with {time} left." }
  "Round {state.round}: find the {state.level} m contour. {time} left."
}

pub fn purse(player: Player) -> Text { "You have {coins(player.coins)}." }

pub fn finished(still_playing: Int) -> Text {
  if still_playing == 0 { return "Everyone is done." }
  "Waiting for {still_playing.with_noun("more player", "more players")}."
}

pub fn who(connected: [Text], awaited: [Text]) -> Text {
  "Connected: {roll(connected)}\nWaiting for: {roll(awaited)}"
}

fn roll(names: [Text]) -> Text {
  if names.is_empty() { "nobody" } else { names.sorted().join(", ") }
}

pub fn warning(time_left: Duration) -> Text {
  "Betting closes in {minutes_and_seconds(time_left)}."
}

pub fn clock_set(time_left: Duration) -> Text {
  "The host has set the clock to {minutes_and_seconds(time_left)}."
}

fn cell_listing(cells: [Cell]) -> Text { listing(cells.map(cell => cell.name())) }

pub fn closing(state: Game, contour: [Cell]) -> Text {
  heading = "Round {state.round} has closed. The {state.level} m contour ran through:"
  "{heading}\n{cell_listing(contour)}"
}

pub fn settlement(outcome: read Settlement?) -> Text {
  Settlement { won, lost, winnings } = outcome else return "You made no bets."
  var lines: List<Text> = []
  if not won.is_empty() { lines.push("You were right about:\n{cell_listing(won)}") }

  if not lost.is_empty() { lines.push("You were wrong about:\n{cell_listing(lost)}") }

  lines.push("Your bets paid {coins(winnings)}.")
  lines.join("\n")
}

// Players with the same number of coins share a place.
pub fn scores(balances: [(Text, Int)]) -> Text {
  ranked = balances.sorted_by(((name, balance)) => (-balance, name[..]))
  var lines: List<Text> = ["Scores:"], place = 1
  for i, (name, balance) in ranked {
    if i > 0 and balance != ranked[i - 1].1 { place = i + 1 }
    lines.push("{"{place}".pad_start(4)}. {name.pad_end(16)} {"{balance}".pad_start(5)}")
  }

  lines.join("\n")
}
