// The rules of the game: who has which coins, points and bets. Nothing here uses a port.
import ./grid { Cell, Height, Point }
import ./terrain { Terrain }

pub const starting_coins = 150
pub const probe_price = 2
pub const shared_price = 1  // For each point of the shared map that's new to its buyer.
pub const stake = 5

// What a winning bet returns. A contour crosses about 27% of the cells, so guessing loses money.
pub const payout = 15

// Nobody begins a round with less than this, so that one bad round doesn't end their game.
pub const allowance = 50

pub type Player {
  pub readonly coins: Int,
  pub readonly survey: Map<Point, Height> = Map(),  // The points that they've bought in this round.
  pub readonly bets: Set<Cell> = Set(),             // The bets that have yet to be settled.
}
  claim @coins >= 0

pub type Game {
  terrain: Terrain,
  pub readonly round: Int = 1,
  pub readonly level: Height,
  pub readonly is_open: Bool = true,
  pub readonly players: Map<Text, Player> = Map(),
}
  // Every height that a player holds is the true one.
  claim every _, player in @players { is_true_to(player.survey, @terrain) }

  // No bet outlasts its round.
  claim @is_open or every _, player in @players { player.bets.is_empty() }

spec fn is_true_to(survey: Map<Point, Height>, terrain: Terrain) -> Bool {
  every point, height in survey { height == terrain.height_at(point) }
}

pub type Refusal = cannot_pay(price: Int) | over_offer(price: Int) | round_closed

// How many new things a player got, and what they paid for them all.
pub data Receipt { count: Int, price: Int }

// What became of one player's bets.
pub data Settlement { won: Set<Cell>, lost: Set<Cell>, winnings: Int }

// Players who made no bets have no settlement.
pub data Results { contour: List<Cell>, settlements: Map<Text, Settlement> }

pub fn Game.new(take terrain: Terrain, level: Height) -> Game { Game { terrain, level } }

pub fn Game.add_player(edit self, name: Str) {
  require not @players.has(name)

  @players[name] = Player { coins: starting_coins }
}

// Whether a player has nothing at stake in this round.
pub fn Player.is_idle(self) -> Bool { @survey.is_empty() and @bets.is_empty() }

pub fn Game.remove_player(edit self, name: Str) {
  require @players.has(name) and @players[name].is_idle()

  @players.swap_remove(name)
}

// Buys the heights of points. Those that the player already has are free.
pub fn Game.probe(edit self, name: Str, points: Set<Point>) -> Receipt fails Refusal {
  require @players.has(name)

  if not @is_open { fail Refusal.round_closed }
  @players[name].buy(points, probe_price, @terrain)
}

// The points that anyone has bought in this round.
fn Game.shared_points(self) -> Set<Point> {
  Set.of(grid.all_points().filter(point => @players.any((_, player) => player.survey.has(point))))
}

// What the shared map would give and cost a player now.
pub fn Game.quote_shared(self, name: Str) -> Receipt fails Refusal {
  require @players.has(name)

  if not @is_open { fail Refusal.round_closed }
  @players[name].quote(@shared_points(), shared_price)
}

// Reveals the shared map's points to a player. Its price rises as others probe, so the player says
// the most that they'll pay.
pub fn Game.buy_shared(edit self, name: Str, offer: Int) -> Receipt fails Refusal {
  require @players.has(name)

  price = @quote_shared(name).price
  if price > offer { fail Refusal.over_offer(price) }
  points = @shared_points()
  @players[name].buy(points, shared_price, @terrain)
}

fn Player.quote(self, points: Set<Point>, unit_price: Int) -> Receipt {
  count = points.count(point => not @survey.has(point))
  Receipt { count, price: count * unit_price }
}

fn Player.buy(edit self, points: Set<Point>, unit_price: Int, terrain: Terrain) -> Receipt {
  receipt = @quote(points, unit_price)
  @pay(receipt.price)
  for point in points { @survey[point] = terrain.height_at(point) }
  receipt
}

// Places a bet on each cell that the player hasn't already bet on.
pub fn Game.bet(edit self, name: Str, cells: Set<Cell>) -> Receipt fails Refusal {
  require @players.has(name)

  if not @is_open { fail Refusal.round_closed }
  edit player = @players[name]
  count = cells.count(cell => not player.bets.has(cell))
  price = count * stake
  player.pay(price)
  player.bets.add_all(cells)
  Receipt { count, price }
}

fn Player.pay(edit self, price: Int) fails Refusal {
  if price > @coins { fail Refusal.cannot_pay(price) }
  @coins -= price
}

// Closes the round, and settles every bet against the true surface.
pub fn Game.close(edit self) -> Results {
  require @is_open

  var settlements = Map<Text, Settlement>()
  for name, edit player in @players {
    if not player.bets.is_empty() { settlements[name] = player.settle(@terrain, @level) }
  }

  @is_open = false
  Results { contour: @terrain.contour(@level), settlements }
}

fn Player.settle(edit self, terrain: Terrain, level: Height) -> Settlement {
  won = @bets.filter(cell => terrain.is_crossed(cell, level))
  lost = @bets.difference(won)
  winnings = won.size * payout
  @coins += winnings
  @bets.clear()
  Settlement { won, lost, winnings }
}

pub fn Game.open_next_round(edit self, take terrain: Terrain, level: Height) {
  require not @is_open

  for _, edit player in @players { player = Player { coins: max(player.coins, allowance) } }
  @terrain = terrain
  @level = level
  @round += 1
  @is_open = true
}
