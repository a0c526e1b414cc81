// The rules of the game: who has which coins, points and bets. Nothing here uses a port.
import ./grid { Cell, Height, Point }
import ./terrain { Terrain }

pub const starting_coins = 150
pub const probe_price = 2
pub const stake = 5

pub type Player {
  pub readonly coins: Int,
  pub readonly survey: Map<Point, Height> = Map(),  // The points that they've bought in this round.
  pub readonly bets: Set<Cell> = Set(),             // The bets that have yet to be settled.
}
  claim @coins >= 0

pub type Game {
  terrain: Terrain,
  pub readonly round: Int = 1,
  pub readonly level: Height,
  pub readonly players: Map<Text, Player> = Map(),
}
  // Every height that a player holds is the true one.
  claim every _, player in @players { is_true_to(player.survey, @terrain) }

spec fn is_true_to(survey: Map<Point, Height>, terrain: Terrain) -> Bool {
  every point, height in survey { height == terrain.height_at(point) }
}

pub type Refusal = cannot_pay(price: Int)

// How many new things a player got, and what they paid for them all.
pub data Receipt { count: Int, price: Int }

pub fn Game.new(take terrain: Terrain, level: Height) -> Game { Game { terrain, level } }

pub fn Game.add_player(edit self, name: Str) {
  require not @players.has(name)

  @players[name] = Player { coins: starting_coins }
}

// Buys the heights of points. Those that the player already has are free.
pub fn Game.probe(edit self, name: Str, points: Set<Point>) -> Receipt fails Refusal {
  require @players.has(name)

  edit player = @players[name]
  count = points.count(point => not player.survey.has(point))
  price = count * probe_price
  player.pay(price)
  for point in points { player.survey[point] = @terrain.height_at(point) }
  Receipt { count, price }
}

// Places a bet on each cell that the player hasn't already bet on.
pub fn Game.bet(edit self, name: Str, cells: Set<Cell>) -> Receipt fails Refusal {
  require @players.has(name)

  edit player = @players[name]
  count = cells.count(cell => not player.bets.has(cell))
  price = count * stake
  player.pay(price)
  player.bets.add_all(cells)
  Receipt { count, price }
}

fn Player.pay(edit self, price: Int) fails Refusal {
  if price > @coins { fail Refusal.cannot_pay(price) }
  @coins -= price
}
