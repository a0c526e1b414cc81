// The rules of the game: who has which coins, points and bets. Nothing here uses a port.
import ./grid { Cell, Height, Point, Portion }
import ./terrain { Terrain }

pub const starting_coins = 150
pub const probe_price = 2
pub const shared_price = 1  // For each point of the shared map that's new to its buyer.
pub const bet_price = 5

// What a winning bet returns. A contour crosses about 27% of the cells, so guessing loses money.
pub const payout = 15

// Nobody begins a round with less than this, so that one bad round doesn't end their game.
pub const allowance = 50

pub type Player {
  pub readonly coins: Int,
  pub readonly survey: Map<Point, Height> = Map(),  // The points that they've bought in this round.
  pub readonly bets: Set<Cell> = Set(),             // The bets that have yet to be settled.
  pub readonly has_paid: Bool = false,              // Whether they've paid a coin, in any round.
}
  claim @coins >= 0

  // A player who has never paid has nothing that a newcomer doesn't.
  claim @has_paid or (@coins == starting_coins and not @has_stake())

pub type Game {
  terrain: Terrain,
  pub readonly round: Int = 1,
  pub readonly level: Height,
  pub readonly is_open: Bool = true,
  pub readonly players: Map<Text, Player> = Map(),
}
  // Every height that a player holds is the true one.
  claim every _, player in @players { is_true_to(player.survey, @terrain) }

  // No bet outlasts its round.
  claim @is_open or every _, player in @players { player.bets.is_empty() }

  // While a round lasts, its landscape and level stay the same, and nobody loses a point.
  claim every method except [open_next_round] {
    identical(@terrain, old @terrain) and @level == old @level and keeps_points(old self, self)
  }

  // Only a purchase reveals a point.
  claim every method except [probe, buy_shared] { reveals_nothing(old self, self) }

  // Only the close takes a bet away.
  claim every method except [close] { keeps_bets(old self, self) }

  // Only the close and the allowance pay anything out.
  claim every method except [close, open_next_round] { pays_nobody(old self, self) }

  // A player counts as having paid from when they first lose a coin, and is then never forgotten.
  claim every method {
    marks_payers(old self, self) and keeps_payers(old self, self)
  }

// The landscape and everyone's points are kept, nothing is paid and no bet goes before the close,
// and a round that has closed stays closed.
pub spec fn is_later_in_round(was: Game, now: Game) -> Bool {
  now.round == was.round
    and identical(now.terrain, was.terrain)
    and now.level == was.level
    and keeps_points(was, now)
    and (was.is_open or not now.is_open)
    and if was.is_open == now.is_open { keeps_bets(was, now) and pays_nobody(was, now) }
}

// Players may come and go, but nothing is bought, bet, settled or topped up.
pub spec fn stands_still(was: Game, now: Game) -> Bool {
  now.round == was.round and now.is_open == was.is_open and every name, player in now.players {
    if was.players.has(name) {
      identical(player, was.players[name])
    } else {
      not player.has_stake()
    }
  }
}

// The two games agree on what this player holds, and on what's public. That includes which points
// are on the shared map, since they set its price, but not their heights.
pub spec fn look_alike(one: Game, other: Game, name: Str) -> Bool {
  one.round == other.round
    and one.level == other.level
    and one.is_open == other.is_open
    and identical(one.players.get(name), other.players.get(name))
    and identical(one.balances(), other.balances())
    and identical(one.shared_points(), other.shared_points())
}

spec fn keeps_points(was: Game, now: Game) -> Bool {
  every name, player in was.players {
    every point, height in player.survey {
      now.players.has(name) and now.players[name].survey.get(point) == height
    }
  }
}

spec fn reveals_nothing(was: Game, now: Game) -> Bool {
  every name, player in now.players {
    every point, _ in player.survey {
      was.players.has(name) and was.players[name].survey.has(point)
    }
  }
}

spec fn keeps_bets(was: Game, now: Game) -> Bool {
  every name, player in was.players {
    every cell in player.bets { now.players.has(name) and now.players[name].bets.has(cell) }
  }
}

spec fn pays_nobody(was: Game, now: Game) -> Bool {
  every name, player in was.players {
    if now.players.has(name) { now.players[name].coins <= player.coins }
  }
}

spec fn marks_payers(was: Game, now: Game) -> Bool {
  every name, player in now.players {
    player.has_paid
      == (was.players.get(name) is some(before)
        and (before.has_paid or player.coins < before.coins))
  }
}

pub spec fn keeps_payers(was: Game, now: Game) -> Bool {
  every name, player in was.players {
    if player.has_paid { now.players.has(name) and now.players[name].has_paid }
  }
}

pub spec fn leaves_others_alone(was: Game, now: Game, name: Str) -> Bool {
  every other: Text {
    other == name or identical(now.players.get(other), was.players.get(other))
  }
}

spec fn is_true_to(survey: Map<Point, Height>, terrain: Terrain) -> Bool {
  every point, height in survey { height == terrain.height_at(point) }
}

pub type Refusal = cannot_pay(price: Int) | over_offer(Portion, price: Int) | round_closed

// How many new things a player got, and what they paid for them all.
pub data Receipt { count: Int, price: Int }

// What became of one player's bets.
pub data Settlement { won: List<Cell>, lost: List<Cell>, winnings: Int }

// Players who made no bets have no settlement.
pub data Results { contour: List<Cell>, settlements: Map<Text, Settlement> }

pub fn Game.new(take terrain: Terrain, level: Height) -> Game { Game { terrain, level } }

pub fn Game.add_player(edit self, name: Str) {
  require not @players.has(name)

  claim @players.get(name) is some(player)
    and player.coins == starting_coins
    and not player.has_stake()
  claim leaves_others_alone(old self, self, name)

  @players[name] = Player { coins: starting_coins }
}

// Everyone's name and coins, which is all that the scores show.
pub fn Game.balances(self) -> List<(Text, Int)> {
  claim result == @players.entry_list().map(entry => (entry.key, entry.value.coins))

  @players.map((name, player) => (copy name, player.coins))
}

// A stake is a point or a bet in this round. It goes when the next opens, but `has_paid` stays.
pub fn Player.has_stake(self) -> Bool { not @survey.is_empty() or not @bets.is_empty() }

// The players who have a stake.
pub fn Game.stakeholders(self) -> List<Text> {
  claim every name: Text {
    result.has(name) == (@players.has(name) and @players[name].has_stake())
  }

  @players.keys().filter(name => @players[name].has_stake())
}

pub fn Game.remove_player(edit self, name: Str) {
  require @players.has(name) and not @players[name].has_paid

  claim not @players.has(name) and leaves_others_alone(old self, self, name)

  @players.swap_remove(name)
}

// Buys the heights of points. Those that the player already has are free.
pub fn Game.probe(edit self, name: Str, points: Set<Point>) -> Receipt fails Refusal {
  require @players.has(name)

  spec buyer = old @players[name]
  spec cost = probe_price * points.keys().count(point => not buyer.survey.has(point))
  claim succeeds == (@is_open and cost <= buyer.coins)
  claim if not @is_open {
    fails :round_closed
  } else if cost > buyer.coins {
    fails :cannot_pay(cost)
  }

  claim if fails { identical(self, old self) }
  claim if succeeds {
    result.price == cost
      and result.count * probe_price == cost
      and @players[name].coins == buyer.coins - cost
      and identical(@players[name].bets, buyer.bets)
  }

  claim if succeeds {
    every point: Point {
      @players[name].survey.has(point) == (buyer.survey.has(point) or points.has(point))
    }
  }

  claim leaves_others_alone(old self, self, name)

  if not @is_open { fail Refusal.round_closed }
  @players[name].buy(points, probe_price, @terrain)
}

// The points that anyone has bought in this round.
fn Game.shared_points(self) -> Set<Point> {
  claim every point: Point { result.has(point) == is_revealed(self, point) }

  Set.of(grid.all_points().filter(point => @players.any((_, player) => player.survey.has(point))))
}

pub spec fn is_revealed(game: Game, point: Point) -> Bool {
  any _, player in game.players { player.survey.has(point) }
}

pub fn Game.shared_points_in(self, portion: Portion) -> Set<Point> {
  claim every point: Point {
    result.has(point) == (portion.has(point) and is_revealed(self, point))
  }

  Set.of(@shared_points().keys().filter(point => portion.has(point)))
}

// What the shared map, or a part of it, would give and cost a player now.
pub fn Game.quote_shared(self, name: Str, portion: Portion) -> Receipt fails Refusal {
  require @players.has(name)

  if not @is_open { fail Refusal.round_closed }
  @players[name].quote(@shared_points_in(portion), shared_price)
}

// Reveals the shared map's points to a player, or those in a part of it. Its price rises as others
// probe, so the player says the most that they'll pay.
pub fn Game.buy_shared(edit self, name: Str, portion: Portion, offer: Int) -> Receipt
    fails Refusal {
  require @players.has(name)

  spec buyer = old @players[name]
  spec on_sale = (old self).shared_points_in(portion)
  spec cost = shared_price * on_sale.keys().count(point => not buyer.survey.has(point))
  claim succeeds == (@is_open and cost <= offer and cost <= buyer.coins)
  claim if not @is_open {
    fails :round_closed
  } else if cost > offer {
    fails :over_offer(portion, cost)
  } else if cost > buyer.coins {
    fails :cannot_pay(cost)
  }

  claim if fails { identical(self, old self) }
  claim if succeeds {
    result.price == cost
      and result.count * shared_price == cost
      and @players[name].coins == buyer.coins - cost
      and identical(@players[name].bets, buyer.bets)
  }

  claim if succeeds {
    every point: Point {
      @players[name].survey.has(point)
        == (buyer.survey.has(point) or (portion.has(point) and is_revealed(old self, point)))
    }
  }

  // Whatever the price is, the buyer pays only for points that they gain, and within their offer.
  claim if succeeds {
    result.price <= offer
      and result.price == shared_price * (@players[name].survey.size - buyer.survey.size)
  }

  claim leaves_others_alone(old self, self, name)

  price = @quote_shared(name, portion).price
  if price > offer { fail Refusal.over_offer(portion, price) }
  points = @shared_points_in(portion)
  @players[name].buy(points, shared_price, @terrain)
}

fn Player.quote(self, points: Set<Point>, unit_price: Int) -> Receipt {
  count = points.keys().count(point => not @survey.has(point))
  Receipt { count, price: count * unit_price }
}

fn Player.buy(edit self, points: Set<Point>, unit_price: Int, terrain: Terrain) -> Receipt {
  proved require unit_price > 0

  spec terms = (old self).quote(points, unit_price)
  spec cost = terms.price
  claim if cost > old @coins {
    fails :cannot_pay(cost) and identical(self, old self)
  } else {
    succeeds
      and result == terms
      and @coins == old @coins - cost
      and @has_paid == (old @has_paid or cost > 0)
      and @survey.size == old @survey.size + terms.count
  }

  claim if succeeds {
    every point: Point {
      if points.has(point) {
        @survey.get(point) == terrain.height_at(point)
      } else {
        @survey.get(point) == (old @survey).get(point)
      }
    }
  }

  receipt = @quote(points, unit_price)
  @pay(receipt.price)
  for point in points {
    invariant every other: Point {
      if points.has(other) and not _rest.has(other) {
        @survey.get(other) == terrain.height_at(other)
      } else {
        @survey.get(other) == (old @survey).get(other)
      }
    }

    invariant @survey.size + _rest.keys().count(other => not (old @survey).has(other))
      == old @survey.size + receipt.count

    @survey[point] = terrain.height_at(point)
  }

  receipt
}

// Places a bet on each cell that the player hasn't already bet on.
pub fn Game.bet(edit self, name: Str, cells: Set<Cell>) -> Receipt fails Refusal {
  require @players.has(name)

  spec bettor = old @players[name]
  spec cost = bet_price * cells.keys().count(cell => not bettor.bets.has(cell))
  claim succeeds == (@is_open and cost <= bettor.coins)
  claim if not @is_open {
    fails :round_closed
  } else if cost > bettor.coins {
    fails :cannot_pay(cost)
  }

  claim if fails { identical(self, old self) }
  claim if succeeds {
    result.price == cost
      and result.count * bet_price == cost
      and @players[name].coins == bettor.coins - cost
  }

  claim if succeeds {
    every cell: Cell {
      @players[name].bets.has(cell) == (bettor.bets.has(cell) or cells.has(cell))
    }
  }

  claim leaves_others_alone(old self, self, name)

  if not @is_open { fail Refusal.round_closed }
  edit player = @players[name]
  count = cells.keys().count(cell => not player.bets.has(cell))
  price = count * bet_price
  player.pay(price)
  player.bets.add_all(cells)
  Receipt { count, price }
}

fn Player.pay(edit self, price: Int) fails Refusal {
  proved require price >= 0

  if price > @coins { fail Refusal.cannot_pay(price) }
  @coins -= price
  if price > 0 { @has_paid = true }
}

// Closes the round, and settles every bet against the true surface.
pub fn Game.close(edit self) -> Results {
  require @is_open

  claim not @is_open
  claim settles_everyone(old self, self)
  claim every cell: Cell {
    result.contour.has(cell) == @terrain.is_crossed(cell, @level)
  }

  claim every name: Text {
    result.settlements.has(name)
      == (old @players.get(name) is some(was) and not was.bets.is_empty())
  }

  claim every name, settlement in result.settlements {
    is_account_of(settlement, (old @players)[name].bets, @terrain, @level)
  }

  var settlements = Map<Text, Settlement>()
  for name, edit player in @players {
    invariant every other, was in old @players {
      @players.has(other)
        and if _rest.has(other) {
          identical(@players[other], was)
        } else {
          is_settled(was, @players[other], @terrain, @level)
        }
    }

    invariant every other: Text {
      settlements.has(other)
        == (not _rest.has(other)
          and (old @players).get(other) is some(was)
          and not was.bets.is_empty())
    }

    invariant every other, settlement in settlements {
      is_account_of(settlement, (old @players)[other].bets, @terrain, @level)
    }

    if not player.bets.is_empty() { settlements[name] = player.settle(@terrain, @level) }
  }

  @is_open = false
  Results { contour: @terrain.contour(@level), settlements }
}

pub spec fn settles_everyone(was: Game, now: Game) -> Bool {
  every name, player in was.players {
    now.players.has(name) and is_settled(player, now.players[name], now.terrain, now.level)
  }
}

spec fn is_settled(was: Player, now: Player, terrain: Terrain, level: Height) -> Bool {
  now.bets.is_empty()
    and now.coins
      == was.coins + payout * was.bets.keys().count(cell => terrain.is_crossed(cell, level))
}

// Each bet is listed as won or as lost, as the true surface has it, and nothing else is listed.
spec fn is_account_of(
  settlement: Settlement,
  bets: Set<Cell>,
  terrain: Terrain,
  level: Height,
) -> Bool {
  settlement.won.size + settlement.lost.size == bets.size
    and settlement.winnings == payout * bets.keys().count(cell => terrain.is_crossed(cell, level))
    and every cell: Cell {
      settlement.won.has(cell) == (bets.has(cell) and terrain.is_crossed(cell, level))
        and settlement.lost.has(cell) == (bets.has(cell) and not terrain.is_crossed(cell, level))
    }
}

fn Player.settle(edit self, terrain: Terrain, level: Height) -> Settlement {
  claim is_settled(old self, self, terrain, level) and identical(@survey, old @survey)
  claim is_account_of(result, old @bets, terrain, level)

  won = @bets.keys().filter(cell => terrain.is_crossed(cell, level))
  lost = @bets.keys().filter(cell => not terrain.is_crossed(cell, level))
  winnings = won.size * payout
  @coins += winnings
  @bets.clear()
  Settlement { won, lost, winnings }
}

pub fn Game.open_next_round(edit self, take terrain: Terrain, level: Height) {
  require not @is_open

  claim every name, player in old @players {
    @players.has(name) and @players[name].coins == max(player.coins, allowance)
  }

  claim every _, player in @players { not player.has_stake() }
  claim @is_open
    and @round == old @round + 1
    and @level == level
    and identical(@terrain, old terrain)

  for _, edit player in @players {
    player = Player { coins: max(player.coins, allowance), has_paid: player.has_paid }
  }

  @terrain = terrain
  @level = level
  @round += 1
  @is_open = true
}
