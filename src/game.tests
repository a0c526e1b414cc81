import ./chart

fn game_with(names: [Str]) -> Game {
  var game = Game(Terrain(7), 500)
  for name in names { game.add_player(name) }
  game
}

fn points(names: Str) -> Set<Point> {
  Set.of(names.words().map(name => Point.from_name(name) else panic("no point {name}")))
}

fn first_points(count: Size) -> Set<Point> { Set.of(grid.all_points().first_items(count)) }

test "a point is paid for once, and only its buyer gets its height" {
  var game = game_with(["ann", "bob"])
  expect game.probe("ann", points("A1 B2")) == Receipt { count: 2, price: 4 }
  expect game.probe("ann", points("B2 C3")) == Receipt { count: 1, price: 2 }
  expect game.players["ann"].coins == 144
  expect game.players["ann"].survey
    == Map.of(points("A1 B2 C3").keys(), point => (point, Terrain(7).height_at(point)))
  expect game.players["bob"] == Player { coins: 150 }
}

test "a probe that costs too much buys nothing, and the last coin can be spent" {
  var game = game_with(["ann"])
  expect game.probe("ann", first_points(76)) fails :cannot_pay(152)
  expect game.players["ann"] == Player { coins: 150 }
  expect game.probe("ann", first_points(75)).price == 150
  expect game.probe("ann", first_points(75)).price == 0
  expect game.probe("ann", points("P10")) fails :cannot_pay(2)
}

fn cells(names: Str) -> Set<Cell> {
  Set.of(points(names).map(point => point.cell() else panic("no cell {point.name()}")))
}

test "a cell is staked once, and bets that cost too much are all refused" {
  var game = game_with(["ann"])
  expect game.bet("ann", cells("A1 B1")) == Receipt { count: 2, price: 10 }
  expect game.bet("ann", cells("B1 C1")) == Receipt { count: 1, price: 5 }
  expect game.bet("ann", Set.of(grid.all_cells().first_items(31))) fails :cannot_pay(140)
  expect game.players["ann"] == Player { coins: 135, bets: cells("A1 B1 C1"), has_paid: true }
}

test "the close pays for the cells that the contour crosses, and then nothing is sold" {
  var game = game_with(["ann", "bob"])
  contour = Terrain(7).contour(500)
  right = Set.of(contour.first_items(2))
  wrong = Set.of(grid.all_cells().filter(cell => not contour.has(cell)).first_items(3))
  _ = game.bet("ann", right.union(wrong))

  results = game.close()
  expect results.contour == contour and results.settlements.keys() == ["ann"]
  expect results.settlements["ann"]
    == Settlement { won: right.keys(), lost: wrong.keys(), winnings: 30 }
  expect game.players["ann"] == Player { coins: 155, has_paid: true }
  expect game.bet("ann", right) fails :round_closed
  expect game.probe("ann", points("A1")) fails :round_closed

  // The same landscape again would pay the same bets again, if any were left.
  game.open_next_round(Terrain(7), 500)
  expect game.close().settlements.is_empty()
  expect game.players["ann"].coins == 155
}

test "a new round forgets the old points, and tops up a player who is nearly broke" {
  var game = game_with(["ann", "bob"])
  _ = game.probe("ann", first_points(75))
  _ = game.probe("bob", first_points(10))
  _ = game.close()
  game.open_next_round(Terrain(8), 450)
  expect game.round == 2 and game.level == 450
  expect game.players["ann"] == Player { coins: 50, has_paid: true }
    and game.players["bob"] == Player { coins: 130, has_paid: true }
}

// The cells where a player's own map says that the contour runs.
fn Player.likely_cells(self, level: Height) -> List<Cell> {
  grid.all_cells().filter(cell => {
    heights = cell.corners().map(corner => chart.estimate(@survey, corner))
    heights.any(height => height < level) and heights.any(height => height >= level)
  })
}

test "surveying pays, and guessing doesn't" {
  var surveyor_profit = 0, guesser_profit = 0
  lattice = Set.of(grid.all_points().filter(point => point.column % 2 == 0 and point.row % 2 == 0))
  for seed in 0..100 {
    var game = Game(Terrain(u64(seed)), 500)
    for name in ["surveyor", "guesser"] { game.add_player(name) }
    _ = game.probe("surveyor", lattice)
    _ = game.bet("surveyor", Set.of(game.players["surveyor"].likely_cells(500).first_items(14)))
    _ = game.bet("guesser", Set.of(grid.all_cells()[50..80]))
    _ = game.close()
    surveyor_profit += game.players["surveyor"].coins - starting_coins
    guesser_profit += game.players["guesser"].coins - starting_coins
  }

  expect surveyor_profit > 100 * 20 and guesser_profit < 0
}

test "the shared map has what anyone had bought by then, and only its new points cost" {
  var game = game_with(["ann", "bob", "cy"])
  _ = game.probe("ann", points("A1 B1"))
  _ = game.probe("bob", points("B1 C1"))
  _ = game.probe("cy", points("C1 D1"))
  expect game.quote_shared("cy", :whole) == Receipt { count: 2, price: 2 }
  expect game.buy_shared("cy", :whole, 1) fails :over_offer(:whole, 2)
  expect game.buy_shared("cy", :whole, 100) == Receipt { count: 2, price: 2 }

  _ = game.probe("ann", points("P10"))
  expect Set.of(game.players["cy"].survey.keys()) == points("A1 B1 C1 D1")
  expect game.players["cy"].coins == 144 and game.players["bob"].survey.size == 2
}

test "a shared map that can't be paid for reveals nothing" {
  var game = game_with(["ann", "bob"])
  _ = game.probe("ann", first_points(6))
  _ = game.bet("bob", Set.of(grid.all_cells().first_items(29)))
  expect game.buy_shared("bob", :whole, 6) fails :cannot_pay(6)
  expect game.players["bob"].coins == 5 and game.players["bob"].survey.is_empty()
}
