fn game_with(names: [Str]) -> Game {
  var game = Game(Terrain(7), 500)
  for name in names { game.add_player(name) }
  game
}

fn points(names: Str) -> Set<Point> {
  Set.of(names.words().map(name => Point.from_name(name) else panic("no point {name}")))
}

fn first_points(count: Size) -> Set<Point> { Set.of(grid.all_points().first_items(count)) }

test "a point is paid for once, and only its buyer gets its height" {
  var game = game_with(["ann", "bob"])
  expect game.probe("ann", points("A1 B2")) == Receipt { count: 2, price: 4 }
  expect game.probe("ann", points("B2 C3")) == Receipt { count: 1, price: 2 }
  expect game.players["ann"].coins == 144
  expect game.players["ann"].survey
    == Map.of(points("A1 B2 C3").keys(), point => (point, Terrain(7).height_at(point)))
  expect game.players["bob"] == Player { coins: 150 }
}

test "a probe that costs too much buys nothing, and the last coin can be spent" {
  var game = game_with(["ann"])
  expect game.probe("ann", first_points(76)) fails :cannot_pay(152)
  expect game.players["ann"] == Player { coins: 150 }
  expect game.probe("ann", first_points(75)).price == 150
  expect game.probe("ann", first_points(75)).price == 0
  expect game.probe("ann", points("P10")) fails :cannot_pay(2)
}

fn cells(names: Str) -> Set<Cell> {
  Set.of(points(names).map(point => point.cell() else panic("no cell {point.name()}")))
}

test "a cell is staked once, and bets that cost too much are all refused" {
  var game = game_with(["ann"])
  expect game.bet("ann", cells("A1 B1")) == Receipt { count: 2, price: 10 }
  expect game.bet("ann", cells("B1 C1")) == Receipt { count: 1, price: 5 }
  expect game.bet("ann", Set.of(grid.all_cells().first_items(31))) fails :cannot_pay(140)
  expect game.players["ann"] == Player { coins: 135, bets: cells("A1 B1 C1") }
}
