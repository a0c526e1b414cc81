test "a lapsed ticket can neither spend coins nor unseat the player" {
  var hall = empty_hall()
  lapsed = hall.admit("ann")
  current = hall.admit("ann {hall.keys.at("ann")}")
  hall.say(lapsed, "bet A1")
  hall.hang_up(lapsed)
  expect hall.game.players["ann"].coins == 150 and hall.seats.is_valid(current)
}

test "a ticket stays lapsed, however often its player comes back" {
  leaves_first = each(false, true)
  var hall = empty_hall()
  var tickets: List<Ticket> = [hall.admit("ann")]
  for i in 0..3 {
    if leaves_first { hall.hang_up(tickets[i]) }
    tickets.push(hall.admit("ann {hall.keys.at("ann")}"))
  }

  expect tickets.map(ticket => hall.seats.is_valid(ticket)) == [false, false, false, true]
}

test "a key is 16 random bytes, even for the same name at the same time" {
  keys = List.filled_by(200, _ => {
    var hall = empty_hall()
    _ = hall.admit("ann")
    codec.from_hex(hall.keys.at("ann")) else panic("a key isn't hex")
  })

  expect keys.all(key => key.size == 16) and Set.of(keys).size == 200
  for i in 0..16 { expect Set.of(keys.map(key => key[i])).size > 100 }
}

test "while there's room, a newcomer gets in at any time with 150 coins, and nobody is forgotten" {
  var hall = empty_hall()
  _ = hall.admit("host")
  for i in 0..10 {
    hall.pass_time(if hall.game.is_open { 3m } else { 20s })
    hall.hang_up(hall.admit("p{i}"))
    expect hall.game.players.size == i + 2 and hall.game.players["p{i}"].coins == 150
  }

  expect hall.game.round == 6
}

test "a full game forgets only a player who is absent and has never paid" {
  var hall = empty_hall()
  tickets = List.filled_by(max_players, i => hall.admit("p{i}"))
  hall.say(tickets[0], "bet A1")
  hall.say(tickets[1], "probe A1")
  for ticket in tickets[..2] { hall.hang_up(ticket) }
  expect hall.admit("late") fails JoinRefusal.full

  forgotten_key = copy hall.keys.at("p2")
  hall.hang_up(tickets[2])
  _ = hall.admit("late")
  expect hall.game.players.size == max_players and not hall.game.players.has("p2")
  expect hall.admit("p2 {forgotten_key}") fails JoinRefusal.wrong_key
}

test "a full game keeps whoever has paid in an earlier round, and replaces the other absent ones" {
  var hall = empty_hall()
  tickets = List.filled_by(max_players, i => hall.admit("p{i}"))
  crossed = hall.true_contour()
  missed = grid.all_cells().filter(cell => not crossed.has(cell))

  // The first four pay, and p3 wins back just what it staked. The last three are charged nothing.
  lines: List<Text> = [
    "probe A1",
    "shared 1",
    "shared A1 B2 1",
    "bet {crossed[0].name()} {missed[0].name()} {missed[1].name()}",
    "shared 0",
    "shared C3 D4 9",
    "bet {grid.all_cells().map(cell => cell.name()).join(" ")}",
  ]
  for i, line in lines { hall.say(tickets[i], line) }
  hall.pass_time(3m)
  hall.pass_time(20s)
  expect hall.game.players["p3"].coins == 150

  for ticket in tickets[..lines.size] { hall.hang_up(ticket) }
  before = Set.of(hall.game.players.keys())
  for i in 0..3 { _ = hall.admit("new{i}") }
  expect before.difference(Set.of(hall.game.players.keys())).keys() == ["p4", "p5", "p6"]
  expect hall.admit("late") fails JoinRefusal.full
}
