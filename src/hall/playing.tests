test "a client that never reads is cut off, and doesn't fill the memory" {
  var hall = empty_hall()
  ann = hall.admit("ann")
  for _ in 0..400 { hall.say(ann, "map") }
  output = hall.take_output(ann)
  expect output.is_last and output.text.ends_with("You fell too far behind.\n")
  expect output.text.size < 257 << 10
}

test "a part's quote is its price, and the line that it suggests buys just its new points" (
  probed: List<Point>,
  own: List<Point>,
  one: Point,
  other: Point,
) {
  var class = class_on(Terrain(7))
  for step in [Step.probe(1, probed), :probe(0, own)] { class.play(step) }
  before = copy class.hall.game.players["p0"]
  news = class.hall.game.players["p1"].survey.keys().filter(point => {
    lies_between(point, one, other) and not before.survey.has(point)
  })

  quote = class.reply_to(0, "shared {one.name()} {other.name()}")
  expect (quote == "That part has no points that are new to you.\n") == news.is_empty()
  line = quote.cut_text("To buy it: ").1 else return
  expect line.ends_with(" {news.size}\n")
  class.say(0, line)
  bought = if news.size <= before.coins { news } else { [] }
  after = class.hall.game.players["p0"]
  expect after.coins == before.coins - bought.size
  expect Set.of(after.survey.keys()) == Set.of(before.survey.keys() + bought)
}

test "a part's map is the whole shared map's, if its buyer has the points outside it" (
  probed: List<Point>,
  one: Point,
  other: Point,
) {
  var class = class_on(Terrain(7))
  class.play(:probe(2, probed))
  shared = class.hall.game.players["p2"].survey.keys()
  class.play(:probe(0, shared.filter(point => not lies_between(point, one, other))))
  part = class.reply_to(0, "shared {one.name()} {other.name()} 150").lines()
  whole = class.reply_to(1, "shared 150").lines()

  // The last line is the receipt.
  expect part.size == 23 and part[..22] == whole[..22]
}
