// The words that players read. None of these texts ends with a newline.
import ./chart
import ./game { Game, Player, Receipt, Refusal }
import ./grid { Height, Point }

const line_width = 78

fn coins(amount: Int) -> Text { amount.with_noun("coin", "coins") }

// Joins items into indented lines that fit a terminal.
fn listing(items: [Text]) -> Text {
  var lines = List<Text>(), line = ""
  for item in items {
    if line.size + 2 + item.size > line_width { lines.push(replace(edit line, "")) }
    line.add("  {item}")
  }

  lines.push(line)
  lines.join("\n")
}

fn payment(receipt: Receipt, player: Player) -> Text {
  "You paid {coins(receipt.price)}, and have {player.coins}."
}

pub fn heights(points: Set<Point>, receipt: Receipt, player: Player) -> Text {
  readings = points.map(point => "{point.name()} is {player.survey[point]} m")
  "{listing(readings)}\n{payment(receipt, player)}"
}

pub fn bets_placed(receipt: Receipt, player: Player) -> Text {
  "{receipt.count.with_noun("new bet", "new bets")}. {payment(receipt, player)}"
}

pub fn map(player: Player, level: Height) -> Text {
  source = player.survey.size.with_noun("point", "points")
  drawing = chart.draw(player.survey, level, player.bets)
  "The {level} m contour, guessed from {source}:\n{drawing}"
}

pub fn refusal(reason: Refusal, player: Player) -> Text {
  match reason {
    :cannot_pay(price) => "Refused: that costs {coins(price)}, and you have {player.coins}."
    :round_closed => "Refused: this round has closed. The next one starts soon."
  }
}

// Players with the same number of coins share a place.
pub fn scores(state: Game) -> Text {
  ranked = state.players.map((name, player) => (-player.coins, copy name)).sorted()
  var lines: List<Text> = ["Scores:"], place = 1
  for i, (debt, name) in ranked {
    if i > 0 and debt != ranked[i - 1].0 { place = i + 1 }
    lines.push("{"{place}".pad_start(4)}. {name.pad_end(16)} {"{-debt}".pad_start(5)}")
  }

  lines.join("\n")
}
