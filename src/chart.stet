// Draws a text map from spot heights. It's given no terrain and no game, so a map can only say what
// those heights say.
import ./grid { Cell, Height, Point, Row }

// Spot heights, by where they were taken.
pub type Survey = Map<Point, Height>

const nearest_weight = 1 << 32  // This keeps the weight of the farthest point well above 0.
const close_margin = 100  // In metres. Ground that's this close to the level gets its own shade.

const legend = ". far below  - just below  + just above  ^ far above  ~~~ contour?  $ bet"

// Averages the spot heights, with weights that fall off as the fourth power of their distance.
// That's steep enough that many far points don't drown a near one.
pub fn estimate(survey: Survey, at: Point) -> Height {
  require not survey.is_empty()

  if survey.get(at) is some(height) { return height }
  var total = 0, weights = 0
  for point, height in survey {
    across = point.column - at.column
    down = point.row - at.row
    squared = across * across + down * down
    weight = nearest_weight / (squared * squared)
    total += weight * height
    weights += weight
  }

  total / weights
}

// Points are on the numbered lines, under their letters, and cells are in the gaps between them.
pub fn draw(survey: Survey, level: Height, bets: Set<Cell>) -> Text {
  sheet = Sheet { survey, level, bets, estimates: estimates(survey) }
  letters = List.filled_by(grid.columns, column => " {grid.column_letter(column)} ")
  var lines: List<Text> = ["   {letters.join(" ")}"]
  for row in 0..grid.rows {
    lines.push(sheet.point_line(row))
    if row < grid.rows - 1 { lines.push(sheet.cell_line(row)) }
  }

  lines.push(legend)
  lines.map(line => copy line.trim_end()).join("\n")
}

// With nothing surveyed, nothing is estimated.
fn estimates(survey: Survey) -> Survey {
  if survey.is_empty() { return Map() }
  Map.of(grid.all_points(), point => (point, estimate(survey, point)))
}

type Sheet { survey: read Survey, level: Height, bets: read Set<Cell>, estimates: Survey }

fn Sheet.point_line(self, row: Row) -> Text {
  marks = List.filled_by(grid.columns, column => @point_mark(Point { column, row }))
  "{"{row + 1}".pad_start(2)} {marks.join(" ")}"
}

fn Sheet.cell_line(self, row: Row) -> Text {
  marks = List.filled_by(grid.columns - 1, column => @cell_mark(Cell { column, row }))
  "     {marks.join(" ")}"
}

fn Sheet.point_mark(self, point: Point) -> Text {
  if @survey.get(point) is some(height) { return "{height}" }
  guess = @estimates.get(point) else return " ? "
  if guess < @level - close_margin { return " . " }
  if guess < @level { " - " } else if guess < @level + close_margin { " + " } else { " ^ " }
}

fn Sheet.cell_mark(self, cell: Cell) -> Text {
  fill = if @looks_crossed(cell) { "~" } else { " " }
  "{fill}{if @bets.has(cell) { "$" } else { fill }}{fill}"
}

fn Sheet.looks_crossed(self, cell: Cell) -> Bool {
  if @estimates.is_empty() { return false }
  [a, b, c, d] = cell.corners()
  grid.is_crossed([@estimates[a], @estimates[b], @estimates[c], @estimates[d]], @level)
}
