fn survey_of(readings: [(Str, Height)]) -> Survey {
  Map.of(readings, ((name, height)) => (Point.from_name(name) else panic("no {name}"), height))
}

test "an estimate leans toward the nearer point" {
  survey = survey_of([("A1", 100), ("E1", 900)])
  heights = List.filled_by(5, column => estimate(survey, Point { column, row: 0 }))
  expect heights == [100, 109, 500, 890, 900]
}

test "an estimate is exact where surveyed, and between the readings elsewhere" (
  readings: List<(Point, Height)>,
  last: (Point, Height),
  at: Point,
) {
  survey = Map.of_pairs(readings + [last])
  expect estimate(survey, last.0) == last.1
  expect survey.any((_, height) => height <= estimate(survey, at))
  expect survey.any((_, height) => height >= estimate(survey, at))
}

test "any map fits a terminal" (readings: List<(Point, Height)>, level: Height) {
  lines = draw(Map.of_pairs(readings), level, Set()).lines()
  expect lines.size == 21 and lines.all(line => line.size < 80)
}

test "an empty map guesses nothing" {
  lines = draw(Map(), 500, Set()).lines()
  expect lines[1] == " 1  ?   ?   ?   ?   ?   ?   ?   ?   ?   ?   ?   ?   ?   ?   ?   ?"
  expect lines[2] == ""
}

test "a map shows the readings, the lie of the land, the likely contour and the bets" {
  bets = Set.of([Cell { column: 0, row: 0 }, Cell { column: 3, row: 1 }])
  lines = draw(survey_of([("A1", 300), ("H1", 700)]), 500, bets).lines()
  expect lines[..5].join("\n") == """
        A   B   C   D   E   F   G   H   I   J   K   L   M   N   O   P
     1 300  .   .   .   ^   ^   ^  700  ^   ^   ^   ^   ^   ^   ^   ^
          $          ~~~
     2  .   .   .   -   +   ^   ^   ^   ^   ^   ^   ^   ^   ^   ^   ^
                     ~$~
    """
}

// With one reading, every guess is that reading.
test "each shade starts and ends where NOTES.md says" {
  level: Height = each(400, 500, 600)
  (offset, shade) = each((-101, "."), (-100, "-"), (-1, "-"), (0, "+"), (99, "+"), (100, "^"))
  lines = draw(survey_of([("A1", level + offset)]), level, Set()).lines()
  expect lines[1] == " 1 {level + offset}{"  {shade} ".repeat(15).trim_end()}"
}

// These read a drawn map as a player would, by its letters and numbers.
fn mark_at(lines: [Str], line: Int, start: Int) -> Text {
  copy lines[line].pad_end(80)[start..start + 3].trim()
}

fn mark_on(lines: [Str], point: Point) -> Text {
  mark_at(lines, 1 + 2 * point.row, 3 + 4 * point.column)
}

fn mark_in(lines: [Str], cell: Cell) -> Text {
  mark_at(lines, 2 + 2 * cell.row, 5 + 4 * cell.column)
}

// These heights are all within a metre of the level, so many guesses are exactly at it.
type NearLevel = Int where 499 <= it <= 501

test "a map's numbers, contour and bets agree with its survey and its shades" (
  readings: List<(Point, NearLevel)>,
  last: (Point, Height),
  bets: List<Cell>,
) {
  var survey: Survey = Map.of_pairs([last])
  for (point, height) in readings { survey[point] = height }
  drawing = draw(survey, 500, Set.of(bets))
  lines = drawing.lines()
  for point in grid.all_points() { expect mark_on(lines, point).to_int() == survey.get(point) }
  for cell in grid.all_cells() {
    low_corners = cell.corners().count(corner => {
      mark = mark_on(lines, corner)
      if mark.to_int() is some(height) { height < 500 } else { mark == "." or mark == "-" }
    })

    expect mark_in(lines, cell).contains("~") == (0 < low_corners < 4)
    expect mark_in(lines, cell).contains("$") == bets.has(cell)
  }
}
