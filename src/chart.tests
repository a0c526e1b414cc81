fn survey_of(readings: [(Str, Height)]) -> Survey {
  Map.of(readings, ((name, height)) => (Point.from_name(name) else panic("no {name}"), height))
}

test "an estimate leans toward the nearer point" {
  survey = survey_of([("A1", 100), ("E1", 900)])
  heights = List.filled_by(5, column => estimate(survey, Point { column, row: 0 }))
  expect heights == [100, 109, 500, 890, 900]
}

test "an estimate is exact where surveyed, and between the readings elsewhere" (
  readings: List<(Point, Height)>,
  last: (Point, Height),
  at: Point,
) {
  survey = Map.of_pairs(readings + [last])
  expect estimate(survey, last.0) == last.1
  expect survey.any((_, height) => height <= estimate(survey, at))
  expect survey.any((_, height) => height >= estimate(survey, at))
}

test "any map fits a terminal" (readings: List<(Point, Height)>, level: Height) {
  lines = draw(Map.of_pairs(readings), level, Set()).lines()
  expect lines.size == 21 and lines.all(line => line.size < 80)
}

test "an empty map guesses nothing" {
  lines = draw(Map(), 500, Set()).lines()
  expect lines[1] == " 1  ?   ?   ?   ?   ?   ?   ?   ?   ?   ?   ?   ?   ?   ?   ?   ?"
  expect lines[2] == ""
}

test "a map shows the readings, the lie of the land, the likely contour and the bets" {
  bets = Set.of([Cell { column: 0, row: 0 }, Cell { column: 3, row: 1 }])
  lines = draw(survey_of([("A1", 300), ("H1", 700)]), 500, bets).lines()
  expect lines[..5].join("\n") == """
        A   B   C   D   E   F   G   H   I   J   K   L   M   N   O   P
     1 300  .   .   .   ^   ^   ^  700  ^   ^   ^   ^   ^   ^   ^   ^
          $          ~~~
     2  .   .   .   -   +   ^   ^   ^   ^   ^   ^   ^   ^   ^   ^   ^
                     ~$~
    """
}
