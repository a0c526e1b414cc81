expect all_points().size == 160 and all_cells().size == 135
expect Point.from_name("c4") == Point { column: 2, row: 3 }
expect Cell { column: 14, row: 8 }.corners().map(p => p.name()) == ["O9", "P9", "O10", "P10"]

test "a point's name reads back" (point: Point) { expect Point.from_name(point.name()) == point }

test "a name that's off the grid is refused" {
  name = each("", "A", "A0", "A11", "Q1", "@1", "11", "A-1", "A+1", "é1", "A99999999999999999999")
  expect Point.from_name(name) is none
}

test "a contour needs ground on both sides of it" {
  expect is_crossed([400, 400, 400, 600], 500)
  expect is_crossed([499, 500, 500, 500], 500)
  expect not is_crossed([500, 500, 500, 600], 500)
  expect not is_crossed([499, 499, 499, 499], 500)
}

test "a part has its edges, and is the same from any two opposite corners" {
  (one, other) = each(("B2", "D3"), ("D3", "B2"), ("B3", "D2"), ("D2", "B3"))
  rectangle = Rectangle.between(
    Point.from_name(one) else panic("no {one}"),
    Point.from_name(other) else panic("no {other}"),
  )
  expect rectangle.name() == "B2 D3"
  expect all_points().filter(point => Portion.part(rectangle).has(point)).map(point => point.name())
    == ["B2", "C2", "D2", "B3", "C3", "D3"]
}
