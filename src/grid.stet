// The survey grid. Points have heights, and cells are the squares between four points.

// At this size a map fits a terminal of 80 by 24.
pub const columns = 16
pub const rows = 10

pub type Column = Int where 0 <= it < columns
pub type Row = Int where 0 <= it < rows

pub const lowest = 100
pub const highest = 900

// In metres.
pub type Height = Int where lowest <= it <= highest

pub data Point { column: Column, row: Row }

// A cell has the name of its top left corner.
pub data Cell { column: Column, row: Row } where column < columns - 1, row < rows - 1

// Its edges are included, so it may be one row, one column or one point.
pub data Rectangle { top_left: Point, bottom_right: Point }
  where top_left.column <= bottom_right.column, top_left.row <= bottom_right.row

// How much of the shared map a player asks for.
pub type Portion = whole | part(Rectangle)

pub fn all_points() -> List<Point> {
  claim every point: Point { result.has(point) }

  points = List.filled_by(columns * rows, i => Point { column: i % columns, row: i / columns })
  prove every point: Point { points[point.row * columns + point.column] == point }
  points
}

pub fn all_cells() -> List<Cell> {
  claim every cell: Cell { result.has(cell) }

  cells = List.filled_by((columns - 1) * (rows - 1), i => {
    Cell { column: i % (columns - 1), row: i / (columns - 1) }
  })

  prove every cell: Cell { cells[cell.row * (columns - 1) + cell.column] == cell }
  cells
}

pub fn column_letter(column: Column) -> Char { Char(u8('A' + column)) }

pub fn Point.name(self) -> Text { "{column_letter(@column)}{@row + 1}" }

// Reads a name such as "C4" or "c4".
pub fn Point.from_name(name: Str) -> Point? {
  letter = try name.get(0)
  column = try Column.of(Int(letter.lower_ascii()) - 'a')
  number = try name.bytes[1..].parse_digits(10)
  if not 1 <= number <= rows { return none }
  Point { column, row: Int(number) - 1 }
}

// The cell that has this point's name. Points on the right and bottom edges have none.
pub fn Point.cell(self) -> Cell? {
  if @column == columns - 1 or @row == rows - 1 { return none }
  Cell { column: @column, row: @row }
}

pub fn Cell.name(self) -> Text { Point { column: @column, row: @row }.name() }

pub fn Cell.corners(self) -> [Point; 4] {
  [
    Point { column: @column, row: @row },
    Point { column: @column + 1, row: @row },
    Point { column: @column, row: @row + 1 },
    Point { column: @column + 1, row: @row + 1 },
  ]
}

// The rectangle that has these opposite corners, in either order.
pub fn Rectangle.between(one: Point, other: Point) -> Rectangle {
  claim every point: Point {
    Portion.part(result).has(point)
      == (is_between(point.column, one.column, other.column)
        and is_between(point.row, one.row, other.row))
  }

  Rectangle {
    top_left: Point { column: min(one.column, other.column), row: min(one.row, other.row) },
    bottom_right: Point { column: max(one.column, other.column), row: max(one.row, other.row) },
  }
}

spec fn is_between(place: Int, one: Int, other: Int) -> Bool {
  one <= place <= other or other <= place <= one
}

pub fn Rectangle.name(self) -> Text { "{@top_left.name()} {@bottom_right.name()}" }

pub fn Portion.has(self, point: Point) -> Bool {
  match self {
    :whole => true
    :part(Rectangle { top_left, bottom_right }) => {
      top_left.column <= point.column <= bottom_right.column
        and top_left.row <= point.row <= bottom_right.row
    }
  }
}

// Whether the contour at `level` passes through a cell whose corners have these heights.
// A corner that's exactly at the level counts as above it.
pub fn is_crossed(corners: [Height; 4], level: Height) -> Bool {
  corners.any(height => height < level) and corners.any(height => height >= level)
}
