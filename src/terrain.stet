// A round's secret landscape. Its heights are sealed, so the only way to learn anything about them
// is to call the functions here.
import extra/perlin
import ./grid { Cell, Height, Point }
import ./venue

const hill_spacing = 11.0  // In grid steps. This gives a map about two or three hills and hollows.

// A seal may go into the server's shared state and come back, and can be sent nowhere else.
sealed Hidden from host to venue.Venue.stage

pub type Terrain { heights: Hidden<[[Height; grid.columns]; grid.rows]> }

// The heights are stretched to fill their range, so that any level within it has a contour, and
// the level can be chosen without looking at the terrain.
pub fn Terrain.new(seed: u64) -> Terrain {
  noise = perlin.Noise { grid_spacing: hill_spacing, seed, octaves: 2, gain: 0.3 }
  points = grid.all_points()

  // The offsets keep the noise's own lattice, where it's always 0, away from the grid's points.
  samples = points.map(point => noise.sample(F64(point.column) + 0.37, F64(point.row) + 0.61))
  var bottom = samples[0], top = samples[0]
  for sample in samples {
    if sample < bottom { bottom = sample }
    if sample > top { top = sample }
  }

  var heights: [[Height; grid.columns]; grid.rows] = [[grid.lowest; grid.columns]; grid.rows]
  for i, point in points {
    rise = (samples[i] - bottom) / (top - bottom) * F64(grid.highest - grid.lowest)
    heights[point.row][point.column] =
      grid.lowest + (rise.round().to_int(0, grid.highest - grid.lowest) else panic("flat noise"))
  }

  Terrain { heights: Hidden(heights) }
}

pub fn Terrain.height_at(self, point: Point) -> Height { reveal @heights[point.row][point.column] }

pub fn Terrain.is_crossed(self, cell: Cell, level: Height) -> Bool {
  // The contour crosses a cell unless all four of its corners are on the same side of the level.
  spec is_low = @height_at(Point { column: cell.column, row: cell.row }) < level
  claim result == any point: Point {
    0 <= point.column - cell.column <= 1
      and 0 <= point.row - cell.row <= 1
      and (@height_at(point) < level) != is_low
  }

  [a, b, c, d] = cell.corners()
  grid.is_crossed([@height_at(a), @height_at(b), @height_at(c), @height_at(d)], level)
}

pub fn Terrain.contour(self, level: Height) -> List<Cell> {
  claim every cell: Cell { result.has(cell) == @is_crossed(cell, level) }

  grid.all_cells().filter(cell => @is_crossed(cell, level))
}
