// For tests that choose every height.
pub fn shaped_by(height_at: fn(Point) -> Height) -> Terrain {
  var heights: [[Height; grid.columns]; grid.rows] = [[grid.lowest; grid.columns]; grid.rows]
  for point in grid.all_points() { heights[point.row][point.column] = height_at(point) }
  Terrain { heights: Hidden(heights) }
}

fn Terrain.all_heights(self) -> List<Height> { grid.all_points().map(point => @height_at(point)) }

test "a seed decides the landscape" {
  expect Terrain(1).all_heights() == Terrain(1).all_heights()
  expect Terrain(1).all_heights() != Terrain(2).all_heights()
}

test "every landscape fills the range of heights" (seed: u64) {
  heights = Terrain(seed).all_heights()
  expect heights.min() == 100 and heights.max() == 900
}

test "every level above the floor has a contour" (seed: u64, level: Height) {
  expect Terrain(seed).contour(level).is_empty() == (level == 100)
}

test "the ground is smooth enough for a point to say something about its neighbors" {
  var steps = List<Int>()
  for seed in 0..100 {
    terrain = Terrain(u64(seed))
    for cell in grid.all_cells() {
      [left, right, _, _] = cell.corners()
      steps.push((terrain.height_at(left) - terrain.height_at(right)).abs())
    }
  }

  expect steps.sum() / steps.size < 100
}

// The claims about true heights all go through `height_at`, so they'd share a mistake in it.
test "each point has its own height" {
  terrain = shaped_by(point => 100 + 20 * point.row + point.column)
  for point in grid.all_points() {
    expect terrain.height_at(point) == 100 + 20 * point.row + point.column
  }
}
