import ./samples

type Cell = Int where 0 <= it <= 11
type Cells = List<(Cell, Cell)> where it.size <= 16
type Spacing = Int where 1 <= it <= 8

// Tries every set of the points.
fn most_that_fit(points: [Point], clearance: Distance) -> Int {
  first = points.first() else return 0
  beside = points[1..].filter(other => other.is_clear_of(first, clearance))
  max(1 + most_that_fit(beside, clearance), most_that_fit(points[1..], clearance))
}

fn expect_to_fit(points: [Point], clearance: Distance, count: Int) {
  turbines = pack(points, clearance, 1_000).map(i => points[i])
  expect turbines.size == count
  for i, tower in turbines {
    expect turbines[..i].all(other => other.is_clear_of(tower, clearance))
  }
}

test "it fits as many turbines as any choice of the points does" (cells: Cells, spacing: Spacing) {
  points = samples.points(cells.map(((x, y)) => (x, y)))
  expect_to_fit(points, spacing, most_that_fit(points, spacing))
}

test "it fits turbines that are exactly at their clearance, with none to spare" {
  // The corners of this square are 6 from one another, but only 4.2 from its middle.
  square = List.filled_by(49, i => Point { x: i % 7, y: i / 7 })
  expect_to_fit(square, 6, 4)
  expect_to_fit(square, 4, 5)
  expect_to_fit([], 6, 0)
}
