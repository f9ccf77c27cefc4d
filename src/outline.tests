import ./geometry { Coordinate }

fn ring(corners: [(Coordinate, Coordinate)]) -> List<Point> {
  corners.map(((x, y)) => Point { x, y })
}

fn box(west: Coordinate, south: Coordinate, east: Coordinate, north: Coordinate) -> List<Point> {
  ring([(west, south), (east, south), (east, north), (west, north)])
}

test "an outline that isn't a simple shape is refused" {
  corners = each(
    ring([(0, 0), (9, 9)]),
    ring([(0, 0), (5, 0), (9, 0)]),
    ring([(0, 0), (9, 9), (9, 0), (0, 9)]),
    ring([(0, 0), (9, 0), (9, 9), (4, 0), (0, 9)]),
    ring([(0, 0), (9, 0), (5, 5), (9, 9), (0, 9), (5, 5)]),
  )
  expect Outline.of([corners]) fails Refusal { reason: :bad, .. }
}

test "a ring may go either way, and repeat its first corner" {
  expect "{Outline.of([ring([(0, 0), (0, 9), (9, 0), (0, 0)])])}" == "0,0 9,0 0,9"
}

test "a hole isn't part of its parcel, and another parcel may fill it" {
  field = Outline.of([box(0, 0, 90, 90), box(30, 30, 60, 60)])
  expect "{field}" == "0,0 90,0 90,90 0,90 / 30,30 30,60 60,60 60,30"
  expect field.covers(Point { x: 10, y: 30 }) and field.covers(Point { x: 30, y: 45 })
  expect not field.covers(Point { x: 45, y: 45 })
  expect field.is_clear_of(Point { x: 45, y: 45 }, 15)
  expect not field.is_clear_of(Point { x: 45, y: 45 }, 16)
  expect not field.overlaps(Outline.of([box(30, 30, 60, 60)]))
  expect field.overlaps(Outline.of([box(30, 30, 61, 60)]))
}

type Small = Int where 0 <= it <= 4
type Triangle = [(Small, Small); 3]

// Two triangles are apart exactly when one has an edge with all of the other on its far side.
fn separates(triangle: Triangle, other: Triangle) -> Bool {
  [0, 1, 2].any(i => {
    (a, b, c) = (triangle[i], triangle[(i + 1) % 3], triangle[(i + 2) % 3])
    other.all(corner => turn(a, b, corner) * turn(a, b, c) <= 0)
  })
}

fn turn(a: (Small, Small), b: (Small, Small), c: (Small, Small)) -> Int {
  (b.0 - a.0) * (c.1 - a.1) - (b.1 - a.1) * (c.0 - a.0)
}

fn outline_of(triangle: Triangle) -> Outline {
  Outline.of([triangle.map(((x, y)) => Point { x, y })])
}

test "triangles overlap unless a line separates them" (a: Triangle, b: Triangle) {
  if turn(a[0], a[1], a[2]) == 0 {
    expect outline_of(a) fails Refusal { reason: :bad, .. }
  } else if turn(b[0], b[1], b[2]) != 0 {
    expect outline_of(a).overlaps(outline_of(a))
    expect outline_of(a).overlaps(outline_of(b)) == not (separates(a, b) or separates(b, a))
  }
}

test "a triangle covers the points that are on the inner side of each edge" (a: Triangle) {
  area = turn(a[0], a[1], a[2])
  if area == 0 { return }
  for x in 0..=4 {
    for y in 0..=4 {
      is_covered = [0, 1, 2].all(i => turn(a[i], a[(i + 1) % 3], (x, y)) * area >= 0)
      expect outline_of(a).covers(Point { x, y }) == is_covered
    }
  }
}
