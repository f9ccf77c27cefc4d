import random
import ./geometry { Coordinate }
import ./samples { draw_outline }

fn ring(corners: [(Coordinate, Coordinate)]) -> List<Point> {
  corners.map(((x, y)) => Point { x, y })
}

fn box(west: Coordinate, south: Coordinate, east: Coordinate, north: Coordinate) -> List<Point> {
  ring([(west, south), (east, south), (east, north), (west, north)])
}

test "an outline that isn't a simple shape is refused" {
  corners = each(
    ring([(0, 0), (9, 9)]),
    ring([(0, 0), (5, 0), (9, 0)]),
    ring([(0, 0), (9, 9), (9, 0), (0, 9)]),
    ring([(0, 0), (9, 0), (9, 9), (4, 0), (0, 9)]),
    ring([(0, 0), (9, 0), (5, 5), (9, 9), (0, 9), (5, 5)]),
  )
  expect Outline.of([corners]) fails Refusal { reason: :bad, .. }
}

test "a ring may go either way, and repeat its first corner" {
  expect "{Outline.of([ring([(0, 0), (0, 9), (9, 0), (0, 0)])])}" == "0,0 9,0 0,9"
}

test "a hole isn't part of its parcel, and another parcel may fill it" {
  field = Outline.of([box(0, 0, 90, 90), box(30, 30, 60, 60)])
  expect "{field}" == "0,0 90,0 90,90 0,90 / 30,30 30,60 60,60 60,30"
  expect field.covers(Point { x: 10, y: 30 }) and field.covers(Point { x: 30, y: 45 })
  expect not field.covers(Point { x: 45, y: 45 })
  expect field.is_clear_of(Point { x: 45, y: 45 }, 15)
  expect not field.is_clear_of(Point { x: 45, y: 45 }, 16)
  expect not field.overlaps(Outline.of([box(30, 30, 60, 60)]))
  expect field.overlaps(Outline.of([box(30, 30, 61, 60)]))
}

// They have a square in common. No edges cross, and no corner or middle of an edge is inside.
test "an overlap is found where each edge enters the other parcel at a corner" {
  wide = Outline.of([ring([(0, 0), (30, 0), (10, 10), (-20, 10)])])
  tall = Outline.of([ring([(10, 0), (10, 30), (0, 10), (0, -20)])])
  expect wide.overlaps(tall) and tall.overlaps(wide)
}

type Small = Int where 0 <= it <= 4
type Triangle = [(Small, Small); 3]

// Two triangles are apart exactly when one has an edge with all of the other on its far side.
fn separates(triangle: Triangle, other: Triangle) -> Bool {
  [0, 1, 2].any(i => {
    (a, b, c) = (triangle[i], triangle[(i + 1) % 3], triangle[(i + 2) % 3])
    other.all(corner => turn(a, b, corner) * turn(a, b, c) <= 0)
  })
}

fn turn(a: (Small, Small), b: (Small, Small), c: (Small, Small)) -> Int {
  (b.0 - a.0) * (c.1 - a.1) - (b.1 - a.1) * (c.0 - a.0)
}

fn outline_of(triangle: Triangle) -> Outline {
  Outline.of([triangle.map(((x, y)) => Point { x, y })])
}

test "triangles overlap unless a line separates them" (a: Triangle, b: Triangle) {
  if turn(a[0], a[1], a[2]) == 0 {
    expect outline_of(a) fails Refusal { reason: :bad, .. }
  } else if turn(b[0], b[1], b[2]) != 0 {
    expect outline_of(a).overlaps(outline_of(a))
    expect outline_of(a).overlaps(outline_of(b)) == not (separates(a, b) or separates(b, a))
  }
}

test "a triangle covers the points that are on the inner side of each edge" (a: Triangle) {
  area = turn(a[0], a[1], a[2])
  if area == 0 { return }
  for x in 0..=4 {
    for y in 0..=4 {
      is_covered = [0, 1, 2].all(i => turn(a[i], a[(i + 1) % 3], (x, y)) * area >= 0)
      expect outline_of(a).covers(Point { x, y }) == is_covered
    }
  }
}

// ## Drawn shapes, with bays, holes and separate pieces

// Where a line from south to north enters and leaves the shape, in order.
fn levels_at(shape: Outline, x: Int) -> List<F64> {
  shape.edges
    .filter(edge => (edge.from.x < x) != (edge.to.x < x))
    .map(edge => {
      share = F64(x - edge.from.x) / F64(edge.to.x - edge.from.x)
      F64(edge.from.y) + share * F64(edge.to.y - edge.from.y)
    })
    .sorted_by(level => level)
}

fn is_between_levels(levels: [F64], y: F64) -> Bool { levels.count(level => level < y) % 2 == 1 }

// Looks for common ground along lines from south to north. They're 20 m apart, and on this grid two
// edges that cross do so on a multiple of 1,000 m or at least 31 m from one.
fn have_common_ground(a: Outline, b: Outline) -> Bool {
  for x in 10..4_000 by 20 {
    (first, second) = (levels_at(a, x), levels_at(b, x))
    for level in first + second {
      if is_between_levels(first, level + 0.001) and is_between_levels(second, level + 0.001) {
        return true
      }
    }
  }

  false
}

test "drawn shapes overlap exactly if they have ground in common" (seed: Int) {
  var rng = random.new(seed)
  first = draw_outline(edit rng, 4)
  for _ in 0..20 {
    second = draw_outline(edit rng, 4)
    expect first.overlaps(second) == have_common_ground(first, second)
  }
}

test "a parcel is on the left of each of its edges, and not on the right" (seed: Int) {
  var rng = random.new(seed)
  for _ in 0..10 {
    shape = draw_outline(edit rng, 6)
    for edge in shape.edges {
      (x, y) = ((edge.from.x + edge.to.x) / 2, (edge.from.y + edge.to.y) / 2)
      (east, north) = ((edge.to.x - edge.from.x) / 1_000, (edge.to.y - edge.from.y) / 1_000)
      expect shape.covers(Point { x: x - north, y: y + east })
      expect not shape.covers(Point { x: x + north, y: y - east })
    }
  }
}
