// Points and straight lines on the map, in whole meters east (x) and north (y). Nothing here
// rounds, so a turbine that's exactly at its clearance is judged the same way every time.
import bytes { Bytes }

pub const max_coordinate = 10_000_000  // This is enough for any UTM zone.
pub const max_distance = 10_000

pub type Coordinate = Int where -max_coordinate <= it <= max_coordinate
pub type Distance = Int where 1 <= it <= max_distance

pub data Point { x: Coordinate, y: Coordinate }

pub Point is Ordered, Bytes

pub Point is Shown {
  fn text(self) -> Text { "{@x},{@y}" }
}

pub spec fn square(n: Int) -> Int { n * n }

pub spec fn are_apart(a: Point, b: Point, clearance: Int) -> Bool {
  square(a.x - b.x) + square(a.y - b.y) >= square(clearance)
}

pub fn Point.is_clear_of(self, other: Point, clearance: Distance) -> Bool {
  claim result == are_apart(self, other, clearance)

  (east, north) = (other.x - @x, other.y - @y)
  east * east + north * north >= clearance * clearance
}

// ## Segments

pub data Segment { from: Point, to: Point }

pub fn Segment.reversed(self) -> Segment { Segment { from: @to, to: @from } }

// This is positive if the point is left of the segment's line, and negative if it's right of it.
// Its size is the distance from the line, times the segment's length.
pub fn Segment.side(self, point: Point) -> Int {
  (@to.x - @from.x) * (point.y - @from.y) - (@to.y - @from.y) * (point.x - @from.x)
}

// How far along the segment's line the point is, times the segment's length.
fn Segment.progress(self, point: Point) -> Int {
  (@to.x - @from.x) * (point.x - @from.x) + (@to.y - @from.y) * (point.y - @from.y)
}

pub fn Segment.is_clear_of(self, point: Point, clearance: Distance) -> Bool {
  progress = @progress(point)
  length_squared = @progress(@to)
  if progress <= 0 { return point.is_clear_of(@from, clearance) }
  if progress >= length_squared { return point.is_clear_of(@to, clearance) }
  side = i128(@side(point))
  side * side >= i128(clearance * clearance) * length_squared
}

pub fn Segment.has(self, point: Point) -> Bool {
  @side(point) == 0 and min(@from, @to) <= point <= max(@from, @to)
}

// Whether each passes from one side of the other to the opposite side. Touching isn't crossing.
pub fn Segment.crosses(self, other: Segment) -> Bool {
  @side(other.from).sign() * @side(other.to).sign() < 0
    and other.side(@from).sign() * other.side(@to).sign() < 0
}

// Cuts the segment at each of the points that lie on it. The pieces keep its direction.
pub fn Segment.cut_at(self, points: [Point]) -> List<Segment> {
  var cuts = points.filter(point => @has(point)) + [@from, @to]
  cuts.sort_by(point => @progress(point))
  cuts.dedup()
  List.filled_by(cuts.size - 1, i => Segment { from: cuts[i], to: cuts[i + 1] })
}

// ## Rectangles

// It includes its sides.
pub data Bounds { west: Int, south: Int, east: Int, north: Int }

pub fn Bounds.around(points: [Point]) -> Bounds {
  require not points.is_empty()

  Point { x, y } = points[0]
  var bounds = Bounds { west: x, south: y, east: x, north: y }
  for point in points {
    bounds = Bounds {
      west: min(bounds.west, point.x),
      south: min(bounds.south, point.y),
      east: max(bounds.east, point.x),
      north: max(bounds.north, point.y),
    }
  }

  bounds
}

// Whether the point would be inside if each side were moved out by the margin.
pub fn Bounds.is_near(self, point: Point, margin: Int) -> Bool {
  @west - margin <= point.x <= @east + margin and @south - margin <= point.y <= @north + margin
}

pub fn Bounds.meets(self, other: Bounds) -> Bool {
  @west <= other.east and other.west <= @east and @south <= other.north and other.south <= @north
}

// ## What a segment's clearance means

// Whether the spot that's `part / whole` of the way along the segment is at least `clearance` from
// the point. Both sides are multiplied by `whole`, so that the fraction is exact.
spec fn is_spot_clear(line: Segment, part: Int, whole: Int, point: Point, clearance: Int) -> Bool {
  east = whole * (point.x - line.from.x) - part * (line.to.x - line.from.x)
  north = whole * (point.y - line.from.y) - part * (line.to.y - line.from.y)
  square(east) + square(north) >= square(whole * clearance)
}

// A point that's clear of a segment is at least that far from every spot on it.
pub proof fn clear_of_every_spot(
  line: Segment,
  part: Int,
  whole: Int,
  point: Point,
  clearance: Distance,
) {
  require 0 <= part <= whole, line.is_clear_of(point, clearance)

  claim is_spot_clear(line, part, whole, point, clearance)

  (x, y) = (point.x - line.from.x, point.y - line.from.y)
  (dx, dy) = (line.to.x - line.from.x, line.to.y - line.from.y)
  if line.progress(point) <= 0 {
    end_is_nearest(x, y, dx, dy, part, whole, clearance)
  } else if line.progress(point) >= line.progress(line.to) {
    end_is_nearest(x - dx, y - dy, -dx, -dy, whole - part, whole, clearance)
  } else {
    foot_is_nearest(x, y, dx, dy, part, whole, clearance)
  }
}

// In both of these, the point is at (x, y), and the segment runs from the origin to (dx, dy).
proof fn end_is_nearest(x: Int, y: Int, dx: Int, dy: Int, part: Int, whole: Int, gap: Int) {
  require 0 <= part <= whole, x * dx + y * dy <= 0, square(x) + square(y) >= square(gap)

  claim square(whole * x - part * dx) + square(whole * y - part * dy) >= square(whole * gap)

  // The segment leads away from the point, so moving along it only adds to the distance.
  prove whole * part * (x * dx + y * dy) <= 0
  prove square(whole) * (square(x) + square(y)) >= square(whole) * square(gap)
  prove square(part * dx) + square(part * dy) >= 0
}

proof fn foot_is_nearest(x: Int, y: Int, dx: Int, dy: Int, part: Int, whole: Int, gap: Int) {
  require square(dx) + square(dy) > 0
  require square(dx * y - dy * x) >= square(gap) * (square(dx) + square(dy))

  claim square(whole * x - part * dx) + square(whole * y - part * dy) >= square(whole * gap)

  (east, north) = (whole * x - part * dx, whole * y - part * dy)
  length_squared = square(dx) + square(dy)
  prove (square(east) + square(north)) * length_squared
    == square(whole) * square(dx * y - dy * x) + square(dx * east + dy * north)
  prove square(whole) * square(dx * y - dy * x) >= square(whole * gap) * length_squared
  prove square(dx * east + dy * north) >= 0
}
