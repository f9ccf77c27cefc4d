// Points and straight lines on the map, in whole meters east (x) and north (y). No test here
// rounds, so a turbine that's exactly at its clearance is judged the same way every time.
import bytes { Bytes }

part proofs/cutting, proofs/geometry

pub const max_coordinate = 10_000_000  // This is enough for any UTM zone.
pub const max_distance = 10_000

pub type Coordinate = Int where -max_coordinate <= it <= max_coordinate
pub type Distance = Int where 1 <= it <= max_distance

pub data Point { x: Coordinate, y: Coordinate }

pub Point is Ordered, Bytes

pub Point is Shown {
  fn text(self) -> Text { "{@x},{@y}" }
}

pub spec fn square(n: Int) -> Int { n * n }

pub spec fn are_apart(a: Point, b: Point, clearance: Int) -> Bool {
  square(a.x - b.x) + square(a.y - b.y) >= square(clearance)
}

pub fn Point.is_clear_of(self, other: Point, clearance: Distance) -> Bool {
  claim result == are_apart(self, other, clearance)

  (east, north) = (other.x - @x, other.y - @y)
  east * east + north * north >= clearance * clearance
}

pub fn Point.distance_squared(self, other: Point) -> Int {
  (@x - other.x).pow(2) + (@y - other.y).pow(2)
}

// This one is rounded, so it can guide a search, but mustn't judge a clearance.
pub fn Point.distance(self, other: Point) -> F64 { F64(@distance_squared(other)).sqrt() }

// ## Segments

pub data Segment { from: Point, to: Point }

pub fn Segment.reversed(self) -> Segment { Segment { from: @to, to: @from } }

// This is positive if the point is left of the segment's line, and negative if it's right of it.
// Its size is the distance from the line, times the segment's length.
pub fn Segment.side(self, point: Point) -> Int {
  (@to.x - @from.x) * (point.y - @from.y) - (@to.y - @from.y) * (point.x - @from.x)
}

// How far along the segment's line the point is, times the segment's length.
fn Segment.progress(self, point: Point) -> Int {
  (@to.x - @from.x) * (point.x - @from.x) + (@to.y - @from.y) * (point.y - @from.y)
}

pub fn Segment.is_clear_of(self, point: Point, clearance: Distance) -> Bool {
  claim result == is_all_far(self, point, clearance) by {
    nearest_spot_decides(self, point, clearance)
  }

  progress = @progress(point)
  length_squared = @progress(@to)
  if progress <= 0 { return point.is_clear_of(@from, clearance) }
  if progress >= length_squared { return point.is_clear_of(@to, clearance) }
  side = i128(@side(point))
  side * side >= i128(clearance * clearance) * length_squared
}

pub fn Segment.has(self, point: Point) -> Bool {
  claim result == lies_on(spot_at(point), self)

  @side(point) == 0 and min(@from, @to) <= point <= max(@from, @to)
}

// Whether each passes from one side of the other to the opposite side. Touching isn't crossing.
pub fn Segment.crosses(self, other: Segment) -> Bool {
  @side(other.from).sign() * @side(other.to).sign() < 0
    and other.side(@from).sign() * other.side(@to).sign() < 0
}

// Cuts the segment at each of the points that lie on it. The pieces keep its direction.
pub fn Segment.cut_at(self, points: [Point]) -> List<Segment> {
  claim if @from != @to { are_pieces_of(result, self) }

  var cuts = points.filter(point => @has(point)) + [@from, @to]
  cuts.sort_by(point => @progress(point))
  prove every cut in cuts { lies_on(spot_at(cut), self) }
  proof dedup_keeps_order(self, cuts)
  cuts.dedup()
  pieces = List.filled_by(cuts.size - 1, i => Segment { from: cuts[i], to: cuts[i + 1] })
  prove if @from != @to { are_pieces_of(pieces, self) } by { cuts_make_pieces(self, cuts, pieces) }

  pieces
}

// ## Places between whole meters

const max_scale = 16 * max_coordinate * max_coordinate  // twice the square of the map's diagonal

type Scale = Int where 1 <= it <= max_scale
type Scaled = i128 where -i128(max_scale) * max_coordinate <= it <= i128(max_scale) * max_coordinate

// It's at (x / scale, y / scale).
pub data Place { x: Scaled, y: Scaled, scale: Scale }

// This is `side` for a place, so it's also multiplied by the place's scale.
pub fn Segment.side_of(self, place: Place) -> i128 {
  claim result == spot_side(self, spot_of(place))

  i128(@to.x - @from.x) * (place.y - i128(place.scale) * @from.y)
    - i128(@to.y - @from.y) * (place.x - i128(place.scale) * @from.x)
}

pub fn Segment.has_place(self, place: Place) -> Bool {
  claim result == lies_on(spot_of(place), self)

  scale = i128(place.scale)
  scale * min(@from.x, @to.x) <= place.x <= scale * max(@from.x, @to.x)
    and scale * min(@from.y, @to.y) <= place.y <= scale * max(@from.y, @to.y)
    and @side_of(place) == 0
}

// Returns the place that's halfway from the point to the segment's nearest spot, or none if that
// spot is farther away than `reach`.
pub fn Segment.halfway_from(self, point: Point, reach: Distance) -> Place? {
  claim (result is not none) == is_within(nearest_spot(self, point), point, reach) by {
    if 0 < @progress(point) < @progress(@to) { foot_distance(self, point, reach) }
  }

  claim if result is some(place) { spot_of(place) == halfway(point, nearest_spot(self, point)) }

  (progress, length_squared) = (@progress(point), @progress(@to))
  if progress <= 0 { return point.halfway_to(@from, reach) }
  if progress >= length_squared { return point.halfway_to(@to, reach) }
  side = i128(@side(point))
  if side * side > i128(reach * reach) * length_squared { return none }
  Place {
    x: i128(length_squared) * (point.x + @from.x) + i128(progress) * (@to.x - @from.x),
    y: i128(length_squared) * (point.y + @from.y) + i128(progress) * (@to.y - @from.y),
    scale: 2 * length_squared,
  }
}

fn Point.halfway_to(self, other: Point, reach: Distance) -> Place? {
  (east, north) = (other.x - @x, other.y - @y)
  if east * east + north * north > reach * reach { return none }
  Place { x: @x + other.x, y: @y + other.y, scale: 2 }
}

// ## Rectangles

// It includes its sides.
pub data Bounds { west: Int, south: Int, east: Int, north: Int }

pub fn Bounds.around(points: [Point]) -> Bounds {
  require not points.is_empty()

  claim every point in points { result.has(point) }

  Point { x, y } = points[0]
  var bounds = Bounds { west: x, south: y, east: x, north: y }
  for point in points {
    bounds = Bounds {
      west: min(bounds.west, point.x),
      south: min(bounds.south, point.y),
      east: max(bounds.east, point.x),
      north: max(bounds.north, point.y),
    }
  }

  bounds
}

// Outline's claims call this. If it had arithmetic that could overflow, as `is_near` does, no rule
// about the saved studies could be proved.
pub fn Bounds.has(self, point: Point) -> Bool {
  @west <= point.x <= @east and @south <= point.y <= @north
}

// Whether the point would be inside if each side were moved out by the margin.
pub fn Bounds.is_near(self, point: Point, margin: Int) -> Bool {
  @west - margin <= point.x <= @east + margin and @south - margin <= point.y <= @north + margin
}

pub fn Bounds.meets(self, other: Bounds) -> Bool {
  @west <= other.east and other.west <= @east and @south <= other.north and other.south <= @north
}

// ## What the claims mean by a segment

// Any place on the map, even between whole meters. It's at (x / scale, y / scale).
pub spec data Spot { x: Int, y: Int, scale: Int }

pub spec fn spot_at(point: Point) -> Spot { Spot { x: point.x, y: point.y, scale: 1 } }

pub spec fn spot_of(place: Place) -> Spot { Spot { x: place.x, y: place.y, scale: place.scale } }

pub spec fn spot_side(line: Segment, spot: Spot) -> Int {
  (line.to.x - line.from.x) * (spot.y - spot.scale * line.from.y)
    - (line.to.y - line.from.y) * (spot.x - spot.scale * line.from.x)
}

pub spec fn lies_on(spot: Spot, line: Segment) -> Bool {
  (x, y) = (spot.x - spot.scale * line.from.x, spot.y - spot.scale * line.from.y)
  (dx, dy) = (line.to.x - line.from.x, line.to.y - line.from.y)
  spot.scale > 0
    and dx * y == dy * x
    and min(0, spot.scale * dx) <= x <= max(0, spot.scale * dx)
    and min(0, spot.scale * dy) <= y <= max(0, spot.scale * dy)
}

pub spec fn is_far(spot: Spot, point: Point, clearance: Int) -> Bool {
  square(spot.scale * point.x - spot.x) + square(spot.scale * point.y - spot.y)
    >= square(spot.scale * clearance)
}

pub spec fn is_all_far(line: Segment, point: Point, clearance: Int) -> Bool {
  every spot: Spot {
    if lies_on(spot, line) { is_far(spot, point, clearance) }
  }
}

// `nearest_spot_is_nearest` proves that this lives up to its name.
pub spec fn nearest_spot(line: Segment, point: Point) -> Spot {
  (progress, length_squared) = (line.progress(point), line.progress(line.to))
  if progress <= 0 { return spot_at(line.from) }
  if progress >= length_squared { return spot_at(line.to) }
  Spot {
    x: length_squared * line.from.x + progress * (line.to.x - line.from.x),
    y: length_squared * line.from.y + progress * (line.to.y - line.from.y),
    scale: length_squared,
  }
}

// The distance between them is multiplied by the spot's scale before it's squared.
pub spec fn scaled_distance_squared(spot: Spot, point: Point) -> Int {
  square(spot.scale * point.x - spot.x) + square(spot.scale * point.y - spot.y)
}

pub spec fn is_within(spot: Spot, point: Point, reach: Int) -> Bool {
  scaled_distance_squared(spot, point) <= square(spot.scale * reach)
}

pub spec fn halfway(point: Point, spot: Spot) -> Spot {
  Spot { x: spot.scale * point.x + spot.x, y: spot.scale * point.y + spot.y, scale: 2 * spot.scale }
}

// Whether they're parallel, and go the same way.
pub spec fn runs_with(a: Segment, b: Segment) -> Bool {
  (a_east, a_north) = (a.to.x - a.from.x, a.to.y - a.from.y)
  (b_east, b_north) = (b.to.x - b.from.x, b.to.y - b.from.y)
  a_east * b_north == a_north * b_east and a_east * b_east + a_north * b_north > 0
}

pub spec fn is_part_of(piece: Segment, line: Segment) -> Bool {
  lies_on(spot_at(piece.from), line) and lies_on(spot_at(piece.to), line) and runs_with(piece, line)
}

// Whether the pieces are parts of the line, and leave none of it out.
pub spec fn are_pieces_of(pieces: [Segment], line: Segment) -> Bool {
  (every piece in pieces { is_part_of(piece, line) }) and every spot: Spot {
    if lies_on(spot, line) {
      any piece in pieces { lies_on(spot, piece) }
    }
  }
}
