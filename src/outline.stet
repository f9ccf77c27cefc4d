// The shape of a parcel: one or more rings of corners. A ring inside another is a hole.
import bytes { Bytes }
import ./geometry { Bounds, Distance, Point, Segment }
import ./refusal { Refusal }

pub const max_corners = 500

// The edges go around one ring after another, and the parcel is on the left of each.
pub type Outline { pub readonly edges: List<Segment>, pub readonly bounds: Bounds }

pub Outline is Bytes

// A ring may go either way around, and may end by repeating its first corner.
pub fn Outline.of(rings: [List<Point>]) -> Outline {
  loops = rings.map(ring => edges_around(ring))
  if loops.is_empty() or loops.any(edges => edges.size < 3) {
    fail Refusal(:bad, "a ring needs three corners")
  }

  if loops.sum(edges => edges.size) > max_corners {
    fail Refusal(:full, "a parcel can have {max_corners} corners")
  }

  if touches_itself(loops.flatten()) { fail Refusal(:bad, "the outline touches or crosses itself") }

  var edges = List<Segment>()
  for ring in loops {
    corner = ring[0].from
    is_hole = loops.count(other => locate(other, corner, corner) is :inside) % 2 == 1
    is_clockwise = ring.sum(edge => edge.side(corner)) < 0
    edges += if is_clockwise == is_hole {
      ring
    } else {
      ring.reversed().map(edge => edge.reversed())
    }
  }

  Outline { edges, bounds: Bounds.around(edges.map(edge => edge.from)) }
}

fn edges_around(ring: [Point]) -> List<Segment> {
  List
    .filled_by(ring.size, i => Segment { from: ring[i], to: ring[(i + 1) % ring.size] })
    .filter(edge => edge.from != edge.to)
}

// Edges may meet only where one ends and the next begins.
fn touches_itself(edges: [Segment]) -> Bool {
  edges.any(edge => {
    edges.count(other => edge.has(other.from)) > 2 or edges.any(other => edge.crosses(other))
  })
}

pub fn Outline.corners(self) -> List<Point> { @edges.map(edge => edge.from) }

// This is the form that the protocol reads.
pub Outline is Shown {
  fn text(self) -> Text {
    var words = List<Text>()
    for i, edge in @edges {
      if i > 0 and @edges[i - 1].to != edge.from { words.push("/") }
      words.push("{edge.from}")
    }

    words.join(" ")
  }
}

type Location = inside | on_edge | outside

// Locates the point that's halfway between a and b, by counting the edges to its east. Doubling
// every coordinate keeps that point exact.
fn locate(edges: [Segment], a: Point, b: Point) -> Location {
  (x, y) = (a.x + b.x, a.y + b.y)
  var is_inside = false
  for edge in edges {
    (from, to) = (edge.from, edge.to)
    if y < 2 * min(from.y, to.y) or y > 2 * max(from.y, to.y) { continue }
    side = edge.side(a) + edge.side(b)
    if side == 0 and 2 * min(from.x, to.x) <= x <= 2 * max(from.x, to.x) { return :on_edge }
    if y < 2 * max(from.y, to.y) and (side > 0) == (to.y > from.y) { is_inside = not is_inside }
  }

  if is_inside { :inside } else { :outside }
}

// A point on an edge is covered too.
pub fn Outline.covers(self, point: Point) -> Bool {
  @bounds.is_near(point, 0) and locate(@edges, point, point) is not :outside
}

// Whether all of the parcel is at least that far from the point.
pub fn Outline.is_clear_of(self, point: Point, clearance: Distance) -> Bool {
  if not @bounds.is_near(point, clearance) { return true }
  not @covers(point) and @edges.all(edge => edge.is_clear_of(point, clearance))
}

// Whether they have some ground in common. Sharing a border or a corner isn't overlapping.
pub fn Outline.overlaps(self, other: Outline) -> Bool {
  if not @bounds.meets(other.bounds) { return false }
  @edges.any(edge => other.edges.any(theirs => edge.crosses(theirs)))
    or @enters(other)
    or other.enters(self)
}

// Given that no edges cross, whether a piece of this outline is inside the other one, or runs along
// it with both parcels on the same side.
fn Outline.enters(self, other: Outline) -> Bool {
  corners = other.corners()
  @edges.flat_map(edge => edge.cut_at(corners)).any(piece => {
    match locate(other.edges, piece.from, piece.to) {
      :inside => true
      :outside => false
      :on_edge => other.edges.any(edge => runs_along(piece, edge))
    }
  })
}

fn runs_along(piece: Segment, edge: Segment) -> Bool {
  edge.has(piece.from) and edge.has(piece.to) and (piece.from < piece.to) == (edge.from < edge.to)
}
