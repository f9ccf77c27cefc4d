// The shape of a parcel: one or more rings of corners. A ring inside another is a hole.
import bytes { Bytes }
import ./geometry { Bounds, Distance, Point, Segment, Spot, is_all_far, lies_on, spot_at }
import ./refusal { Refusal }

part proofs/outline

pub const max_corners = 500

// The edges go around one ring after another, and the parcel is on the left of each.
pub type Outline { pub readonly edges: List<Segment>, pub readonly bounds: Bounds }
  claim every edge in @edges {
    edge.from != edge.to and @bounds.has(edge.from) and @bounds.has(edge.to)
  }
  // The rings are closed, so as many edges arrive at each corner as leave it.
  claim @edges.map(edge => edge.from).sorted() == @edges.map(edge => edge.to).sorted()

pub Outline is Bytes

// A ring may go either way around, and may end by repeating its first corner.
pub fn Outline.of(rings: [List<Point>]) -> Outline {
  loops = rings.map(ring => edges_around(ring))
  if loops.is_empty() or loops.any(edges => edges.size < 3) {
    fail Refusal(:bad, "a ring needs three corners")
  }

  if loops.sum(edges => edges.size) > max_corners {
    fail Refusal(:full, "a parcel can have {max_corners} corners")
  }

  if touches_itself(loops.flatten()) { fail Refusal(:bad, "the outline touches or crosses itself") }

  var edges = List<Segment>()
  for ring in loops {
    invariant is_closed(edges)

    proof rings_stay_closed(edges, ring)
    corner = ring[0].from
    is_hole = loops.count(other => locate(other, corner, corner) is :inside) % 2 == 1
    is_clockwise = ring.sum(edge => edge.side(corner)) < 0
    edges += if is_clockwise == is_hole {
      ring
    } else {
      ring.reversed().map(edge => edge.reversed())
    }
  }

  proof closed_means_same_corners(edges)
  Outline { edges, bounds: Bounds.around(edges.map(edge => edge.from)) }
}

fn edges_around(ring: [Point]) -> List<Segment> {
  claim is_closed(result)

  sides = List.filled_by(ring.size, i => Segment { from: ring[i], to: ring[(i + 1) % ring.size] })
  proof ring_is_closed(ring, sides)
  sides.filter(edge => edge.from != edge.to)
}

// Edges may meet only where one ends and the next begins.
fn touches_itself(edges: [Segment]) -> Bool {
  edges.any(edge => {
    edges.count(other => edge.has(other.from)) > 2 or edges.any(other => edge.crosses(other))
  })
}

pub fn Outline.corners(self) -> List<Point> { @edges.map(edge => edge.from) }

// This is the form that the protocol reads.
pub Outline is Shown {
  fn text(self) -> Text {
    var words = List<Text>()
    for i, edge in @edges {
      if i > 0 and @edges[i - 1].to != edge.from { words.push("/") }
      words.push("{edge.from}")
    }

    words.join(" ")
  }
}

type Location = inside | on_edge | outside

// Locates the point that's halfway between a and b, by counting the edges to its east. Doubling
// every coordinate keeps that point exact.
fn locate(edges: [Segment], a: Point, b: Point) -> Location {
  claim if a == b { (result is not :outside) == encloses(edges, a) }

  (x, y) = (a.x + b.x, a.y + b.y)
  var is_inside = false
  for i, edge in edges {
    invariant if a == b {
      (every passed in edges[..i] { not lies_on(spot_at(a), passed) })
        and is_inside == (edges[..i].count(passed => passes_east_of(passed, a)) % 2 == 1)
    }

    proof side_tells_crossing(edge, a)
    (from, to) = (edge.from, edge.to)
    if y < 2 * min(from.y, to.y) or y > 2 * max(from.y, to.y) { continue }
    side = edge.side(a) + edge.side(b)
    if side == 0 and 2 * min(from.x, to.x) <= x <= 2 * max(from.x, to.x) { return :on_edge }
    if y < 2 * max(from.y, to.y) and (side > 0) == (to.y > from.y) { is_inside = not is_inside }
  }

  if is_inside { :inside } else { :outside }
}

// A point on an edge is covered too.
pub fn Outline.covers(self, point: Point) -> Bool {
  claim result == encloses(@edges, point) by { encloses_only_within_bounds(self, point) }

  @bounds.has(point) and locate(@edges, point, point) is not :outside
}

// Whether all of the parcel is at least that far from the point.
pub fn Outline.is_clear_of(self, point: Point, clearance: Distance) -> Bool {
  claim result == is_ground_far(@edges, point, clearance) by {
    if not @bounds.is_near(point, clearance) { far_from_bounds(self, point, clearance) }
  }

  if not @bounds.is_near(point, clearance) { return true }
  not @covers(point) and @edges.all(edge => edge.is_clear_of(point, clearance))
}

// Whether they have some ground in common. Sharing a border or a corner isn't overlapping.
pub fn Outline.overlaps(self, other: Outline) -> Bool {
  if not @bounds.meets(other.bounds) { return false }
  @edges.any(edge => other.edges.any(theirs => edge.crosses(theirs)))
    or @enters(other)
    or other.enters(self)
}

pub proof fn overlapping_is_mutual(a: Outline, b: Outline) { claim a.overlaps(b) == b.overlaps(a) }

// Given that no edges cross, whether a piece of this outline is inside the other one, or runs along
// it with both parcels on the same side.
fn Outline.enters(self, other: Outline) -> Bool {
  corners = other.corners()
  @edges.flat_map(edge => edge.cut_at(corners)).any(piece => {
    match locate(other.edges, piece.from, piece.to) {
      :inside => true
      :outside => false
      :on_edge => other.edges.any(edge => runs_along(piece, edge))
    }
  })
}

fn runs_along(piece: Segment, edge: Segment) -> Bool {
  edge.has(piece.from) and edge.has(piece.to) and (piece.from < piece.to) == (edge.from < edge.to)
}

// ## What the claims mean by a parcel's ground

// A point is on a parcel if it's on the outline, or if a walk due east from it crosses the outline
// an odd number of times.
pub spec fn encloses(edges: [Segment], point: Point) -> Bool {
  (any edge in edges { lies_on(spot_at(point), edge) })
    or edges.count(edge => passes_east_of(edge, point)) % 2 == 1
}

// The walk keeps just north of any corner that's level with the point.
spec fn passes_east_of(edge: Segment, point: Point) -> Bool {
  (south, north) = if edge.from.y < edge.to.y { (edge.from, edge.to) } else { (edge.to, edge.from) }

  // This compares the edge's x at that level with the point's. Both are multiplied by the rise.
  rise = north.y - south.y
  south.y <= point.y < north.y
    and south.x * rise + (point.y - south.y) * (north.x - south.x) > point.x * rise
}

// This is `encloses` for any spot, even between whole meters.
pub spec fn encloses_spot(edges: [Segment], spot: Spot) -> Bool {
  (any edge in edges { lies_on(spot, edge) })
    or edges.count(edge => passes_east_of_spot(edge, spot)) % 2 == 1
}

pub spec fn passes_east_of_spot(edge: Segment, spot: Spot) -> Bool {
  (south, north) = if edge.from.y < edge.to.y { (edge.from, edge.to) } else { (edge.to, edge.from) }
  rise = north.y - south.y
  spot.scale * south.y <= spot.y < spot.scale * north.y
    and spot.scale * south.x * rise + (spot.y - spot.scale * south.y) * (north.x - south.x)
      > spot.x * rise
}

pub proof fn whole_meters_agree(edges: [Segment], point: Point) {
  claim encloses_spot(edges, spot_at(point)) == encloses(edges, point)
}

pub spec fn is_ground_far(edges: [Segment], point: Point, clearance: Int) -> Bool {
  not encloses(edges, point) and every edge in edges { is_all_far(edge, point, clearance) }
}
