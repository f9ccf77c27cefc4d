// Finds the corners where two outlines leave a thin gap. That's only for a warning, so nothing else
// depends on it.
import ./bands { Bands }
import ./geometry { Point }

const reach = 5  // meters

// Two parcels, by their indexes, and the corners of either that are at a gap with the other.
pub data Gap { first: Size, second: Size, corners: List<Point> }

// Returns the gaps between one parcel and those that come after it.
pub fn after(shapes: [Bands], first: Size) -> List<Gap> {
  var gaps = List<Gap>()
  for second in first + 1..shapes.size {
    corners = corners_between(shapes[first], shapes[second])
    if not corners.is_empty() { gaps.push(Gap { first, second, corners }) }
  }

  gaps
}

fn corners_between(a: Bands, b: Bands) -> List<Point> {
  var corners = corners_facing(a, b) + corners_facing(b, a)
  corners.sort()
  corners.dedup()
  corners
}

fn corners_facing(own: Bands, other: Bands) -> List<Point> {
  own.outline.corners().filter(corner => is_at_gap(corner, own, other))
}

fn is_at_gap(corner: Point, own: Bands, other: Bands) -> Bool {
  other.outline.bounds.is_near(corner, reach) and other.outline.edges.any(edge => {
    edge.halfway_from(corner, reach) is some(place)
      and not own.covers(place)
      and not other.covers(place)
  })
}
