// Finds the corners where two outlines leave a thin gap. That's only for a warning, so nothing else
// depends on it.
import ./bands { Bands }
import ./geometry { Point }

const reach = 5  // meters

// Two parcels, by their indexes, and the corners of either that are at a gap with the other.
pub data Gap { first: Size, second: Size, corners: List<Point> }

// The gaps of some parcels with all that come after them. `next` is the first parcel that's left.
pub data Batch { gaps: List<Gap>, next: Size }

// A study can have ten million corners to name, which are too many to hold at once. So this begins
// with the parcel at `start`, and takes no more parcels once it has `enough` corners.
pub fn find(shapes: [Bands], start: Size, enough: Size = 50_000) -> Batch {
  var gaps = List<Gap>(), named = 0
  for first in start..shapes.size {
    for second in first + 1..shapes.size {
      corners = corners_between(shapes[first], shapes[second])
      named += corners.size
      if not corners.is_empty() { gaps.push(Gap { first, second, corners }) }
    }

    if named >= enough { return Batch { gaps, next: first + 1 } }
  }

  Batch { gaps, next: shapes.size }
}

fn corners_between(a: Bands, b: Bands) -> List<Point> {
  var corners = corners_facing(a, b) + corners_facing(b, a)
  corners.sort()
  corners.dedup()
  corners
}

fn corners_facing(own: Bands, other: Bands) -> List<Point> {
  own.outline.corners().filter(corner => is_at_gap(corner, own, other))
}

fn is_at_gap(corner: Point, own: Bands, other: Bands) -> Bool {
  other.outline.bounds.is_near(corner, reach) and other.outline.edges.any(edge => {
    edge.halfway_from(corner, reach) is some(place)
      and not own.covers(place)
      and not other.covers(place)
  })
}
