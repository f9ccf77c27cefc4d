// Finds the corners where two outlines leave a thin gap. That's only for a warning, so nothing else
// depends on it.
import ./bands { Bands }
import ./geometry { Point, Segment, halfway, is_within, nearest_spot }
import ./outline { Outline, encloses_spot }

const reach = 5  // meters

// Two parcels, by their indexes, and the corners of either that are at a gap with the other.
pub data Gap { first: Size, second: Size, corners: List<Point> }

// Returns the gaps between one parcel and those that come after it.
pub fn after(shapes: [Bands], first: Size) -> List<Gap> {
  require first < shapes.size

  claim are_gaps_after(result, shapes, first, shapes.size)

  var gaps = List<Gap>()
  for second in first + 1..shapes.size {
    corners = corners_between(shapes[first], shapes[second])
    if not corners.is_empty() { gaps.push(Gap { first, second, corners }) }
  }

  gaps
}

fn corners_between(a: Bands, b: Bands) -> List<Point> {
  claim are_corners_between(result, a.outline, b.outline)

  distinct_in_order(corners_facing(a, b) + corners_facing(b, a))
}

fn distinct_in_order(take corners: List<Point>) -> List<Point> {
  claim every corner: Point { result.has(corner) == (old corners).has(corner) }
  claim every i in 1..result.size { result[i - 1] < result[i] }

  corners.sort()
  corners.dedup()
  corners
}

fn corners_facing(own: Bands, other: Bands) -> List<Point> {
  claim every corner: Point {
    result.has(corner) == is_corner_at_gap(corner, own.outline, other.outline)
  }

  own.outline.corners().filter(corner => is_at_gap(corner, own, other))
}

fn is_at_gap(corner: Point, own: Bands, other: Bands) -> Bool {
  claim result == faces_a_gap(corner, own.outline, other.outline) by {
    if not other.outline.bounds.is_near(corner, reach) {
      prove every edge in other.outline.edges {
        not is_within(nearest_spot(edge, corner), corner, 5)
      } by {
        geometry.beyond_rectangle(other.outline.bounds, edge, corner, 5)
      }
    }
  }

  other.outline.bounds.is_near(corner, reach) and other.outline.edges.any(edge => {
    edge.halfway_from(corner, reach) is some(place)
      and not own.covers(place)
      and not other.covers(place)
  })
}

// ## What the claims mean by a gap

spec fn is_corner_at_gap(corner: Point, own: Outline, other: Outline) -> Bool {
  (any edge in own.edges { edge.from == corner }) and faces_a_gap(corner, own, other)
}

spec fn faces_a_gap(corner: Point, own: Outline, other: Outline) -> Bool {
  any edge in other.edges {
    is_within(nearest_spot(edge, corner), corner, 5)
      and not encloses_spot(own.edges, halfway(corner, nearest_spot(edge, corner)))
      and not encloses_spot(other.edges, halfway(corner, nearest_spot(edge, corner)))
  }
}

// Whether they're all the corners of either parcel that are at a gap with the other, and no others.
// They're in order of x and then y, with no repeats.
spec fn are_corners_between(corners: [Point], a: Outline, b: Outline) -> Bool {
  (every corner: Point {
    corners.has(corner) == (is_corner_at_gap(corner, a, b) or is_corner_at_gap(corner, b, a))
  })
    and every i in 1..corners.size {
      (corners[i - 1].x, corners[i - 1].y) < (corners[i].x, corners[i].y)
    }
}

// Whether they're the gaps between `first` and the later parcels before `end`, in order. A parcel
// is left out only if there's no corner to name.
spec fn are_gaps_after(gaps: [Gap], shapes: [Bands], first: Size, end: Int) -> Bool {
  first < end <= shapes.size
    and (every gap in gaps {
      gap.first == first
        and first < gap.second < end
        and gap.corners.size > 0
        and are_corners_between(gap.corners, shapes[first].outline, shapes[gap.second].outline)
    })
    and (every i in 1..gaps.size { gaps[i - 1].second < gaps[i].second })
    and every second in first + 1..end {
      (any gap in gaps { gap.second == second })
        or are_corners_between([], shapes[first].outline, shapes[second].outline)
    }
}
