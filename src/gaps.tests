import random
import ./geometry { Coordinate, Segment, max_coordinate }
import ./outline { Outline }
import ./samples { points }

fn shape(corners: [(Coordinate, Coordinate)]) -> Bands { Bands(Outline.of([points(corners)])) }

test "five meters counts on a slant too, and a little more doesn't" {
  slope = shape([(0, 0), (400, 0), (400, 300)])
  expect corners_between(slope, shape([(197, 154), (150, 300), (100, 300)])) == points([(197, 154)])
  expect corners_between(slope, shape([(198, 155), (150, 300), (100, 300)])).is_empty()
}

test "a wedge is named at its open end, and not at the corner that the parcels share" {
  left = shape([(0, 0), (0, 4), (-90, 90), (-90, 0)])
  right = shape([(0, 0), (90, 0), (90, 90), (2, 3)])
  expect corners_between(left, right) == points([(0, 4), (2, 3)])
}

test "a shared corner is named once, if each parcel has another edge near it" {
  lower =
    Outline.of([points([(0, 0), (-90, 0), (-90, -90)]), points([(0, -4), (9, -90), (-9, -90)])])
  upper = Outline.of([points([(0, 0), (90, 0), (90, 90)]), points([(0, 4), (9, 90), (-9, 90)])])
  expect corners_between(Bands(lower), Bands(upper)) == points([(0, -4), (0, 0), (0, 4)])
}

test "the thinnest gap is found, at the far corner of the map" {
  far = max_coordinate
  below = shape([(-far, -far), (far, far - 1), (far, -far)])
  above = shape([(-far + 1, -far + 1), (0, 900), (-900, 0)])
  expect corners_between(below, above).has(Point { x: -far + 1, y: -far + 1 })
}

// ## A plain model, for small shapes

// It multiplies the whole map until the spot halfway is on whole meters.
fn is_at_gap_with_edge(corner: Point, edge: Segment, both: [Outline]) -> Bool {
  (dx, dy) = (edge.to.x - edge.from.x, edge.to.y - edge.from.y)
  whole = dx * dx + dy * dy
  part = (dx * (corner.x - edge.from.x) + dy * (corner.y - edge.from.y)).clamp(0, whole)
  (x, y) = (whole * edge.from.x + part * dx, whole * edge.from.y + part * dy)
  if (x - whole * corner.x).pow(2) + (y - whole * corner.y).pow(2) > (5 * whole).pow(2) {
    return false
  }

  halfway = Point { x: x + whole * corner.x, y: y + whole * corner.y }
  not both.any(each => multiplied(each, 2 * whole).covers(halfway))
}

fn multiplied(small: Outline, factor: Int) -> Outline {
  var rings: List<List<Point>> = []
  for i, edge in small.edges {
    if i == 0 or small.edges[i - 1].to != edge.from { rings.push([]) }
    rings[rings.size - 1].push(Point { x: factor * edge.from.x, y: factor * edge.from.y })
  }

  Outline.of(rings)
}

fn plain_gaps(outlines: [Outline]) -> List<Gap> {
  var gaps = List<Gap>()
  for first, a in outlines {
    for second in first + 1..outlines.size {
      b = outlines[second]
      corners = Set.of([(a, b), (b, a)].flat_map(((own, other)) => {
        own.corners().filter(corner => {
          other.edges.any(edge => is_at_gap_with_edge(corner, edge, [a, b]))
        })
      }))

      in_order = corners.keys().sorted_by(corner => (corner.x, corner.y))
      if not in_order.is_empty() { gaps.push(Gap { first, second, corners: in_order }) }
    }
  }

  gaps
}

// Their corners are one to three meters apart, so most are near another parcel or touch it.
fn draw_neighbors(edit rng: random.Rng) -> List<Outline> {
  step = rng.between(1, 3)
  var outlines = List<Outline>()
  for _ in 0..12 {
    (x, y) = (rng.between(-6, 2), rng.between(-6, 2))
    drawn = samples.draw_outline(edit rng, 4, step, Point { x: step * x, y: step * y })
    if not outlines.any(other => other.overlaps(drawn)) { outlines.push(drawn) }
  }

  outlines
}

test "drawn parcels have the gaps that a plain model finds" (seed: Int) {
  var rng = random.new(seed)
  outlines = draw_neighbors(edit rng)
  shapes = outlines.map(each => Bands(each))
  expect List.filled_by(shapes.size, first => after(shapes, first)).flatten()
    == plain_gaps(outlines)
}
