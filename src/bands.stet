// An outline, cut into bands at the level of each corner, so that two binary searches locate a
// place. Looking for gaps can locate a hundred million, which is too many to try on every edge.
import ./geometry { Coordinate, Place, Point, Segment, Spot, lies_on, spot_of, spot_side }
import ./outline { Outline, encloses_spot, passes_east_of_spot }

part proofs/bands

// It reaches from its own level up to the next band's.
data Band {
  level: Coordinate,
  crossing: List<u16>,    // the indexes of the edges that cross it, from west to east
  ending: List<Segment>,  // the edges that come up to its level, or lie along it
}

// No edge goes south. The bands are in order from the south, and nothing crosses the last.
pub type Bands { pub readonly outline: Outline, edges: List<Segment>, bands: List<Band> }
  claim @edges == @outline.edges.map(edge => northward(edge))
  claim are_bands_of(@bands, @edges)

pub fn Bands.new(shape: Outline) -> Bands {
  claim result.outline == shape

  edges = shape.edges.map(edge => northward(edge))
  levels = levels_of(edges)
  bands = List.filled_by(levels.size, i => Band {
    level: levels[i],
    crossing: if i + 1 < levels.size { crossing(edges, levels[i], levels[i + 1]) } else { [] },
    ending: edges.filter(edge => edge.to.y == levels[i]),
  })

  Bands { outline: shape, edges, bands }
}

fn northward(edge: Segment) -> Segment {
  if edge.from.y > edge.to.y { edge.reversed() } else { edge }
}

fn levels_of(edges: [Segment]) -> List<Coordinate> {
  claim every j in 0..result.size {
    every i in 0..j { result[i] < result[j] }
  }

  claim every edge in edges { result.has(edge.from.y) and result.has(edge.to.y) }

  var levels = edges.map(edge => edge.from.y) + edges.map(edge => edge.to.y)
  levels.sort()
  levels.dedup()
  levels
}

fn crossing(edges: [Segment], south: Coordinate, north: Coordinate) -> List<u16> {
  claim lists_crossing(result, edges, south)
  claim is_west_to_east(result, edges, south) and is_west_to_east(result, edges, north)

  var found = List<u16>()
  for i, edge in edges {
    invariant lists_crossing(found, edges[..i], south)

    if edge.from.y <= south < edge.to.y { found.push(u16(i)) }
  }

  // Two edges can meet at one side of the band, so both sides have a say.
  found.sort_with((a, b) => lead(edges[a], edges[b], south) + lead(edges[a], edges[b], north) > 0)
  for i in 1..found.size {
    (a, b) = (edges[found[i - 1]], edges[found[i]])
    if lead(a, b, south) < 0 or lead(a, b, north) < 0 { panic("an outline crosses itself") }
  }

  found
}

// How far east of `a` the edge `b` is at that level, times both of their rises.
fn lead(a: Segment, b: Segment, level: Coordinate) -> i128 {
  start = Point { x: 0, y: level }
  i128(b.side(start)) * (a.to.y - a.from.y) - i128(a.side(start)) * (b.to.y - b.from.y)
}

// A place on an edge is covered too.
pub fn Bands.covers(self, place: Place) -> Bool {
  claim result == encloses_spot(@outline.edges, spot_of(place))

  proof direction_is_ignored(@outline.edges, @edges, spot_of(place))
  scale = i128(place.scale)
  proof levels_are_partitioned(@bands, spot_of(place))
  reached = @bands.partition_point(band => scale * band.level <= place.y)
  proof band_holds_spot(@bands, @edges, reached, spot_of(place))
  if reached == 0 { return false }
  band = @bands[reached - 1]
  to_west = band.crossing.partition_point(i => @edges[i].side_of(place) < 0)
  proof band_decides(band, @edges, to_west, spot_of(place))
  (band.crossing.size - to_west) % 2 == 1
    or (band.crossing.get(to_west) is some(next) and @edges[next].side_of(place) == 0)
    or (scale * band.level == place.y and band.ending.any(edge => edge.has_place(place)))
}
