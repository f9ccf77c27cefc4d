// An outline, cut into bands at the level of each corner, so that two binary searches locate a
// place. Looking for gaps can locate a hundred million, which is too many to try on every edge.
import ./geometry { Coordinate, Place, Segment }
import ./outline { Outline }

// It reaches from its own level up to the next band's.
data Band {
  level: Coordinate,
  crossing: List<u16>,    // the indexes of the edges that cross it, from west to east
  ending: List<Segment>,  // the edges that come up to its level, or lie along it
}

// No edge goes south. The bands are in order from the south, and nothing crosses the last.
pub type Bands { pub readonly outline: Outline, edges: List<Segment>, bands: List<Band> }

pub fn Bands.new(shape: Outline) -> Bands {
  edges = shape.edges.map(edge => if edge.from.y > edge.to.y { edge.reversed() } else { edge })
  var levels = edges.flat_map(edge => [edge.from.y, edge.to.y]).sorted()
  levels.dedup()
  bands = List.filled_by(levels.size, i => Band {
    level: levels[i],
    crossing: if i + 1 < levels.size { crossing(edges, levels[i], levels[i + 1]) } else { [] },
    ending: edges.filter(edge => edge.to.y == levels[i]),
  })

  Bands { outline: shape, edges, bands }
}

fn crossing(edges: [Segment], south: Coordinate, north: Coordinate) -> List<u16> {
  var found = List<u16>()
  for i, edge in edges {
    if edge.from.y <= south < edge.to.y { found.push(u16(i)) }
  }

  // Two edges can meet at one side of the band, but an outline never crosses itself.
  found.sort_with((a, b) => lead(edges[a], edges[b], south) + lead(edges[a], edges[b], north) > 0)
  found
}

// How far east of `a` the edge `b` is at that level, times both of their rises.
fn lead(a: Segment, b: Segment, level: Coordinate) -> i128 {
  start = geometry.Point { x: 0, y: level }
  i128(b.side(start)) * (a.to.y - a.from.y) - i128(a.side(start)) * (b.to.y - b.from.y)
}

// A place on an edge is covered too.
pub fn Bands.covers(self, place: Place) -> Bool {
  scale = i128(place.scale)
  reached = @bands.partition_point(band => scale * band.level <= place.y)
  if reached == 0 { return false }
  band = @bands[reached - 1]
  to_west = band.crossing.partition_point(i => @edges[i].side_of(place) < 0)
  (band.crossing.size - to_west) % 2 == 1
    or (band.crossing.get(to_west) is some(next) and @edges[next].side_of(place) == 0)
    or (scale * band.level == place.y and band.ending.any(edge => edge.has_place(place)))
}
