// Why one band gives the same answer as a walk across all of an outline's edges.
part of bands

// ## What the bands hold

spec fn are_bands_of(bands: [Band], edges: [Segment]) -> Bool {
  are_rising(bands)
    and (every edge in edges {
      edge.from.y <= edge.to.y and has_level(bands, edge.from.y) and has_level(bands, edge.to.y)
    })
    and (every band in bands { is_band_of(band, edges) })
    and every i in 1..bands.size {
      is_west_to_east(bands[i - 1].crossing, edges, bands[i].level)
    }
}

spec fn are_rising(bands: [Band]) -> Bool {
  every j in 0..bands.size {
    every i in 0..j { bands[i].level < bands[j].level }
  }
}

spec fn has_level(bands: [Band], level: Int) -> Bool {
  any band in bands { band.level == level }
}

spec fn is_band_of(band: Band, edges: [Segment]) -> Bool {
  lists_crossing(band.crossing, edges, band.level)
    and is_west_to_east(band.crossing, edges, band.level)
    and band.ending == edges.filter(edge => edge.to.y == band.level)
}

spec fn leaves(edge: Segment, level: Int) -> Bool { edge.from.y <= level < edge.to.y }

// Whether these are the indexes of the edges that go north from the level, once each.
spec fn lists_crossing(indexes: [u16], edges: [Segment], level: Int) -> Bool {
  (every i in indexes { i < edges.size and leaves(edges[i], level) })
    and (every i, edge in edges {
      if leaves(edge, level) {
        any listed in indexes { listed == i }
      }
    })
    and every spot: Spot {
      indexes.count(i => is_east(edges, i, spot))
        == edges.count(edge => leaves(edge, level) and spot_side(edge, spot) > 0)
    }
}

spec fn is_east(edges: [Segment], i: Int, spot: Spot) -> Bool {
  edges.get(i) is some(edge) and spot_side(edge, spot) > 0
}

spec fn is_west_to_east(indexes: [u16], edges: [Segment], level: Coordinate) -> Bool {
  every i in 1..indexes.size {
    edges.get(indexes[i - 1]) is some(a)
      and edges.get(indexes[i]) is some(b)
      and lead(a, b, level) >= 0
  }
}

// ## Locating a spot

proof fn direction_is_ignored(given: [Segment], edges: [Segment], spot: Spot) {
  require edges == given.map(edge => northward(edge))

  claim encloses_spot(given, spot) == encloses_spot(edges, spot)

  prove every edge in given { lies_on(spot, northward(edge)) == lies_on(spot, edge) }
}

proof fn levels_are_partitioned(bands: [Band], spot: Spot) {
  require are_rising(bands), spot.scale > 0

  claim bands.is_partitioned(band => spot.scale * band.level <= spot.y)
}

// Whether each corner is north of the spot just if it's north of the level.
spec fn splits_alike(edges: [Segment], level: Int, spot: Spot) -> Bool {
  spot.scale * level <= spot.y and every edge in edges {
    edge.from.y <= edge.to.y
      and (spot.scale * edge.from.y <= spot.y) == (edge.from.y <= level)
      and (spot.scale * edge.to.y <= spot.y) == (edge.to.y <= level)
  }
}

// Whether those that are west of the spot come first, and those that are east of it come last.
spec fn is_sorted_around(indexes: [u16], edges: [Segment], spot: Spot) -> Bool {
  every j in 0..indexes.size {
    every i in 0..j {
      edges.get(indexes[i]) is some(a)
        and edges.get(indexes[j]) is some(b)
        and spot_side(a, spot).sign() <= spot_side(b, spot).sign()
    }
  }
}

proof fn band_holds_spot(bands: [Band], edges: [Segment], reached: Int, spot: Spot) {
  require are_bands_of(bands, edges), spot.scale > 0, 0 <= reached <= bands.size
  require every i, band in bands { (spot.scale * band.level <= spot.y) == (i < reached) }

  claim if reached == 0 { not encloses_spot(edges, spot) }
  claim if reached > 0 { splits_alike(edges, bands[reached - 1].level, spot) }
  claim if reached > 0 { is_sorted_around(bands[reached - 1].crossing, edges, spot) }

  if 0 < reached < bands.size {
    band = bands[reached - 1]
    order_holds_between(band.crossing, edges, band.level, bands[reached].level, spot)
  }
}

proof fn order_holds_between(
  indexes: [u16],
  edges: [Segment],
  south: Coordinate,
  north: Coordinate,
  spot: Spot,
) {
  require is_west_to_east(indexes, edges, south), is_west_to_east(indexes, edges, north)
  require every i in indexes { i < edges.size and leaves(edges[i], south) }
  require spot.scale > 0, spot.scale * south <= spot.y < spot.scale * north

  claim is_sorted_around(indexes, edges, spot)

  if indexes.size > 1 {
    last = indexes.size - 1
    order_holds_between(indexes[..last], edges, south, north, spot)
    neighbors_keep_order(edges[indexes[last - 1]], edges[indexes[last]], south, north, spot)
  }
}

// Edges are straight, so their lead at the spot's level is a blend of their leads at the two sides.
proof fn neighbors_keep_order(
  a: Segment,
  b: Segment,
  south: Coordinate,
  north: Coordinate,
  spot: Spot,
) {
  require a.from.y < a.to.y, b.from.y < b.to.y, lead(a, b, south) >= 0, lead(a, b, north) >= 0
  require spot.scale > 0, spot.scale * south <= spot.y < spot.scale * north

  claim spot_side(a, spot).sign() <= spot_side(b, spot).sign()

  (rise_a, rise_b) = (a.to.y - a.from.y, b.to.y - b.from.y)
  (above, below) = (spot.scale * north - spot.y, spot.y - spot.scale * south)
  prove south < north
  prove (north - south) * (spot_side(b, spot) * rise_a - spot_side(a, spot) * rise_b)
    == above * lead(a, b, south) + below * lead(a, b, north)
}

proof fn band_decides(band: Band, edges: [Segment], to_west: Int, spot: Spot) {
  require is_band_of(band, edges), spot.scale > 0, splits_alike(edges, band.level, spot)
  require is_sorted_around(band.crossing, edges, spot), 0 <= to_west <= band.crossing.size
  require every k, i in band.crossing { (spot_side(edges[i], spot) < 0) == (k < to_west) }

  claim encloses_spot(edges, spot)
    == ((band.crossing.size - to_west) % 2 == 1
      or (band.crossing.get(to_west) is some(next) and spot_side(edges[next], spot) == 0)
      or (spot.scale * band.level == spot.y and any edge in band.ending { lies_on(spot, edge) }))

  prove every edge in edges {
    passes_east_of_spot(edge, spot) == (leaves(edge, band.level) and spot_side(edge, spot) > 0)
      and (if leaves(edge, band.level) {
        lies_on(spot, edge) == (spot_side(edge, spot) == 0)
      } else {
        not lies_on(spot, edge) or (edge.to.y == band.level and spot.scale * band.level == spot.y)
      })
  }

  count_same(
    edges,
    edge => passes_east_of_spot(edge, spot),
    edge => leaves(edge, band.level) and spot_side(edge, spot) > 0,
  )
  if not (band.crossing.get(to_west) is some(next) and spot_side(edges[next], spot) == 0) {
    prove every k, i in band.crossing {
      is_east(edges, i, spot) == (k >= to_west) and spot_side(edges[i], spot) != 0
    }

    count_last(band.crossing, to_west, i => is_east(edges, i, spot))
  }
}

proof fn count_last(indexes: [u16], start: Int, passes: fn(u16) -> Bool) {
  require start >= 0, every k, i in indexes { passes(i) == (k >= start) }

  claim indexes.count(passes) == max(indexes.size - start, 0)

  if indexes.size > 0 { count_last(indexes[..indexes.size - 1], start, passes) }
}
