// Why an outline's rings are closed, and its shortcuts give the right answers.
part of outline

// ## Rings

spec fn is_closed(edges: [Segment]) -> Bool {
  (every edge in edges { edge.from != edge.to })
    and every corner: Point { surplus(edges, corner) == 0 }
}

// How many more edges leave the corner than arrive at it.
spec fn surplus(edges: [Segment], corner: Point) -> Int {
  edges.count(edge => edge.from == corner) - edges.count(edge => edge.to == corner)
}

proof fn ring_is_closed(ring: [Point], sides: [Segment]) {
  require sides.size == ring.size
  require every i, side in sides {
    side.from == ring[i] and side.to == ring[(i + 1) % ring.size]
  }

  claim is_closed(sides.filter(edge => edge.from != edge.to))

  if sides.size > 0 {
    prove every corner: Point {
      surplus(sides.filter(edge => edge.from != edge.to), corner) == 0
    } by {
      path_surplus(sides, corner)
      repeats_leave_no_surplus(sides, corner)
    }
  }
}

proof fn path_surplus(path: [Segment], corner: Point) {
  require path.size > 0, every i in 1..path.size { path[i - 1].to == path[i].from }

  claim surplus(path, corner)
    == (if path[0].from == corner { 1 } else { 0 })
      - (if path[path.size - 1].to == corner { 1 } else { 0 })

  if path.size > 1 { path_surplus(path[..path.size - 1], corner) }
}

proof fn repeats_leave_no_surplus(sides: [Segment], corner: Point) {
  claim surplus(sides.filter(edge => edge.from != edge.to), corner) == surplus(sides, corner)
}

proof fn rings_stay_closed(edges: [Segment], ring: [Segment]) {
  require is_closed(edges), is_closed(ring)

  claim is_closed(edges + ring)
  claim is_closed(edges + ring.reversed().map(edge => edge.reversed()))

  turned = ring.reversed().map(edge => edge.reversed())

  prove every corner: Point {
    surplus(edges + turned, corner) == surplus(edges, corner) + surplus(turned, corner)
  }
}

proof fn closed_means_same_corners(edges: [Segment]) {
  require is_closed(edges)

  claim is_permutation(edges.map(edge => edge.from), edges.map(edge => edge.to))

  (starts, ends) = (edges.map(edge => edge.from), edges.map(edge => edge.to))
  prove every corner in starts + ends { starts.count_of(corner) == ends.count_of(corner) }
}

// ## Inside and outside

proof fn side_tells_crossing(edge: Segment, point: Point) {
  claim lies_on(spot_at(point), edge)
    == (edge.side(point) == 0
      and min(edge.from.x, edge.to.x) <= point.x <= max(edge.from.x, edge.to.x)
      and min(edge.from.y, edge.to.y) <= point.y <= max(edge.from.y, edge.to.y))
  claim if not lies_on(spot_at(point), edge) {
    passes_east_of(edge, point)
      == (min(edge.from.y, edge.to.y) <= point.y < max(edge.from.y, edge.to.y)
        and (edge.side(point) > 0) == (edge.to.y > edge.from.y))
  }
}

proof fn encloses_only_within_bounds(shape: Outline, point: Point) {
  claim if encloses(shape.edges, point) { shape.bounds.has(point) }

  edges = shape.edges
  if point.x < shape.bounds.west {
    // The walk crosses every edge that passes its level, and a ring goes north as often as south.
    prove every edge in edges {
      passes_east_of(edge, point) == ((edge.from.y > point.y) != (edge.to.y > point.y))
    } by {
      wholly_to_one_side(edge, point)
    }

    crossings_pair_up(edges, point.y)
    (starts, ends) = (edges.map(edge => edge.from), edges.map(edge => edge.to))
    prove is_permutation(starts, ends)
    prove starts.count(corner => corner.y > point.y) == ends.count(corner => corner.y > point.y)
    count_same(
      edges,
      edge => passes_east_of(edge, point),
      edge => (edge.from.y > point.y) != (edge.to.y > point.y),
    )
  } else if not shape.bounds.has(point) {
    prove every edge in edges { not passes_east_of(edge, point) } by {
      wholly_to_one_side(edge, point)
    }
  }
}

proof fn wholly_to_one_side(edge: Segment, point: Point) {
  claim if point.x < min(edge.from.x, edge.to.x) {
    passes_east_of(edge, point) == ((edge.from.y > point.y) != (edge.to.y > point.y))
  }

  claim if point.x > max(edge.from.x, edge.to.x) { not passes_east_of(edge, point) }
}

proof fn crossings_pair_up(edges: [Segment], level: Int) {
  claim edges.count(edge => (edge.from.y > level) != (edge.to.y > level))
    == edges.count(edge => edge.from.y > level)
      - edges.count(edge => edge.to.y > level)
      + 2 * edges.count(edge => edge.from.y <= level and edge.to.y > level)
}

proof fn far_from_bounds(shape: Outline, point: Point, clearance: Distance) {
  require not shape.bounds.is_near(point, clearance)

  claim is_ground_far(shape.edges, point, clearance)

  encloses_only_within_bounds(shape, point)
  prove every edge in shape.edges { is_all_far(edge, point, clearance) } by {
    geometry.far_from_rectangle(shape.bounds, edge, point, clearance)
  }
}
