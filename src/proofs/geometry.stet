// Why the tests on segments mean what their claims say.
part of geometry

// ## Clearances

spec fn is_nearest_far(line: Segment, point: Point, clearance: Int) -> Bool {
  (progress, length_squared) = (line.progress(point), line.progress(line.to))
  if progress <= 0 { return are_apart(point, line.from, clearance) }
  if progress >= length_squared { return are_apart(point, line.to, clearance) }
  square(line.side(point)) >= square(clearance) * length_squared
}

proof fn nearest_spot_decides(line: Segment, point: Point, clearance: Distance) {
  claim is_nearest_far(line, point, clearance) == is_all_far(line, point, clearance)

  if is_nearest_far(line, point, clearance) {
    prove every spot: Spot {
      if lies_on(spot, line) { is_far(spot, point, clearance) }
    } by {
      others_are_farther(line, spot, point, clearance)
    }
  } else {
    nearest_is_near(line, point, clearance)
  }
}

proof fn nearest_is_near(line: Segment, point: Point, clearance: Distance) {
  require not is_nearest_far(line, point, clearance)

  claim lies_on(nearest_spot(line, point), line)
  claim not is_far(nearest_spot(line, point), point, clearance)

  (part, whole) = (line.progress(point), line.progress(line.to))
  if 0 < part < whole {
    (x, y) = (point.x - line.from.x, point.y - line.from.y)
    (dx, dy) = (line.to.x - line.from.x, line.to.y - line.from.y)
    foot_is_near(x, y, dx, dy, part, whole, clearance)
    foot = nearest_spot(line, point)
    prove foot.scale * point.x - foot.x == whole * x - part * dx
    prove foot.scale * point.y - foot.y == whole * y - part * dy
  }
}

proof fn foot_is_near(x: Int, y: Int, dx: Int, dy: Int, part: Int, whole: Int, gap: Int) {
  require part == dx * x + dy * y, whole == square(dx) + square(dy), 0 < part < whole
  require square(dx * y - dy * x) < square(gap) * whole

  claim min(0, whole * dx) <= part * dx <= max(0, whole * dx)
  claim min(0, whole * dy) <= part * dy <= max(0, whole * dy)
  claim square(whole * x - part * dx) + square(whole * y - part * dy) < square(whole * gap)

  prove square(whole * x - part * dx) + square(whole * y - part * dy)
    == whole * square(dx * y - dy * x)

  multiplying_keeps_order(square(dx * y - dy * x), square(gap) * whole, whole)
}

proof fn multiplying_keeps_order(a: Int, b: Int, factor: Int) {
  require factor > 0

  claim (a < b) == (factor * a < factor * b)
}

proof fn others_are_farther(line: Segment, spot: Spot, point: Point, clearance: Distance) {
  require lies_on(spot, line), is_nearest_far(line, point, clearance)

  claim is_far(spot, point, clearance)

  scale = spot.scale
  (x, y) = (point.x - line.from.x, point.y - line.from.y)
  (sx, sy) = (spot.x - scale * line.from.x, spot.y - scale * line.from.y)
  (dx, dy) = (line.to.x - line.from.x, line.to.y - line.from.y)
  if line.progress(point) <= 0 {
    end_is_nearest(x, y, dx, dy, sx, sy, scale, clearance)
  } else if line.progress(point) >= line.progress(line.to) {
    end_is_nearest(x - dx, y - dy, -dx, -dy, sx - scale * dx, sy - scale * dy, scale, clearance)
  } else {
    foot_is_nearest(x, y, dx, dy, sx, sy, scale, clearance)
  }
}

// In both of these, the point is at (x, y), the segment runs from the origin to (dx, dy), and the
// spot is at (sx / scale, sy / scale).
proof fn end_is_nearest(x: Int, y: Int, dx: Int, dy: Int, sx: Int, sy: Int, scale: Int, gap: Int) {
  require scale > 0, dx * sy == dy * sx
  require min(0, scale * dx) <= sx <= max(0, scale * dx),
    min(0, scale * dy) <= sy <= max(0, scale * dy)
  require x * dx + y * dy <= 0, square(x) + square(y) >= square(gap)

  claim square(scale * x - sx) + square(scale * y - sy) >= square(scale * gap)

  // The segment leads away from the point, so moving along it only adds to the distance.
  prove sx * dx >= 0 and sy * dy >= 0
  prove scale * (x * sx + y * sy) <= 0
  prove square(scale) * (square(x) + square(y)) >= square(scale) * square(gap)
}

proof fn foot_is_nearest(x: Int, y: Int, dx: Int, dy: Int, sx: Int, sy: Int, scale: Int, gap: Int) {
  require square(dx) + square(dy) > 0, dx * sy == dy * sx
  require square(dx * y - dy * x) >= square(gap) * (square(dx) + square(dy))

  claim square(scale * x - sx) + square(scale * y - sy) >= square(scale * gap)

  (east, north) = (scale * x - sx, scale * y - sy)
  length_squared = square(dx) + square(dy)
  prove (square(east) + square(north)) * length_squared
    == square(scale) * square(dx * y - dy * x) + square(dx * east + dy * north)
  prove square(scale) * square(dx * y - dy * x) >= square(scale * gap) * length_squared
  prove square(dx * east + dy * north) >= 0
}

pub proof fn far_from_rectangle(bounds: Bounds, line: Segment, point: Point, clearance: Distance) {
  require bounds.has(line.from), bounds.has(line.to)
  require not bounds.is_near(point, clearance)

  claim is_all_far(line, point, clearance)

  prove every spot: Spot {
    if lies_on(spot, line) { is_far(spot, point, clearance) }
  } by {
    far_along_one_axis(line.from.x, line.to.x, spot.x, spot.scale, point.x, clearance)
    far_along_one_axis(line.from.y, line.to.y, spot.y, spot.scale, point.y, clearance)
  }
}

proof fn far_along_one_axis(from: Int, to: Int, spot: Int, scale: Int, point: Int, gap: Distance) {
  require scale > 0
  require min(0, scale * (to - from)) <= spot - scale * from <= max(0, scale * (to - from))

  claim square(scale * point - spot) >= 0
  claim if point + gap < min(from, to) or point - gap > max(from, to) {
    square(scale * point - spot) >= square(scale * gap)
  }

  prove if point + gap < min(from, to) { spot - scale * point >= scale * gap }
  prove if point - gap > max(from, to) { scale * point - spot >= scale * gap }
}

// ## The nearest spot

proof fn foot_distance(line: Segment, point: Point, reach: Int) {
  require 0 < line.progress(point) < line.progress(line.to)

  claim is_within(nearest_spot(line, point), point, reach)
    == (square(line.side(point)) <= square(reach) * line.progress(line.to))

  whole = line.progress(line.to)
  prove scaled_distance_squared(nearest_spot(line, point), point)
    == whole * square(line.side(point))
  multiplying_keeps_order(square(reach) * whole, square(line.side(point)), whole)
}

// The formula for the nearest spot gives a spot on the segment, and no other is nearer.
pub proof fn nearest_spot_is_nearest(line: Segment, point: Point, other: Spot) {
  require lies_on(other, line)

  claim lies_on(nearest_spot(line, point), line)
  claim square(other.scale) * scaled_distance_squared(nearest_spot(line, point), point)
    <= square(nearest_spot(line, point).scale) * scaled_distance_squared(other, point)

  scale = other.scale
  (x, y) = (point.x - line.from.x, point.y - line.from.y)
  (sx, sy) = (other.x - scale * line.from.x, other.y - scale * line.from.y)
  (dx, dy) = (line.to.x - line.from.x, line.to.y - line.from.y)
  (part, whole) = (line.progress(point), line.progress(line.to))
  if part <= 0 {
    none_beats_the_end(x, y, dx, dy, sx, sy, scale)
  } else if part >= whole {
    none_beats_the_end(x - dx, y - dy, -dx, -dy, sx - scale * dx, sy - scale * dy, scale)
  } else {
    foot_is_on_line(line, part, whole)
    none_beats_the_foot(x, y, dx, dy, sx, sy, scale, whole, line.side(point))
    prove scaled_distance_squared(nearest_spot(line, point), point)
      == whole * square(line.side(point))
    prove scaled_distance_squared(other, point) == square(scale * x - sx) + square(scale * y - sy)
  }
}

proof fn foot_is_on_line(line: Segment, part: Int, whole: Int) {
  require 0 < part < whole

  claim lies_on(
    Spot {
      x: whole * line.from.x + part * (line.to.x - line.from.x),
      y: whole * line.from.y + part * (line.to.y - line.from.y),
      scale: whole,
    },
    line,
  )
}

// These name their numbers as `end_is_nearest` does.
proof fn none_beats_the_end(x: Int, y: Int, dx: Int, dy: Int, sx: Int, sy: Int, scale: Int) {
  require scale > 0, dx * sy == dy * sx, x * dx + y * dy <= 0
  require min(0, scale * dx) <= sx <= max(0, scale * dx),
    min(0, scale * dy) <= sy <= max(0, scale * dy)

  claim square(scale * x - sx) + square(scale * y - sy) >= square(scale) * (square(x) + square(y))

  prove sx * dx >= 0 and sy * dy >= 0
}

proof fn none_beats_the_foot(
  x: Int,
  y: Int,
  dx: Int,
  dy: Int,
  sx: Int,
  sy: Int,
  scale: Int,
  whole: Int,
  side: Int,
) {
  require whole == square(dx) + square(dy), side == dx * y - dy * x, dx * sy == dy * sx

  claim square(scale) * (whole * square(side))
    <= square(whole) * (square(scale * x - sx) + square(scale * y - sy))

  (east, north) = (scale * x - sx, scale * y - sy)
  prove (square(east) + square(north)) * whole
    == square(scale) * square(side) + square(dx * east + dy * north)
  prove square(dx * east + dy * north) >= 0
  scaling_keeps_order(square(scale) * square(side), (square(east) + square(north)) * whole, whole)
}

pub proof fn beyond_rectangle(bounds: Bounds, line: Segment, point: Point, reach: Distance) {
  require bounds.has(line.from), bounds.has(line.to), not bounds.is_near(point, reach)

  claim not is_within(nearest_spot(line, point), point, reach)

  nearest_spot_is_nearest(line, point, spot_at(line.from))
  spot = nearest_spot(line, point)
  beyond_along_one_axis(line.from.x, line.to.x, spot.x, spot.scale, point.x, reach)
  beyond_along_one_axis(line.from.y, line.to.y, spot.y, spot.scale, point.y, reach)
}

proof fn beyond_along_one_axis(
  from: Int,
  to: Int,
  spot: Int,
  scale: Int,
  point: Int,
  reach: Distance,
) {
  require scale > 0
  require min(0, scale * (to - from)) <= spot - scale * from <= max(0, scale * (to - from))

  claim square(scale * point - spot) >= 0
  claim if point + reach < min(from, to) or point - reach > max(from, to) {
    square(scale * point - spot) > square(scale * reach)
  }

  prove if point + reach < min(from, to) { spot - scale * point > scale * reach }
  prove if point - reach > max(from, to) { scale * point - spot > scale * reach }
}
