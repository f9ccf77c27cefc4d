fn at(x: Coordinate, y: Coordinate) -> Point { Point { x, y } }

fn line(x1: Coordinate, y1: Coordinate, x2: Coordinate, y2: Coordinate) -> Segment {
  Segment { from: at(x1, y1), to: at(x2, y2) }
}

test "exactly the clearance is far enough, beside a segment or past its ends" {
  slope = line(0, 0, 400, 300)
  for point in [at(170, 190), at(230, 110), at(-50, 0), at(430, 340)] {
    expect slope.is_clear_of(point, 50)
    expect not slope.is_clear_of(point, 51)
  }
}

test "the corners of the map don't overflow" {
  far = max_coordinate
  diagonal = line(-far, -far, far, far)
  expect diagonal.is_clear_of(at(-far, far), max_distance)
  expect not diagonal.is_clear_of(at(1, 0), 1)
  expect diagonal.crosses(line(-far, far, far, -far))
}

test "segments that only touch don't cross" {
  base = line(0, 0, 10, 0)
  for other in [line(5, 0, 5, 5), line(10, 0, 20, 0), line(2, 0, 4, 0), line(-5, 0, 15, 0)] {
    expect not base.crosses(other)
  }

  expect base.crosses(line(5, -1, 5, 1))
}

test "a segment is cut only at the points on it, in its own direction" {
  cuts = [at(2, 2), at(7, 7), at(2, 2), at(9, 9), at(3, 4), at(12, 12)]
  expect line(9, 9, 0, 0).cut_at(cuts) == [line(9, 9, 7, 7), line(7, 7, 2, 2), line(2, 2, 0, 0)]
}

fn Place.is_at(self, point: Point) -> Bool {
  @x == i128(@scale) * point.x and @y == i128(@scale) * point.y
}

test "exactly the reach is near enough, beside a segment or past its ends" {
  slope = line(0, 0, 400, 300)
  (point, halfway) = each(
    (at(170, 190), at(185, 170)),
    (at(230, 110), at(215, 130)),
    (at(-50, 0), at(-25, 0)),
    (at(430, 340), at(415, 320)),
  )
  expect slope.halfway_from(point, 50) is some(place) and place.is_at(halfway)
  expect slope.halfway_from(point, 49) is none
}

test "a place is exact, even a fraction of a micron from the longest segment" {
  far = max_coordinate
  diagonal = line(-far, -far, far, far - 1)
  corner = at(far - 1, far - 2)
  place = diagonal.halfway_from(corner, 1) else panic("it's nearer than that")
  expect diagonal.side(corner) == -1
  expect 2 * diagonal.side_of(place) == -i128(place.scale)
  expect not diagonal.has_place(place)
}

test "a segment has the places between its ends, and no others on its line" {
  expect line(0, 0, 3, 1).has_place(Place { x: 3, y: 1, scale: 2 })
  expect not line(0, 0, 3, 1).has_place(Place { x: 9, y: 3, scale: 2 })
  expect not line(0, 0, 0, 1).has_place(Place { x: 0, y: 3, scale: 2 })
}
