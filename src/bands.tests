import random
import ./geometry { Point }
import ./samples { draw_outline, points }

test "bands cover what their outline does, even level with a corner or on an edge" (seed: Int) {
  var rng = random.new(seed)
  shape = draw_outline(edit rng, 4)
  bands = Bands(shape)
  for x in -250..=4_250 by 250 {
    for y in -250..=4_250 by 250 {
      expect bands.covers(Place { x: 3 * x, y: 3 * y, scale: 3 }) == shape.covers(Point { x, y })
    }
  }
}

test "slivers that are far less than a meter apart are told from the space between them" {
  far = geometry.max_coordinate
  slivers = List.filled_by(100, i => points([(2 * i, 0), (2 * i + 1, 0), (far - 200 + 2 * i, 1)]))
  bands = Bands(Outline.of(slivers))

  // Halfway up, each is half a meter wide, and they begin every two meters.
  for quarters in -4..804 {
    place = Place { x: 2 * (far - 200) + quarters, y: 2, scale: 4 }
    expect bands.covers(place) == (0 <= quarters < 800 and quarters % 8 <= 2)
  }
}
