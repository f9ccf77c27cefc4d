fn sector(direction: Direction, width: Width, hours: Hours) -> Sector {
  Sector { direction, width, frequencies: [Frequency { speed: 8, hours }] }
}

fn degrees(tenths: Int) -> Tenths {
  Tenths.from_ratio(tenths, 10, :half_even) else panic("it's small")
}

test "a wind is named for where it comes from" {
  expect Heading.of_wind_from(0.0) == Heading { east: 0, north: -heading_length }
  expect Heading.of_wind_from(270.0) == Heading { east: heading_length, north: 0 }
  expect Heading.of_wind_from(225.0) == Heading { east: 707_107, north: 707_107 }
}

test "a sector is spread evenly around its direction" {
  expect sector(90, 0, 1).headings() == [Heading.of_wind_from(90.0)]
  expect sector(0, 15, 1).headings() == [355.0, 0.0, 5.0].map(from => Heading.of_wind_from(from))
  expect sector(0, 22.5, 1).headings().size == 5
}

// The model has no trigonometry. It starts with air that goes south, and turns it clockwise by a
// tenth of a degree at a time.
test "every direction that can be given has its heading, to the nearest millionth" {
  (cosine, sine) = (0.9999984769132877, 0.0017453283658983088)
  var east = 0.0, north = -1e6
  for tenths in 0..3_600 {
    [heading] = sector(Direction(degrees(tenths)), 0, 1).headings() else panic("it has no width")
    expect (F64(heading.east) - east).abs() < 0.501 and (F64(heading.north) - north).abs() < 0.501
    (east, north) = (east * cosine + north * sine, north * cosine - east * sine)
  }
}

// How many degrees clockwise of the direction the heading's wind is from, between -180 and 180.
fn offset_from(direction: Direction, heading: Heading) -> F64 {
  from = F64(-heading.east).atan2(F64(-heading.north)).to_degrees()
  (from - F64(direction) + 900.0) % 360.0 - 180.0
}

test "a sector of any width is cut into equal steps of at most 5 degrees, with a heading in each" {
  for tenths in 1..=3_600 {
    direction = Direction(degrees(tenths * 1_237 % 3_600))
    width = Width(degrees(tenths))
    headings = sector(direction, width, 1).headings()
    step = F64(width) / F64(headings.size)
    expect step <= 5.0

    var side = -F64(width) / 2.0
    for heading in headings {
      expect (offset_from(direction, heading) - (side + step / 2.0)).abs() < 0.0001
      side += step
    }
  }
}

test "a sector replaces the one that had its direction" {
  rose = Rose.calm().with_sector(sector(270, 30, 8_000)).with_sector(sector(90, 30, 700))
  expect rose.with_sector(sector(270, 10, 8_084)).sectors
    == [sector(90, 30, 700), sector(270, 10, 8_084)]
  expect rose.with_sector(Sector { direction: 90, width: 0, frequencies: [] }).sectors
    == [sector(270, 30, 8_000)]
}

test "a rose fits in a year and in a circle" {
  rose = Rose.calm().with_sector(sector(270, 300, 8_000))
  expect rose.with_sector(sector(90, 30, 784.01)) fails Refusal { reason: :bad, .. }
  expect rose.with_sector(sector(90, 60.1, 1)) fails Refusal { reason: :bad, .. }
}
