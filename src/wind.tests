fn sector(direction: Direction, width: Width, hours: Hours) -> Sector {
  Sector { direction, width, frequencies: [Frequency { speed: 8, hours }] }
}

test "a wind is named for where it comes from" {
  expect Heading.of_wind_from(0.0) == Heading { east: 0, north: -heading_length }
  expect Heading.of_wind_from(270.0) == Heading { east: heading_length, north: 0 }
  expect Heading.of_wind_from(225.0) == Heading { east: 707_107, north: 707_107 }
}

test "a sector is spread evenly around its direction" {
  expect sector(90, 0, 1).headings() == [Heading.of_wind_from(90.0)]
  expect sector(0, 15, 1).headings() == [355.0, 0.0, 5.0].map(from => Heading.of_wind_from(from))
  expect sector(0, 22.5, 1).headings().size == 5
}

test "a sector replaces the one that had its direction" {
  rose = Rose.calm().with_sector(sector(270, 30, 8_000)).with_sector(sector(90, 30, 700))
  expect rose.with_sector(sector(270, 10, 8_084)).sectors
    == [sector(90, 30, 700), sector(270, 10, 8_084)]
  expect rose.with_sector(Sector { direction: 90, width: 0, frequencies: [] }).sectors
    == [sector(270, 30, 8_000)]
}

test "a rose fits in a year and in a circle" {
  rose = Rose.calm().with_sector(sector(270, 300, 8_000))
  expect rose.with_sector(sector(90, 30, 784.01)) fails Refusal { reason: :bad, .. }
  expect rose.with_sector(sector(90, 60.1, 1)) fails Refusal { reason: :bad, .. }
}
