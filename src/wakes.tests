import ./turbine { CurvePoint }
import ./wind { Direction, Frequency, Width }

// Its power is 250 kW for each m/s over 4, up to 12 m/s. At Ct = 0.75, a is one half.
fn sample_turbine() -> Turbine {
  Turbine.of(100, [
    CurvePoint { speed: 4, power: 0, thrust: 0.75 },
    CurvePoint { speed: 12, power: 2_000, thrust: 0.75 },
    CurvePoint { speed: 25, power: 2_000, thrust: 0.1 },
  ])
}

fn one_wind(direction: Direction, width: Width = 0, speed: turbine.Speed = 10) -> Wakes {
  sector = Sector { direction, width, frequencies: [Frequency { speed, hours: 1_000 }] }
  Wakes(sample_turbine(), Rose.calm().with_sector(sector), 0.05)
}

fn megawatt_hours(wakes: Wakes, farm: [(geometry.Coordinate, geometry.Coordinate)]) -> List<Int> {
  wakes.energies(farm.map(((x, y)) => Point { x, y })).map(energy => (energy + 500_000) / 1_000_000)
}

// 1,000 m behind a rotor the cone is twice as wide, so w is 1/4, and 10 m/s slows to 8.75. At
// 2,000 m w is 1/9, which combines with 1/4 to 0.2736, and leaves 8.632 m/s.
test "a row of turbines loses what's worked out by hand" {
  row: List<(geometry.Coordinate, geometry.Coordinate)> = [(0, 0), (1_000, 0), (2_000, 0)]
  expect megawatt_hours(one_wind(270), row) == [1_500, 1_188, 1_158]
  expect megawatt_hours(one_wind(90), row) == [1_158, 1_188, 1_500]
  expect megawatt_hours(one_wind(0), row) == [1_500, 1_500, 1_500]
}

test "a storm that stops the first turbine doesn't let the second one run" {
  expect megawatt_hours(one_wind(270, speed: 26), [(0, 0), (300, 0)]) == [0, 0]
}

type Nearby = Int where -600 <= it <= 600
type Bearing = Int where 0 <= it < 360
type Farm = List<(Nearby, Nearby)> where it.size <= 6

// The share of a rotor of radius 50 that's in a cone, found by cutting the rotor into strips.
fn plain_share(cone: F64, aside: F64) -> F64 {
  var inside = 0.0, whole = 0.0
  for strip in 0..400 {
    y = (F64(strip) + 0.5) / 8.0
    half = (50.0 * 50.0 - y * y).sqrt()
    cone_half = (cone * cone - y * y).sqrt()
    inside += max(min(aside + half, cone_half) - max(aside - half, -cone_half), 0.0)
    whole += 2.0 * half
  }

  inside / whole
}

fn plain_megawatt_hours(from: Bearing, farm: Farm, target: (Nearby, Nearby)) -> F64 {
  (sine, cosine) = (F64(from).to_radians().sin(), F64(from).to_radians().cos())
  var squares = 0.0
  for (x, y) in farm {
    (east, north) = (F64(x - target.0), F64(y - target.1))
    upwind = east * sine + north * cosine
    if upwind < 1e-6 { continue }
    cone = 50.0 + 0.05 * upwind
    w = (50.0 / cone).powi(2) * plain_share(cone, (east * cosine - north * sine).abs())
    squares += w * w
  }

  250.0 * (10.0 * (1.0 - 0.5 * min(squares.sqrt(), 1.0)) - 4.0)
}

test "the energies agree with a plain model" (from: Bearing, farm: Farm) {
  energies = one_wind(Direction(from)).energies(farm.map(((x, y)) => Point { x, y }))
  for i, target in farm {
    expect (F64(energies[i]) / 1e6 - plain_megawatt_hours(from, farm, target)).abs() < 0.5
  }
}

test "a sector's wind is the average of its headings" {
  farm = [Point { x: 0, y: 0 }, Point { x: 500, y: 60 }]
  parts = one_wind(265).energies(farm)[1]
    + one_wind(270).energies(farm)[1]
    + one_wind(275).energies(farm)[1]
  expect (one_wind(270, 15).energies(farm)[1] - parts / 3).abs() < 10
  expect one_wind(270, 15).energy_alone() == 1_500_000_000
}
