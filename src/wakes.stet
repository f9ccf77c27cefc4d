// The wind that turbines take from one another, by Jensen's model. A wake is a cone that widens
// behind a rotor. In it, a free wind of speed v slows to v * (1 - a * w):
// - a is 1 - sqrt(1 - Ct), with the thrust coefficient Ct read at v.
// - w is the rotor's area over the cone's, times the share of the second rotor that's in the cone.
//
// Several wakes combine as the root of the sum of their w². That square is called shade here. It
// doesn't depend on the speed, and it's an integer, so it can be added and taken away exactly.
import math { pi }
import ./decimals { Thousandths }
import ./geometry { Point }
import ./turbine { Turbine }
import ./wind { Heading, Rose, Sector, heading_length }

const full_shade = 1 << 30               // This is w = 1, directly behind a rotor.
pub const usual_shade = full_shade / 14  // This is w = 0.27, as in a full farm.

// Energy is tabulated at this many steps of w, and interpolated between them.
const steps = 1 << 10
const step_size = 1 << 5  // steps * step_size is the root of full_shade.

pub type Decay = Thousandths where 0.01 <= it <= 0.2  // The cone's gain in radius, for each meter.
pub type WattHours = Int                              // Always for a year.

// One heading of the wind, and where its sector's table begins in `Wakes.yields`.
data Breeze { heading: Heading, table_start: Size }

pub type Wakes { radius: F64, decay: F64, breezes: List<Breeze>, yields: List<WattHours> }

pub fn Wakes.new(model: Turbine, rose: Rose, decay: Decay) -> Wakes {
  claim result.headings() == rose.sectors.flat_map(sector => sector.headings())

  var breezes = List<Breeze>(), yields = List<WattHours>()
  for sector in rose.sectors {
    headings = sector.headings()
    for heading in headings { breezes.push(Breeze { heading, table_start: yields.size }) }
    for step in 0..=steps {
      energy = sector_energy(model, sector, F64(step) / F64(steps)) / F64(headings.size)
      yields.push(energy.round().to_int() else panic("power and hours are both limited"))
    }
  }

  Wakes { radius: F64(model.diameter) / 2.0, decay: F64(decay), breezes, yields }
}

fn sector_energy(model: Turbine, sector: Sector, w: F64) -> F64 {
  sector.frequencies.sum(frequency => {
    speed = F64(frequency.speed)
    slowing = 1.0 - (1.0 - model.thrust_at(speed)).sqrt()
    1_000.0 * model.power_at(speed * (1.0 - slowing * w)) * F64(frequency.hours)
  })
}

pub spec fn Wakes.headings(self) -> [Heading] { @breezes.map(breeze => breeze.heading) }

pub fn Wakes.breeze_count(self) -> Size { @breezes.size }

// ## One turbine's wake

// The shade that a turbine casts on one that's this many meters east and north of it.
pub fn Wakes.shade_at(self, breeze: Size, east: Int, north: Int) -> u32 {
  heading = @breezes[breeze].heading
  along = east * heading.east + north * heading.north
  if along <= 0 { return 0 }

  cone = @radius + @decay * F64(along) / F64(heading_length)
  aside = F64((east * heading.north - north * heading.east).abs()) / F64(heading_length)
  if aside >= cone + @radius { return 0 }

  w = shared_area(@radius, cone, aside) / (pi * cone * cone)
  u32((w * w * F64(full_shade)).to_int(0, full_shade) else panic("a cone is wider than its rotor"))
}

// The area that two circles have in common, given that they overlap.
fn shared_area(small: F64, large: F64, apart: F64) -> F64 {
  if apart <= large - small { return pi * small * small }
  cap_area(small, large, apart) + cap_area(large, small, apart)
}

// The area of a circle that's beyond the line through the two points where another one crosses it.
fn cap_area(radius: F64, other: F64, apart: F64) -> F64 {
  cosine = (apart * apart + radius * radius - other * other) / (2.0 * apart * radius)
  angle = cosine.clamp(-1.0, 1.0).acos()  // Rounding can take it just past 1 as the circles touch.
  radius * radius * (angle - angle.sin() * angle.cos())
}

// ## Energy

// What a turbine makes in this breeze. However many wakes it's in, the air is no slower than it is
// directly behind one rotor.
pub fn Wakes.energy_in_shade(self, breeze: Size, shade: Int) -> WattHours {
  start = @breezes[breeze].table_start
  if shade >= full_shade { return @yields[start + steps] }
  root = F64(shade).sqrt().to_int(0, steps * step_size) else panic("shade is never negative")
  (low, high) = (@yields[start + root / step_size], @yields[start + root / step_size + 1])
  low + (high - low) * (root % step_size) / step_size
}

fn Wakes.shade_from(self, breeze: Size, source: Point, target: Point) -> Int {
  @shade_at(breeze, target.x - source.x, target.y - source.y)
}

fn Wakes.energy_in_breeze(self, breeze: Size, target: Point, farm: [Point]) -> WattHours {
  // **Downwind.** It makes just what it would if only the turbines upwind of it were there.
  claim result == @energy_in_shade(
    breeze,
    farm
      .filter(source => is_upwind(@breezes[breeze].heading, source, target))
      .sum(source => @shade_from(breeze, source, target)),
  )
  claim result == @energy_from_upwind(breeze, target, farm)

  @energy_in_shade(breeze, farm.sum(source => @shade_from(breeze, source, target)))
}

fn Wakes.energy_at(self, target: Point, farm: [Point]) -> WattHours {
  claim result == @energy_behind(target, farm)

  var total = 0
  for breeze in 0..@breezes.size {
    invariant total == range_list(0, breeze).sum(done => @energy_from_upwind(done, target, farm))

    total += @energy_in_breeze(breeze, target, farm)
  }

  total
}

// What each of the farm's turbines makes.
pub fn Wakes.energies(self, farm: [Point]) -> List<WattHours> {
  claim result.size == farm.size
  claim every i, target in farm { result[i] == @energy_behind(target, farm) }

  farm.map(target => @energy_at(target, farm))
}

// What a turbine makes with no others around it.
pub fn Wakes.energy_alone(self) -> WattHours { @breezes.sum(breeze => @yields[breeze.table_start]) }

pub fn Wakes.approximate_bytes(self) -> Int { 8 * @yields.size }

// ## What the claims mean by upwind

// Whether the air reaches the source before it reaches the target.
spec fn is_upwind(heading: Heading, source: Point, target: Point) -> Bool {
  source.x * heading.east + source.y * heading.north
    < target.x * heading.east + target.y * heading.north
}

// What a turbine makes in a year if, in each breeze, only the turbines upwind of it are there.
pub spec fn Wakes.energy_behind(self, target: Point, farm: [Point]) -> Int {
  range_list(0, @breezes.size).sum(breeze => @energy_from_upwind(breeze, target, farm))
}

spec fn Wakes.energy_from_upwind(self, breeze: Int, target: Point, farm: [Point]) -> Int {
  if not 0 <= breeze < @breezes.size { return 0 }
  upwind = farm.filter(source => is_upwind(@breezes[breeze].heading, source, target))
  shade = upwind.sum(source => @known_shade(breeze, source, target) else 0)
  if Int.min_value() <= shade <= Int.max_value() { @known_energy(breeze, shade) else 0 } else { 0 }
}

// A claim can add up calls that might panic only through functions like these. To a proof, they're
// none if the call doesn't return.
fn Wakes.known_shade(self, breeze: Size, source: Point, target: Point) -> Int? {
  @shade_from(breeze, source, target)
}

fn Wakes.known_energy(self, breeze: Size, shade: Int) -> WattHours? {
  @energy_in_shade(breeze, shade)
}
