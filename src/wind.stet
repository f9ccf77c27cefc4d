// How often each wind blows.
import bytes { Bytes }
import ./decimals { Hundredths, Tenths }
import ./refusal { Refusal }
import ./turbine { Speed }

const max_sectors = 72
const max_speeds = 100
const hours_in_leap_year = 8_784

// A wake is about ten degrees wide. If a sector's wind came only from its middle, a search would
// hide turbines between the sectors and report almost no loss. So it's spread in steps this small.
const max_step_degrees = 5

pub type Direction = Tenths where 0 <= it < 360  // Where the wind is from: 0 is north and 90 east.
pub type Width = Tenths where 0 <= it <= 360
pub type Hours = Hundredths where 0 <= it <= hours_in_leap_year

pub data Frequency { speed: Speed, hours: Hours }  // The hours are per year.
pub data Sector { direction: Direction, width: Width, frequencies: List<Frequency> }

// The sectors are in order of direction. For the rest of the year it's calm.
pub type Rose { pub readonly sectors: List<Sector> }

pub Rose is Bytes

pub fn Rose.calm() -> Rose { Rose { sectors: [] } }

// Returns the rose with this sector in place of any that had its direction. A sector with no
// frequencies is left out.
pub fn Rose.with_sector(self, sector: Sector) -> Rose {
  var sectors = @sectors.filter(other => other.direction != sector.direction)
  if not sector.frequencies.is_empty() { sectors.push(sector) }
  sectors.sort_by(each => each.direction.units)

  if sectors.size > max_sectors or sector.frequencies.size > max_speeds {
    fail Refusal(:full, "a study can have {max_sectors} directions, with {max_speeds} speeds each")
  }

  if sectors.sum(each => each.width) > 360 {
    fail Refusal(:bad, "the sectors would be more than 360 degrees wide in all")
  }

  if sectors.sum(each => each.frequencies.sum(frequency => frequency.hours)) > hours_in_leap_year {
    fail Refusal(:bad, "the winds would blow for more than {hours_in_leap_year} hours a year")
  }

  Rose { sectors }
}

// ## Headings

pub const heading_length = 1_000_000

type Component = Int where -heading_length <= it <= heading_length

// The way that the air travels. It's in integers, so that it's exact which turbine is upwind.
pub data Heading { east: Component, north: Component }

pub fn Heading.of_wind_from(degrees: F64) -> Heading {
  angle = degrees.to_radians()
  Heading { east: component(-angle.sin()), north: component(-angle.cos()) }
}

fn component(share: F64) -> Component {
  (share * F64(heading_length)).round().to_int(-heading_length, heading_length)
    else panic("a sine is from -1 to 1")
}

// The sector's hours are shared equally among these.
pub fn Sector.headings(self) -> List<Heading> {
  count = max(@width.to_int(:ceiling).ceil_div(max_step_degrees), 1)
  List.filled_by(count, i => {
    Heading.of_wind_from(F64(@direction) + F64(@width) * ((F64(i) + 0.5) / F64(count) - 0.5))
  })
}
