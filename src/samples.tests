// Studies for the tests of several modules.
import random
import ./geometry { Coordinate, Point }
import ./outline { Outline }
import ./protocol
import ./region { Region, RegionInputs }
import ./study { Study }

// A lone turbine makes 1,500 MWh, from a wind that's always from the west.
pub const settings = """
  CLEARANCES 400 100 300
  TURBINE 100 4:0:0.75 12:2000:0.75 25:2000:0.1
  WIND 270 0 10:1000
  DECAY 0.05
  CAP 10
  """

pub fn rectangle(name: Str, status: Str, west: Int, south: Int, east: Int, north: Int) -> Text {
  "PARCEL {name} {status} {west},{south} {east},{south} {east},{north} {west},{north}"
}

// Returns the study that has the settings above, and then these commands.
pub fn study_of(commands: [Text]) -> Study {
  var made = Study {}
  for line in "{settings}\n{commands.join("\n")}".trim().lines() {
    :change(change) = protocol.parse(line) else panic("that isn't a change")
    _ = made.apply(change)
  }

  made
}

pub fn region_of(commands: [Text]) -> Region { Region(RegionInputs.of(study_of(commands))) }

pub fn points(pairs: [(Coordinate, Coordinate)]) -> List<Point> {
  pairs.map(((x, y)) => Point { x, y })
}

// ## Drawn shapes

// Draws one or two rings whose corners are whole steps from the origin, until they make an outline.
// On so coarse a grid, shapes often share a corner or a stretch of border, and often slant or turn
// inward.
pub fn draw_outline(
  edit rng: random.Rng,
  across: Int,
  step: Int = 1_000,
  origin: Point = Point { x: 0, y: 0 },
) -> Outline {
  ring_count = if rng.chance(0.3) { 2 } else { 1 }
  loop {
    rings = List.filled_by(ring_count, _ => {
      List.filled_by(rng.between(3, 5), _ => {
        Point {
          x: origin.x + step * rng.between(0, across),
          y: origin.y + step * rng.between(0, across),
        }
      })
    })

    return Outline.of(rings) catch _ { continue }
  }
}
