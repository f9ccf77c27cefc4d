import random
import ./geometry { Coordinate }
import ./outline { Outline }
import ./samples { draw_outline, points, rectangle, region_of }

fn verdict(area: Region, land: Land, turbines: [(Coordinate, Coordinate)]) -> Text {
  _ = Layout.approve(area, land, points(turbines)) catch refusal { return refusal.detail }
  "ok"
}

test "each rule is kept to the meter" {
  area = region_of([rectangle("a", "signed", 0, 0, 1000, 1000), "HOMES 1000,1000", "CAP 2"])
  expect verdict(area, [true], []) == "ok"
  expect verdict(area, [true], [(100, 100), (400, 100)]) == "ok"
  expect verdict(area, [true], [(760, 680)]) == "ok"
  expect verdict(area, [true], [(761, 680)]) == "761,680 is too near the home at 1000,1000"
  expect verdict(area, [true], [(99, 100)]) == "99,100 is too near unleased land"
  expect verdict(area, [true], [(-500, 500)]) == "-500,500 is not on included land"
  expect verdict(area, [false], [(500, 500)]) == "500,500 is not on included land"
  expect verdict(area, [true], [(100, 100), (399, 100)])
    == "399,100 is too near the turbine at 100,100"
  expect verdict(area, [true], [(100, 100), (400, 100), (700, 100)]) == "the cap is 2 turbines"
}

test "a slanting border needs no clearance, as far as there's an included parcel across it" {
  area = region_of([
    "PARCEL a signed 0,0 2000,0 2000,2000",
    "PARCEL b signed 200,200 1200,1200 200,1200",
  ])
  expect verdict(area, [true, true], [(700, 700)]) == "ok"
  expect verdict(area, [true, false], [(700, 700)]) == "700,700 is too near unleased land"
  expect verdict(area, [true, true], [(1400, 1350)]) == "1400,1350 is too near unleased land"
}

test "a home gets the largest distance that its parcels give it, to the meter" {
  (commands, land, distance) = each(
    ("SETBACK yard 250", [true, false, true], 250),
    ("SETBACK yard 250", [true, false, false], 400),
    ("SETBACK yard 600", [true, false, true], 600),
    ("SETBACK yard 600", [true, false, false], 400),
    ("SETBACK farm 250\nSETBACK lane 600", [true, true, true], 400),
    ("SETBACK yard 250\nHOMES 1100,500", [true, true, true], 400),
    ("SETBACK yard 250\nSETBACK lane 300\nHOMES 1100,500", [true, true, true], 300),
    ("SETBACK yard 250\nSETBACK lane 300\nHOMES 1100,500", [true, false, true], 400),
    ("SETBACK yard 600\nSETBACK lane 300\nHOMES 1100,500", [true, true, true], 600),
    ("SETBACK lane 250\nHOMES 1200,500", [true, true, true], 250),
    ("SETBACK lane 250\nHOMES 1201,500", [true, true, true], 400),
    ("SETBACK lane 250\nHOMES 1150,500", [true, true, true], 400),  // It's in the hole.
  )
  area = region_of([
    rectangle("farm", "signed", 0, 0, 1050, 1000),
    "PARCEL lane signed 1100,400 1200,400 1200,600 1100,600 / 1140,490 1160,490 1150,510",
    rectangle("yard", "signed", 1050, 490, 1100, 510),
    "CLEARANCES 400 50 300\nHOMES 1075,500\n{commands}",
  ])
  home = area.homes[0]
  expect verdict(area, copy land[..], [(home.x - distance, 500)]) == "ok"
  expect verdict(area, copy land[..], [(home.x - distance + 1, 500)])
    .ends_with("too near the home at {home}")
}

// ## Against a map of square cells

type Cell = empty | left_out | included
type Setback = Int where 1 <= it <= 160

// The map is 3 by 3 cells of 100 m. A run of like cells in a row is one parcel, so that corners
// often lie partway along a neighbor's edge.
fn parcels_for(cells: [Cell; 9]) -> (List<Text>, Land) {
  var commands = List<Text>(), land = List<Bool>()
  for row in 0..3 {
    var start = 0
    for end in 1..=3 {
      cell = cells[3 * row + start]
      if end < 3 and cells[3 * row + end] == cell { continue }
      if cell is not :empty {
        name = "p{land.size}"
        commands.push(rectangle(name, "signed", 100 * start, 100 * row, 100 * end, 100 * row + 100))
        land.push(cell is :included)
      }

      start = end
    }
  }

  (commands, land)
}

fn is_far_from_other_cells(cells: [Cell; 9], x: Int, y: Int, setback: Int) -> Bool {
  for row in -1..=3 {
    for column in -1..=3 {
      if 0 <= row < 3 and 0 <= column < 3 and cells[3 * row + column] is :included { continue }
      east = x - x.clamp(100 * column, 100 * column + 100)
      north = y - y.clamp(100 * row, 100 * row + 100)
      if east * east + north * north < setback * setback { return false }
    }
  }

  true
}

test "a turbine may stand just where no other land is near" (cells: [Cell; 9], setback: Setback) {
  (commands, land) = parcels_for(cells)
  area = region_of(commands + ["CLEARANCES 400 {setback} 300"])
  for x in 0..=300 by 25 {
    for y in 0..=300 by 25 {
      is_approved = verdict(area, land, [(x, y)]) == "ok"
      expect is_approved == is_far_from_other_cells(cells, x, y, setback)
    }
  }
}

// ## Against the ground itself

// Offers shapes to a study until its map is nearly full, so that many of them share borders.
fn draw_patchwork(edit rng: random.Rng) -> List<Text> {
  var shapes = List<Outline>()
  for _ in 0..150 {
    shape = draw_outline(edit rng, 3)
    if not shapes.any(other => other.overlaps(shape)) { shapes.push(shape) }
  }

  List.filled_by(shapes.size, i => "PARCEL p{i.zero_pad(2)} signed {shapes[i]}")
}

// Points around a tower that are within its clearance.
fn surroundings(tower: Point, setback: Int) -> List<Point> {
  List.filled_by(72, i => {
    (angle, radius) = (F64(15 * i).to_radians(), F64(setback - 2) / F64(1 + i / 24))
    Point {
      x: tower.x + (radius * angle.cos()).round().to_int_clamped(-setback, setback),
      y: tower.y + (radius * angle.sin()).round().to_int_clamped(-setback, setback),
    }
  })
}

test "all the ground around an approved turbine is included, on drawn patchworks" {
  var straddling = 0
  for seed in 0..25 {
    var rng = random.new(seed)
    setback = rng.between(20, 600)
    area = region_of(draw_patchwork(edit rng) + ["CLEARANCES 400 {setback} 300"])
    land = area.tracts.map(_ => rng.chance(0.8))
    included =
      List.filled_by(land.size, i => i).filter(i => land[i]).map(i => area.tracts[i].outline)
    for x in 0..=3_000 by 125 {
      for y in 0..=3_000 by 125 {
        if verdict(area, land, [(x, y)]) != "ok" { continue }
        around = surroundings(Point { x, y }, setback)
        expect around.all(point => included.any(shape => shape.covers(point)))
        if included.count(shape => around.any(point => shape.covers(point))) > 1 { straddling += 1 }
      }
    }
  }

  // Many of the turbines were near a border between two included parcels.
  expect straddling > 500
}
