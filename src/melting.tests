import ./layout { Layout }
import ./samples { rectangle, region_of }

fn every_site(ground: Survey) -> List<Size> { List.filled_by(ground.sites.size, i => Size(i)) }

test "a goal that fits is met, and is never passed" {
  // Sites 0 to 6 are 100 m apart along the wind, and have room for three turbines.
  ground = Survey(region_of([rectangle("a", "signed", 0, 0, 800, 200)]), 100)
  goal: Size = each(1, 2, 3)
  expect melt(ground, every_site(ground), [], 16, goal).map(sites => sites.size).max() == goal
}

test "it keeps out of the wake of a fixed turbine" {
  // Site 0 is fixed. Only one of the others can have a turbine, and 1 is right behind it.
  ground = Survey(
    region_of([
      rectangle("a", "signed", 0, 0, 200, 200),
      rectangle("b", "signed", 600, 0, 800, 400),
    ]),
    100,
  )
  expect melt(ground, [1, 2, 3], [0], 16, none).all(sites => sites.size == 1 and sites[0] != 1)
}

type Side = Int where 200 <= it <= 900
type SmallCap = Int where 1 <= it <= 12
type Direction = Int where 0 <= it < 360

test "every layout keeps the rules" (side: Side, cap: SmallCap, from: Direction, goal: SmallCap?) {
  // Site 0 is on the first parcel, and is fixed. Two of the curves make little or nothing unless
  // they are in a wake.
  ground = Survey(
    region_of([
      rectangle("a", "signed", 0, -600, 200, -400),
      rectangle("b", "signed", 0, 0, side, 700),
      "WIND 270 0\nWIND {from} 10 10:1000\nCAP {cap}",
      "TURBINE 100 4:0:0.75 9:2000:0.75 10:{each(2000.0, 0.1, 0.0)}:0.75",
    ]),
    100,
  )
  for sites in melt(ground, every_site(ground)[1..], [0], 2, goal.map(count => Size(count))) {
    _ = Layout.approve(
      ground.area,
      [true, true],
      ([0] + sites).map(site => ground.sites[site].point),
    )
  }
}
