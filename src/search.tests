import ./geometry { Point }
import ./layout { Layout }
import ./samples { rectangle, region_of }

// Runs every stage, and expects each one's best to keep the rules and be no worse than the last.
fn finish(ground: Survey, land: Land, plan: Plan) -> Proposal {
  var progress: Progress? = none, stage = 0
  while stage < plan.stage_count(progress) {
    next = plan.run_stage(ground, stage, progress)
    turbines = next.best.sites.map(site => ground.sites[site].point)
    expect Layout.approve(ground.area, land, turbines).energy() == next.best.energy
    expect next.best.energy >= (progress?.best.energy else 0)
    progress = next
    stage += 1
  }

  progress?.best else panic("a plan has a stage")
}

// Tries every legal way to add turbines on the spots to those that are placed.
fn most_energy(ground: Survey, placed: List<Point>, spots: [Point]) -> WattHours {
  var most = (Layout.approve(ground.area, [true], placed) catch _ { return 0 }).energy()
  for i, spot in spots {
    most = max(most, most_energy(ground, placed + [spot], spots[i + 1..]))
  }

  most
}

test "on a small parcel it finds the best layout that there is" {
  ground = Survey(
    region_of([
      rectangle("a", "signed", 0, 0, 800, 400),
      "WIND {each(20, 135, 250)} 10 8:3000",
      "CAP {each(0, 1, 2, 3, 10)}",
    ]),
    100,
  )
  found = finish(ground, [true], Plan.from_scratch(ground, [true]))
  expect found.energy == most_energy(ground, [], ground.sites.map(site => site.point))
}

test "it leaves out a turbine that would take more than it makes" {
  // This turbine makes nothing below 9.5 m/s, so one that's in a wake is wasted.
  ground = Survey(
    region_of([
      rectangle("a", "signed", 0, 0, 500, 200),
      "TURBINE 100 9.5:2000:0.75 25:2000:0.75",
      "WIND 90 0 10:1000",
    ]),
    100,
  )
  expect finish(ground, [true], Plan.from_scratch(ground, [true])).sites.size == 1
}

test "a fuller layout is passed over if it makes less" {
  // Three fit on the strip, but then the wind is too slow for all but the first.
  ground = Survey(
    region_of([rectangle("a", "signed", 0, 0, 800, 200), "TURBINE 100 7.5:2000:0.75 25:2000:0.75"]),
    100,
  )
  plan = Plan.from_scratch(ground, [true])
  expect room.fill(ground, plan.usable, plan.focus, [0, 6]).size == 3
  expect finish(ground, [true], plan).sites.size == 2
}

test "a turbine that loses its parcel moves to another, however far that is" {
  parcels = [rectangle("a", "signed", 0, 0, 200, 200), rectangle("b", "signed", 0, 5000, 200, 5200)]
  ground = Survey(region_of(parcels + ["CAP 1"]), 100)
  plan = Plan.from_signed(ground, [false, true], [true, true], [0])
  expect finish(ground, [false, true], plan).sites == [1]
}

test "a parcel that opens no site leaves the layout as it was" {
  parcels = [rectangle("a", "signed", 0, 0, 900, 200), rectangle("b", "signed", 0, 500, 50, 550)]
  ground = Survey(region_of(parcels), 100)
  plan = Plan.from_signed(ground, [true, true], [true, false], [3])
  expect plan.stage_count(none) == 1
  expect finish(ground, [true, true], plan).sites == [3]
}

test "a trial from a sketch doesn't go back to a site that its land bars" {
  ground = Survey(
    region_of([
      rectangle("a", "signed", 0, 0, 200, 200),
      rectangle("b", "signed", 0, 1000, 200, 1200),
      "HOMES 0,1000\nCLEARANCES 100 100 300\nSETBACK b 1000",
      rectangle("c", "signed", 0, 3000, 200, 3200),
    ]),
    100,
  )
  (less, more): (Land, Land) = ([true, false, true], [true, true, true])
  expect finish(ground, more, Plan.from_sketch(ground, more, [], less, [0, 1])).sites == [1]
}

test "a wind that makes no power places no turbines" {
  ground = Survey(region_of([rectangle("a", "signed", 0, 0, 900, 200), "WIND 270 0 2:8000"]), 100)
  expect finish(ground, [true], Plan.from_scratch(ground, [true])).sites.is_empty()
}
