// The rules for where turbines may stand. Only `Layout.approve` makes a Layout, and the server
// reports nothing else, so neither a search nor its cache has to be trusted to keep them.
import ./geometry { Distance, Point, Spot, are_apart, is_all_far, is_far, lies_on }
import ./homes { Buffer, keeps_out_of }
import ./outline { encloses }
import ./refusal { Refusal }
import ./region { Region, Tract, is_across }
import ./study { Land }
import ./wakes { WattHours }

pub type Layout {
  pub readonly land: Land,
  pub readonly turbines: List<Point>,
  pub readonly energies: List<WattHours>,  // for each turbine
}

pub fn Layout.energy(self) -> WattHours { @energies.sum() }

// Fails with the first rule that the turbines break.
pub fn Layout.approve(area: Region, land: Land, turbines: [Point]) -> Layout {
  require land.size == area.tracts.size

  claim succeeds == keeps_the_rules(area, land, turbines)
  claim if succeeds { result.turbines == turbines and result.land == land }
  claim if succeeds {
    every tower in turbines { is_set_back(area, land, tower) }
  } by {
    frontiers_are_enough(area, land, tower)
  }

  // In each breeze, a turbine makes just what it would if only those upwind of it were there.
  claim if succeeds {
    result.energies.size == turbines.size and every i, tower in turbines {
      result.energies[i] == area.wakes.energy_behind(tower, turbines)
    }
  }

  if turbines.size > area.cap { fail Refusal(:illegal, "the cap is {area.cap} turbines") }
  for i, tower in turbines {
    check_ground(area.tracts, land, tower, area.clearances.unleased)
    check_homes(area.buffers, land, tower)
    if too_near(turbines[..i], tower, area.clearances.turbine) is some(other) {
      fail Refusal(:illegal, "{tower} is too near the turbine at {other}")
    }
  }

  Layout { land, turbines: copy turbines, energies: area.wakes.energies(turbines) }
}

fn too_near(others: [Point], tower: Point, clearance: Distance) -> Point? {
  claim (result is none) == every other in others { are_apart(tower, other, clearance) }

  others.first_where(other => not tower.is_clear_of(other, clearance))
}

fn check_homes(buffers: [Buffer], land: Land, tower: Point) {
  claim succeeds == keeps_out_of(buffers, land, tower)

  for buffer in buffers {
    if buffer.applies_on(land) and too_near(buffer.homes, tower, buffer.distance) is some(home) {
      fail Refusal(:illegal, "{tower} is too near the home at {home}")
    }
  }
}

fn check_ground(tracts: [Tract], land: Land, tower: Point, clearance: Distance) {
  require land.size == tracts.size

  claim succeeds
    == (is_on_land(tracts, land, tower) and is_clear_of_unleased(tracts, land, tower, clearance))

  var is_covered = false
  for i, tract in tracts {
    if land[i] and tract.outline.covers(tower) { is_covered = true }
  }

  if not is_covered { fail Refusal(:illegal, "{tower} is not on included land") }
  for i, tract in tracts {
    borders = if land[i] { tract.frontier[..] } else { tract.outline.edges[..] }
    if not borders.all(border => border.is_clear_of(tower, clearance)) {
      fail Refusal(:illegal, "{tower} is too near unleased land")
    }
  }
}

// ## The rules

spec fn keeps_the_rules(area: Region, land: [Bool], turbines: [Point]) -> Bool {
  turbines.size <= area.cap and every i, tower in turbines {
    is_on_land(area.tracts, land, tower)
      and is_clear_of_unleased(area.tracts, land, tower, area.clearances.unleased)
      and area.is_clear_of_homes(land, tower)
      and (every other in turbines[..i] { are_apart(tower, other, area.clearances.turbine) })
  }
}

spec fn is_on_land(tracts: [Tract], land: [Bool], tower: Point) -> Bool {
  any i, tract in tracts { land.get(i) == true and encloses(tract.outline.edges, tower) }
}

// From included land, unleased land begins at a frontier or at a parcel that's left out.
spec fn is_clear_of_unleased(
  tracts: [Tract],
  land: [Bool],
  tower: Point,
  clearance: Distance,
) -> Bool {
  every i, tract in tracts {
    if land.get(i) == true {
      every border in tract.frontier { is_all_far(border, tower, clearance) }
    } else {
      every border in tract.outline.edges { is_all_far(border, tower, clearance) }
    }
  }
}

// This says what the frontiers are for, from the outlines alone. Wherever an outline comes within
// the tower's clearance, there's an included parcel on both sides of it.
spec fn is_set_back(area: Region, land: [Bool], tower: Point) -> Bool {
  every i, tract in area.tracts {
    every edge in tract.outline.edges {
      every spot: Spot {
        if lies_on(spot, edge) and not is_far(spot, tower, area.clearances.unleased) {
          land.get(i) == true and any j, other in area.tracts {
            land.get(j) == true and is_across(other.outline, edge, spot)
          }
        }
      }
    }
  }
}

proof fn frontiers_are_enough(area: Region, land: [Bool], tower: Point) {
  require is_clear_of_unleased(area.tracts, land, tower, area.clearances.unleased)

  claim is_set_back(area, land, tower)
}
