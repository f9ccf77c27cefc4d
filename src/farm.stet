// Turbines on a survey's sites, whose energy is kept up to date as they come and go. Each change
// costs one visit to every other turbine, and no trigonometry.
import ./geometry { Point }
import ./survey { Shadow, Survey }
import ./wakes { WattHours }

// What a turbine gets from one breeze.
data Exposure { shade: Int, energy: WattHours }

data Tower { site: Size, point: Point, cell: Int, energy: WattHours }

// A turbine's slot is its place in `towers`. It has a row in `exposures`, with an item for each
// breeze.
pub type Farm {
  pub readonly energy: WattHours = 0,
  towers: List<Tower> = [],
  exposures: List<Exposure> = [],
  incoming: List<Int>,  // the shade on a site that's being weighed, for each breeze
}

pub fn Farm.new(ground: Survey, sites: [Size]) -> Farm {
  var made = Farm { incoming: List.filled(ground.area.wakes.breeze_count(), 0) }
  for site in sites { made.add(ground, site) }
  made
}

pub fn Farm.size(self) -> Size { @towers.size }

pub fn Farm.sites(self) -> List<Size> { @towers.map(tower => tower.site) }

pub fn Farm.site_in(self, slot: Size) -> Size { @towers[slot].site }

// The slot of the turbine that makes the least.
pub fn Farm.weakest(self) -> Size? { @towers.find_min_by(tower => tower.energy) }

// Which turbines are too near a site for another to stand there.
pub type Crowding = clear | one(slot: Size) | several

pub fn Farm.crowding(self, ground: Survey, site: Size) -> Crowding {
  point = ground.sites[site].point
  var found = Crowding.clear
  for slot, tower in @towers {
    if tower.point.is_clear_of(point, ground.area.clearances.turbine) { continue }
    if found is not :clear { return :several }
    found = :one(slot)
  }

  found
}

// How much it would add to take the turbine out of a slot, to put one on a site, or both, counting
// what the others win and lose. No turbine that stays may crowd the site.
pub fn Farm.gain_from(edit self, ground: Survey, leaving: Size?, arriving: Size?) -> WattHours {
  from = leaving.map(slot => @towers[slot].cell)
  to = arriving.map(site => ground.sites[site].cell)
  var gain = 0
  if to is some(cell) {
    @find_incoming(ground, cell, without: leaving)
    for breeze, shade in @incoming { gain += ground.area.wakes.energy_in_shade(breeze, shade) }
  }

  for slot, tower in @towers {
    if slot == leaving {
      gain -= tower.energy
      continue
    }

    lifted = if from is some(cell) { ground.shadows_between(cell, tower.cell) } else { [] }
    cast = if to is some(cell) { ground.shadows_between(cell, tower.cell) } else { [] }
    gain += @gain_in_slot(ground, slot, lifted, cast)
  }

  gain
}

// What one turbine wins when some shadows are lifted from it and others are cast. Both lists are in
// order of breeze, and a breeze that's in both has to be counted once.
fn Farm.gain_in_slot(
  self,
  ground: Survey,
  slot: Size,
  lifted: [Shadow],
  cast: [Shadow],
) -> WattHours {
  var gain = 0, i = 0, j = 0
  while i < lifted.size or j < cast.size {
    is_lifted = j == cast.size or (i < lifted.size and lifted[i].breeze <= cast[j].breeze)
    breeze = if is_lifted { lifted[i].breeze } else { cast[j].breeze }
    before = @exposures[slot * @incoming.size + breeze]
    var shade = before.shade
    if is_lifted {
      shade -= lifted[i].shade
      i += 1
    }

    if j < cast.size and cast[j].breeze == breeze {
      shade += cast[j].shade
      j += 1
    }

    gain += ground.area.wakes.energy_in_shade(breeze, shade) - before.energy
  }

  gain
}

// The site has to be clear.
pub fn Farm.add(edit self, ground: Survey, site: Size) {
  (point, cell) = (ground.sites[site].point, ground.sites[site].cell)
  @cast_shade(ground, cell, 1)
  @find_incoming(ground, cell)
  var total = 0
  for breeze, shade in @incoming {
    energy = ground.area.wakes.energy_in_shade(breeze, shade)
    @exposures.push(Exposure { shade, energy })
    total += energy
  }

  @towers.push(Tower { site, point, cell, energy: total })
  @energy += total
}

// The last turbine moves into the slot.
pub fn Farm.remove(edit self, ground: Survey, slot: Size) {
  removed = @towers.swap_remove(slot)
  row_size = @incoming.size
  for breeze in reverse 0..row_size { _ = @exposures.swap_remove(slot * row_size + breeze) }
  @energy -= removed.energy
  @cast_shade(ground, removed.cell, -1)
}

fn Farm.find_incoming(edit self, ground: Survey, cell: Int, without: Size? = none) {
  @incoming.fill(0)
  for slot, tower in @towers {
    if slot == without { continue }
    for shadow in ground.shadows_between(tower.cell, cell) {
      @incoming[Int(shadow.breeze)] += shadow.shade
    }
  }
}

// Adds the shade from a cell to every turbine, or takes it away if the sign is -1.
fn Farm.cast_shade(edit self, ground: Survey, cell: Int, sign: Int) {
  for slot in 0..@towers.size {
    var change = 0
    for shadow in ground.shadows_between(cell, @towers[slot].cell) {
      edit exposure = @exposures[slot * @incoming.size + shadow.breeze]
      exposure.shade += sign * shadow.shade
      energy = ground.area.wakes.energy_in_shade(shadow.breeze, exposure.shade)
      change += energy - exposure.energy
      exposure.energy = energy
    }

    @towers[slot].energy += change
    @energy += change
  }
}
