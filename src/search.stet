// Looks for the layout with the most energy, by simulated annealing. A search runs in stages, so
// that it can be streamed, stopped and shared. Each stage depends only on the survey and the plan.
import bytes { Bytes }
import random
import ./farm { Farm }
import ./geometry { Bounds }
import ./study { Land }
import ./survey { Survey }
import ./wakes { WattHours }

// A stage accepts a move that loses about this share of one turbine's energy. At zero it tries
// every site in turn, and takes only gains.
const temperatures: List<F64> = [
  0.0, 0.06, 0.04, 0.03, 0.02, 0.01, 0.004, 0.0015, 0.0005, 0.0002, 0.0,
]

// These are each stage's moves for each site. Every gain is measured against the layout that's
// found from scratch, so that gets more. On farms of 30 to 150 turbines, four times as many found
// nothing better by more than 0.02%.
const scratch_effort = 128
const trial_effort = 32
const min_moves = 200
const max_sweeps = 8

// A move visits every turbine. Limiting a stage to this many visits for each unit of effort keeps
// it to a few seconds on the largest farm.
const visits_per_effort = 500_000

// How far around a change the turbines are rearranged, in turbine clearances.
const reach = 2

// Turbines, as indexes of a survey's sites.
pub data Proposal { sites: List<Size>, energy: WattHours }

pub data Progress { current: List<Size>, best: Proposal }

// A search begins with turbines on `start`. It anneals on the sites in `zone`, and sweeps those in
// `swept`. Two trials that have the same plan do the same work, whatever their parcels are.
pub data Plan { start: List<Size>, zone: List<Size>, swept: List<Size>, effort: Int = trial_effort }

pub Plan is Bytes

pub fn Plan.from_scratch(ground: Survey, land: Land) -> Plan {
  Plan { ..Plan.from_earlier(ground, land, land.map(_ => false), []), effort: scratch_effort }
}

// Starts from a layout that was found for other land, and works only where the two differ. That's
// quicker than starting over, and a difference in energy then comes from the land and not from luck
// elsewhere on the farm.
pub fn Plan.from_earlier(ground: Survey, land: Land, earlier_land: Land, earlier: [Size]) -> Plan {
  var open = List<Size>(), changed = List<Size>()
  for i, site in ground.sites {
    if not site.is_open(land) { continue }
    open.push(i)
    if not site.is_open(earlier_land) { changed.push(i) }
  }

  start = earlier.filter(site => ground.sites[site].is_open(land))
  changed += earlier.filter(site => not ground.sites[site].is_open(land))
  if changed.is_empty() { return Plan { start, zone: [], swept: [] } }

  // The starting sites are in the zone so that a turbine that's moved in from afar can go back.
  bounds = Bounds.around(changed.map(site => ground.sites[site].point))
  margin = reach * ground.area.clearances.turbine
  starting = Set.of(start)
  zone = open.filter(site => bounds.is_near(ground.sites[site].point, margin) or starting.has(site))

  // A turbine that has lost its ground may fit anywhere else.
  Plan { start, zone, swept: if start.size < earlier.size { open } else { zone } }
}

pub fn Plan.stage_count(self) -> Size {
  if @zone.is_empty() and @swept.is_empty() { 1 } else { temperatures.size }
}

// Runs one stage. `before` is what the previous one returned, and is none for the first.
pub fn Plan.run_stage(self, ground: Survey, stage: Size, before: Progress?) -> Progress {
  temperature = temperatures[stage]
  from = match before {
    none => @start
    some(progress) => if temperature == 0.0 { progress.best.sites } else { progress.current }
  }

  built = Farm(ground, from)
  best = before?.best else Proposal { sites: from, energy: built.energy }
  var walk = Walk { built, best, rng: random.new(stage), max_visits: @effort * visits_per_effort }
  if temperature == 0.0 {
    walk.sweep(ground, @swept)
  } else if not @zone.is_empty() {
    moves = max(@effort * @zone.size, min_moves)
    walk.anneal(ground, @zone, moves, temperature * F64(ground.area.wakes.energy_alone()))
  }

  Progress { current: walk.built.sites(), best: walk.best }
}

type Walk { built: Farm, best: Proposal, rng: random.Rng, max_visits: Int }

fn Walk.affordable_moves(self) -> Int { @max_visits / (@built.size() + 1) }

fn Walk.sweep(edit self, ground: Survey, sites: [Size]) {
  for sweep in 1..=max_sweeps {
    before = @built.energy
    for site in sites { @try_site(ground, site, 0.0) }
    if @built.energy == before or sweep * sites.size >= @affordable_moves() { return }
  }
}

fn Walk.anneal(edit self, ground: Survey, zone: [Size], moves: Int, temperature: F64) {
  for _ in 0..min(moves, @affordable_moves()) {
    tolerance = -temperature * (1.0 - @rng.float()).ln()
    @try_site(ground, zone[@rng.below(zone.size)], tolerance)
  }
}

// Puts a turbine on the site, moving one there if it has to, unless that loses more than the
// tolerance. If the site has a turbine already, it tries doing without it.
fn Walk.try_site(edit self, ground: Survey, site: Size, tolerance: F64) {
  leaving = match @built.crowding(ground, site) {
    :several => return
    :one(slot) => some(slot)
    :clear if @built.size() < ground.area.cap => none
    :clear => some(@pick_turbine(tolerance) else return)
  }

  is_removal = leaving.map(slot => @built.site_in(slot)) == site
  arriving = if is_removal { none } else { some(site) }
  if F64(@built.gain_from(ground, leaving, arriving)) <= -tolerance { return }

  if leaving is some(slot) { @built.remove(ground, slot) }
  if not is_removal { @built.add(ground, site) }
  if @built.energy > @best.energy {
    @best = Proposal { sites: @built.sites(), energy: @built.energy }
  }
}

// Picks the turbine to move when the farm is at its cap.
fn Walk.pick_turbine(edit self, tolerance: F64) -> Size? {
  weakest = try @built.weakest()
  if tolerance == 0.0 or @rng.chance(0.5) { weakest } else { @rng.below(@built.size()) }
}
