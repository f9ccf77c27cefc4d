// Looks for the layout with the most energy, by simulated annealing and then by packing. A search
// runs in stages, so that it can be streamed, stopped and shared. Each stage depends only on the
// survey and the plan.
import bytes { Bytes }
import random
import ./farm { Farm }
import ./geometry { Bounds }
import ./room
import ./study { Land }
import ./survey { Survey }
import ./wakes { WattHours }

type Stage =
  | sweep        // tries every site in turn, and takes only gains
  | anneal(F64)  // accepts a move that loses about this share of one turbine's energy
  | pack         // fits more turbines in, by their spacing alone

const searching: List<Stage> = [
  :sweep,
  :anneal(0.06),
  :anneal(0.04),
  :anneal(0.03),
  :anneal(0.02),
  :anneal(0.01),
  :anneal(0.004),
  :anneal(0.0015),
  :anneal(0.0005),
  :anneal(0.0002),
  :sweep,
  :pack,
]

// If packing found room, these follow, around the turbines that it moved. The fuller layout becomes
// the best only if it makes more.
const settling: List<Stage> = [
  :anneal(0.03),
  :anneal(0.01),
  :anneal(0.004),
  :anneal(0.0015),
  :anneal(0.0005),
  :sweep,
]

const stages: List<Stage> = searching + settling

// These are each stage's moves for each site. Every gain is measured against the layout that's
// found from scratch, so that gets more. On farms of 30 to 150 turbines, four times as many found
// nothing better by more than 0.02%.
const scratch_effort = 128
const trial_effort = 32
const sketch_effort = 3
const min_moves = 200
const max_sweeps = 8

// A move visits every turbine. Limiting a stage to this many visits for each unit of effort keeps
// it to a few seconds on the largest farm.
const visits_per_effort = 500_000

// How far around a change the turbines are rearranged, in turbine clearances.
const reach = 2

// The room that a parcel opens can be far from it, so a trial packs all the land that's linked to
// the change. But with more turbines than this, it packs only its zone. A wider packing would often
// gain by luck, and each time all the trials would have to start again.
const max_repacked = 100

// Turbines, as indexes of a survey's sites.
pub data Proposal { sites: List<Size>, energy: WattHours }

// `packed` is the turbines that packing moved or added.
pub data Progress { current: List<Size>, best: Proposal, packed: List<Size> = [] }

// Two trials that have the same plan do the same work, whatever their parcels are.
pub data Plan {
  start: List<Size>,        // the sites that have turbines at first
  zone: List<Size> = [],    // those that it anneals on
  swept: List<Size> = [],   // those that it sweeps
  usable: List<Size> = [],  // those that packing may use
  focus: List<Size> = [],   // those where it looks for room
  effort: Int = trial_effort,
}

pub Plan is Bytes

pub fn Plan.from_scratch(ground: Survey, land: Land) -> Plan {
  Plan { ..Plan.from_earlier(ground, land, land.map(_ => false), []), effort: scratch_effort }
}

// Starts from a layout that was found for other land, and works only where the two differ. That's
// quicker than starting over, and a difference in energy then comes from the land and not from luck
// elsewhere on the farm. It also works around any `rough` sites, as if they were newly open.
pub fn Plan.from_earlier(
  ground: Survey,
  land: Land,
  earlier_land: Land,
  earlier: [Size],
  rough: [Size] = [],
) -> Plan {
  var open = List<Size>(), opened = copy rough
  for i, site in ground.sites {
    if not site.is_open(land) { continue }
    open.push(i)
    if not site.is_open(earlier_land) { opened.push(i) }
  }

  start = earlier.filter(site => ground.sites[site].is_open(land))
  changed = opened + earlier.filter(site => not ground.sites[site].is_open(land))
  if changed.is_empty() { return Plan { start } }

  // The starting sites are in the zone so that a turbine that's moved in from afar can go back.
  bounds = Bounds.around(changed.map(site => ground.sites[site].point))
  margin = reach * ground.area.clearances.turbine
  starting = Set.of(start)
  zone = open.filter(site => bounds.is_near(ground.sites[site].point, margin) or starting.has(site))
  usable = if start.size <= max_repacked { open } else { zone }

  // A turbine that has lost its ground may fit anywhere else.
  if start.size < earlier.size {
    return Plan { start, zone, swept: open, usable, focus: usable }
  }

  Plan { start, zone, swept: zone, usable, focus: opened }
}

// Starts from a sketch, and works wherever that has strayed from the layout for a part of the land.
pub fn Plan.from_sketch(
  ground: Survey,
  land: Land,
  sketched: [Size],
  earlier_land: Land,
  earlier: [Size],
) -> Plan {
  vacated = earlier.filter(site => not sketched.has(site) and ground.sites[site].is_open(land))
  strayed = sketched.filter(site => not earlier.has(site)) + vacated
  Plan.from_earlier(ground, land, earlier_land, sketched, rough: strayed)
}

// How many stages there are, going by the latest one's progress.
pub fn Plan.stage_count(self, latest: Progress?) -> Size {
  if @zone.is_empty() and @swept.is_empty() { return 1 }
  if latest is some(progress) and not progress.packed.is_empty() { return stages.size }
  searching.size
}

// Runs one stage. `before` is what the previous one returned, and is none for the first.
pub fn Plan.run_stage(self, ground: Survey, stage: Size, before: Progress?) -> Progress {
  best_sites = before?.best.sites else @start
  from = match stages[stage] {
    :sweep => best_sites
    :anneal(_) => before?.current else @start
    :pack if best_sites.is_empty() => best_sites  // Not even one turbine was worth placing.
    :pack => room.fill(ground, @usable, @focus, best_sites)
  }

  built = Farm(ground, from)
  best = before?.best else Proposal { sites: from, energy: built.energy }
  var walk = Walk { built, best, rng: random.new(stage), max_visits: @effort * visits_per_effort }
  var packed: List<Size> = before?.packed else []
  unsettled = @usable.filter(site => packed.any(turbine => ground.crowds(turbine, site)))
  zone = if packed.is_empty() { @zone[..] } else { unsettled[..] }
  match stages[stage] {
    :sweep => walk.sweep(ground, if packed.is_empty() { @swept[..] } else { zone })
    :anneal(share) => if not zone.is_empty() {
      moves = max(@effort * zone.size, min_moves)
      walk.anneal(ground, zone, moves, share * F64(ground.area.wakes.energy_alone()))
    }
    :pack => {
      packed = from.filter(site => not best_sites.has(site))
      walk.keep_if_best()
    }
  }

  Progress { current: walk.built.sites(), best: walk.best, packed }
}

// A quick and rough search of the zone, for telling good land from bad.
pub fn sketch(ground: Survey, start: [Size], zone: [Size], seed: Int) -> Proposal {
  built = Farm(ground, start)
  best = Proposal { sites: copy start, energy: built.energy }
  if zone.is_empty() { return best }

  var walk = Walk {
    built,
    best,
    rng: random.new(seed),
    max_visits: sketch_effort * visits_per_effort,
  }

  for share in [0.06, 0.02, 0.005] {
    walk.anneal(
      ground,
      zone,
      sketch_effort * zone.size,
      share * F64(ground.area.wakes.energy_alone()),
    )
  }

  walk.sweep(ground, zone)
  walk.best
}

// A difference under a fiftieth of one turbine's energy can be the search's luck.
pub fn noise(ground: Survey) -> WattHours { ground.area.wakes.energy_alone() / 50 }

type Walk { built: Farm, best: Proposal, rng: random.Rng, max_visits: Int }

fn Walk.affordable_moves(self) -> Int { @max_visits / (@built.size() + 1) }

fn Walk.sweep(edit self, ground: Survey, sites: [Size]) {
  for sweep in 1..=max_sweeps {
    before = @built.energy
    for site in sites { @try_site(ground, site, 0.0) }
    if @built.energy == before or sweep * sites.size >= @affordable_moves() { return }
  }
}

fn Walk.anneal(edit self, ground: Survey, zone: [Size], moves: Int, temperature: F64) {
  for _ in 0..min(moves, @affordable_moves()) {
    tolerance = -temperature * (1.0 - @rng.float()).ln()
    @try_site(ground, zone[@rng.below(zone.size)], tolerance)
  }
}

// Puts a turbine on the site, moving one there if it has to, unless that loses more than the
// tolerance. If the site has a turbine already, it tries doing without it.
fn Walk.try_site(edit self, ground: Survey, site: Size, tolerance: F64) {
  leaving = match @built.crowding(ground, site) {
    :several => return
    :one(slot) => some(slot)
    :clear if @built.size() < ground.area.cap => none
    :clear => some(@pick_turbine(tolerance) else return)
  }

  is_removal = leaving.map(slot => @built.site_in(slot)) == site
  arriving = if is_removal { none } else { some(site) }
  if F64(@built.gain_from(ground, leaving, arriving)) <= -tolerance { return }

  if leaving is some(slot) { @built.remove(ground, slot) }
  if not is_removal { @built.add(ground, site) }
  @keep_if_best()
}

fn Walk.keep_if_best(edit self) {
  if @built.energy > @best.energy {
    @best = Proposal { sites: @built.sites(), energy: @built.energy }
  }
}

// Picks the turbine to move when the farm is at its cap.
fn Walk.pick_turbine(edit self, tolerance: F64) -> Size? {
  weakest = try @built.weakest()
  if tolerance == 0.0 or @rng.chance(0.5) { weakest } else { @rng.below(@built.size()) }
}
