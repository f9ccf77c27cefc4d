// Looks for the layout with the most energy, by simulated annealing, melting and packing. A search
// runs in stages, so that it can be streamed, stopped and shared. Each stage depends only on the
// survey and the plan.
import bytes { Bytes }
import random
import ./farm { Farm }
import ./geometry { Bounds }
import ./melting
import ./room
import ./study { Land }
import ./survey { Survey }
import ./wakes { WattHours }

type Stage =
  | sweep        // tries every site in turn, and takes only gains
  | anneal(F64)  // accepts a move that loses about this share of one turbine's energy
  | melt         // lays a small farm out afresh
  | pack         // fits more turbines in, by their spacing alone
  | melt_fuller  // melts again, for one more turbine where packing found room

const searching: List<Stage> = [
  :sweep,
  :anneal(0.06),
  :anneal(0.04),
  :anneal(0.03),
  :anneal(0.02),
  :melt,
  :anneal(0.01),
  :anneal(0.004),
  :anneal(0.0015),
  :anneal(0.0005),
  :anneal(0.0002),
  :sweep,
  :pack,
]

// If packing found room, these follow, around the turbines that it moved. The fuller layout becomes
// the best only if it makes more.
const settling: List<Stage> = [
  :melt_fuller,
  :anneal(0.03),
  :anneal(0.01),
  :anneal(0.004),
  :anneal(0.0015),
  :anneal(0.0005),
  :sweep,
]

const stages: List<Stage> = searching + settling

// These are each stage's moves for each site. Every gain is measured against the layout that's
// found from scratch, so that gets more. On farms of 30 to 150 turbines, four times as many found
// nothing better by more than 0.02%.
const scratch_effort = 128
const trial_effort = 32
const sketch_effort = 3
const min_moves = 200
const max_sweeps = 8

// A move visits every turbine. Limiting a stage to this many visits for each unit of effort keeps
// it to a few seconds on the largest farm.
const visits_per_effort = 500_000

// How far around a change the turbines are rearranged, in turbine clearances.
const reach = 2

// The room that a parcel opens can be far from it, so a trial packs all the land that's linked to
// the change. But with more turbines than this, it packs only its zone. A wider packing would often
// gain by luck, and each time all the trials would have to start again.
const max_repacked = 100

// On larger land, melting seldom comes to the same layout twice, so it too would gain by luck.
const max_melted_turbines = 40
const max_melted_sites = 1_536

// A trial that starts from the signed land melts just as a search from scratch does, so a parcel
// gets about what it would once it's signed. Other trials, such as pairs, are too many for that.
const full_melting_effort = 16
pub const quick_melting_effort = 5

// Turbines, as indexes of a survey's sites.
pub data Proposal { sites: List<Size>, energy: WattHours }

// `packed` is the turbines that packing moved or added.
pub data Progress { current: List<Size>, best: Proposal, packed: List<Size> = [] }

// Two trials that have the same plan do the same work, whatever their parcels are.
pub data Plan {
  start: List<Size>,        // the sites that have turbines at first
  zone: List<Size> = [],    // those that it anneals on
  swept: List<Size> = [],   // those that it sweeps
  usable: List<Size> = [],  // those that melting and packing may use
  focus: List<Size> = [],   // those whose land it melts and packs
  effort: Int = trial_effort,
  melting_effort: Int = full_melting_effort,
}

pub Plan is Bytes

pub fn Plan.from_scratch(ground: Survey, land: Land) -> Plan {
  Plan { ..Plan.from_earlier(ground, land, land.map(_ => false), []), effort: scratch_effort }
}

// Starts from a layout that was found for other land, and works only where the two differ. That's
// quicker than starting over, and a difference in energy then comes from the land and not from luck
// elsewhere on the farm. It also works around any `rough` sites, as if they were newly open.
pub fn Plan.from_earlier(
  ground: Survey,
  land: Land,
  earlier_land: Land,
  earlier: [Size],
  rough: [Size] = [],
) -> Plan {
  var open = List<Size>(), opened = copy rough
  for i, site in ground.sites {
    if not site.is_open(land) { continue }
    open.push(i)
    if not site.is_open(earlier_land) { opened.push(i) }
  }

  start = earlier.filter(site => ground.sites[site].is_open(land))
  changed = opened + earlier.filter(site => not ground.sites[site].is_open(land))
  if changed.is_empty() { return Plan { start } }

  // The starting sites are in the zone so that a turbine that's moved in from afar can go back.
  bounds = Bounds.around(changed.map(site => ground.sites[site].point))
  margin = reach * ground.area.clearances.turbine
  starting = Set.of(start)
  zone = open.filter(site => bounds.is_near(ground.sites[site].point, margin) or starting.has(site))
  usable = if start.size <= max_repacked { open } else { zone }

  // A turbine that has lost its ground may fit anywhere else.
  if start.size < earlier.size {
    return Plan { start, zone, swept: open, usable, focus: usable }
  }

  Plan { start, zone, swept: zone, usable, focus: opened }
}

// Starts from a sketch, and works wherever that has strayed from the layout for a part of the land.
pub fn Plan.from_sketch(
  ground: Survey,
  land: Land,
  sketched: [Size],
  earlier_land: Land,
  earlier: [Size],
) -> Plan {
  vacated = earlier.filter(site => not sketched.has(site) and ground.sites[site].is_open(land))
  strayed = sketched.filter(site => not earlier.has(site)) + vacated
  Plan.from_earlier(ground, land, earlier_land, sketched, rough: strayed)
}

// How many stages there are, going by the latest one's progress.
pub fn Plan.stage_count(self, latest: Progress?) -> Size {
  if @zone.is_empty() and @swept.is_empty() { return 1 }
  if latest is some(progress) and not progress.packed.is_empty() { return stages.size }
  searching.size
}

// Whether a farm with this many turbines is melted. One that's at its cap is seldom jammed.
fn Plan.melts(self, ground: Survey, turbines: Size) -> Bool {
  0 < turbines < ground.area.cap
    and turbines <= max_melted_turbines
    and @usable.size <= max_melted_sites
    and not @focus.is_empty()
}

// Runs one stage. `before` is what the previous one returned, and is none for the first.
pub fn Plan.run_stage(self, ground: Survey, stage: Size, before: Progress?) -> Progress {
  best_sites = before?.best.sites else @start
  from = match stages[stage] {
    :sweep => best_sites
    :anneal(_) | :melt | :melt_fuller => before?.current else @start
    :pack if best_sites.is_empty() => best_sites  // Not even one turbine was worth placing.
    :pack => room.fill(ground, @usable, @focus, best_sites)
  }

  built = Farm(ground, from)
  best = before?.best else Proposal { sites: from, energy: built.energy }
  var walk = Walk { built, best, rng: random.new(stage), max_visits: @effort * visits_per_effort }
  var packed: List<Size> = before?.packed else []
  unsettled = @usable.filter(site => packed.any(turbine => ground.crowds(turbine, site)))
  zone = if packed.is_empty() { @zone[..] } else { unsettled[..] }
  is_melted = @melts(ground, best_sites.size)
  match stages[stage] {
    :sweep => walk.sweep(ground, if packed.is_empty() { @swept[..] } else { zone })
    :anneal(share) => if not zone.is_empty() {
      // Melting does most of this work, and does it better.
      effort = if is_melted and packed.is_empty() { @effort / 4 } else { @effort }
      moves = max(effort * zone.size, min_moves)
      walk.anneal(ground, zone, moves, share * F64(ground.area.wakes.energy_alone()))
    }
    :melt => if is_melted {
      for stretch in room.patches(ground, @usable, @focus) {
        walk.melt(ground, stretch.list(), @melting_effort)
      }

      walk.built = Farm(ground, walk.best.sites)
    }
    :melt_fuller => if is_melted {
      for stretch in room.patches(ground, @usable, packed) {
        (had, fitted) =
          (best_sites.count(site => stretch.has(site)), from.count(site => stretch.has(site)))
        walk.melt(ground, stretch.list(), @melting_effort, goal: min(had + 1, fitted))
      }

      walk.built = Farm(ground, from)
    }
    :pack => {
      packed = from.filter(site => not best_sites.has(site))
      walk.keep_if_best()
    }
  }

  Progress { current: walk.built.sites(), best: walk.best, packed }
}

// A quick and rough search of the zone, for telling good land from bad.
pub fn sketch(ground: Survey, start: [Size], zone: [Size], seed: Int) -> Proposal {
  built = Farm(ground, start)
  best = Proposal { sites: copy start, energy: built.energy }
  if zone.is_empty() { return best }

  var walk = Walk {
    built,
    best,
    rng: random.new(seed),
    max_visits: sketch_effort * visits_per_effort,
  }

  walk.sketch(ground, zone, [0.06, 0.02, 0.005])
  walk.best
}

// A difference under a fiftieth of one turbine's energy can be the search's luck.
pub fn noise(ground: Survey) -> WattHours { ground.area.wakes.energy_alone() / 50 }

type Walk { built: Farm, best: Proposal, rng: random.Rng, max_visits: Int }

fn Walk.affordable_moves(self) -> Int { @max_visits / (@built.size() + 1) }

fn Walk.sweep(edit self, ground: Survey, sites: [Size]) {
  for sweep in 1..=max_sweeps {
    before = @built.energy
    for site in sites { @try_site(ground, site, 0.0) }
    if @built.energy == before or sweep * sites.size >= @affordable_moves() { return }
  }
}

fn Walk.anneal(edit self, ground: Survey, zone: [Size], moves: Int, temperature: F64) {
  for _ in 0..min(moves, @affordable_moves()) {
    tolerance = -temperature * (1.0 - @rng.float()).ln()
    @try_site(ground, zone[@rng.below(zone.size)], tolerance)
  }
}

// Tries fresh layouts for a whole stretch of land, beside the rest of the best layout. Melting
// judges energy roughly, so the best few are annealed a little before any is ruled out.
fn Walk.melt(edit self, ground: Survey, stretch: [Size], effort: Int, goal: Size? = none) {
  fixed = @best.sites.filter(site => not stretch.has(site))
  var ranked = melting.melt(ground, stretch, fixed, effort, goal).map(turbines => {
    sites = copy fixed + turbines
    Proposal { energy: Farm(ground, sites).energy, sites }
  })

  ranked.sort_by(each => -each.energy)
  ranked.dedup_by(each => each.energy)
  for each in ranked.first_items(4) {
    @built = Farm(ground, each.sites)
    @keep_if_best()
    @sketch(ground, stretch, [0.02, 0.005])
  }
}

// Anneals briefly at each of these shares of one turbine's energy, and then sweeps.
fn Walk.sketch(edit self, ground: Survey, zone: [Size], shares: [F64]) {
  for share in shares {
    @anneal(ground, zone, sketch_effort * zone.size, share * F64(ground.area.wakes.energy_alone()))
  }

  @sweep(ground, zone)
}

// Puts a turbine on the site, moving one there if it has to, unless that loses more than the
// tolerance. If the site has a turbine already, it tries doing without it.
fn Walk.try_site(edit self, ground: Survey, site: Size, tolerance: F64) {
  leaving = match @built.crowding(ground, site) {
    :several => return
    :one(slot) => some(slot)
    :clear if @built.size() < ground.area.cap => none
    :clear => some(@pick_turbine(tolerance) else return)
  }

  is_removal = leaving.map(slot => @built.site_in(slot)) == site
  arriving = if is_removal { none } else { some(site) }
  if F64(@built.gain_from(ground, leaving, arriving)) <= -tolerance { return }

  if leaving is some(slot) { @built.remove(ground, slot) }
  if not is_removal { @built.add(ground, site) }
  @keep_if_best()
}

fn Walk.keep_if_best(edit self) {
  if @built.energy > @best.energy {
    @best = Proposal { sites: @built.sites(), energy: @built.energy }
  }
}

// Picks the turbine to move when the farm is at its cap.
fn Walk.pick_turbine(edit self, tolerance: F64) -> Size? {
  weakest = try @built.weakest()
  if tolerance == 0.0 or @rng.chance(0.5) { weakest } else { @rng.below(@built.size()) }
}
