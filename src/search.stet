// Looks for the layout with the most energy, by simulated annealing, melting and packing. A search
// runs in stages, so that it can be streamed, stopped and shared. Each stage depends only on the
// survey and the plan.
import bytes { Bytes }
import random
import ./farm { Farm }
import ./geometry { Bounds }
import ./melting
import ./room
import ./study { Land }
import ./survey { Survey }
import ./wakes { WattHours }

type Stage =
  | sweep               // tries every site in turn, and takes only gains
  | anneal(F64)         // accepts a move that loses about this share of one turbine's energy
  | melt                // lays a small farm out afresh
  | pack                // fits more turbines in, by their spacing alone
  | melt_packed         // melts again, for one more turbine where packing found room
  | anneal_packed(F64)  // anneals around the turbines that packing moved
  | sweep_packed        // and sweeps there

const searching: List<Stage> = [
  :sweep,
  :anneal(0.06),
  :anneal(0.04),
  :anneal(0.03),
  :anneal(0.02),
  :melt,
  :anneal(0.01),
  :anneal(0.004),
  :anneal(0.0015),
  :anneal(0.0005),
  :anneal(0.0002),
  :sweep,
  :pack,
]

// If packing found room, these follow. The fuller layout becomes the best only if it makes more.
const settling: List<Stage> = [
  :melt_packed,
  :anneal_packed(0.03),
  :anneal_packed(0.01),
  :anneal_packed(0.004),
  :anneal_packed(0.0015),
  :anneal_packed(0.0005),
  :sweep_packed,
]

const stages: List<Stage> = searching + settling

// These are each stage's moves for each site. Every gain is measured against the layout that's
// found from scratch, so that gets more. On farms of 30 to 150 turbines, four times as many found
// nothing better by more than 0.02%.
const scratch_effort = 128
const trial_effort = 32
const sketch_effort = 3
const min_moves = 200
const max_sweeps = 8

// A move visits every turbine. Limiting a stage to this many visits for each unit of effort keeps
// it to a few seconds on the largest farm.
const visits_per_effort = 500_000

// How far around a change the turbines are rearranged, in turbine clearances.
const reach = 2

// The room that a parcel opens can be far from it, so a trial packs all the land that's linked to
// the change. But with more turbines than this, it packs only its zone. A wider packing would often
// gain by luck, and each time all the trials would have to start again.
const max_repacked = 100

// On larger land, melting seldom comes to the same layout twice, so it too would gain by luck.
const max_melted_turbines = 40
const max_melted_sites = 1_536

// A trial that starts from the signed land melts just as a search from scratch does, so a parcel
// gets about what it would once it's signed. Other trials, such as pairs, are too many for that.
const full_melting_effort = 16
const quick_melting_effort = 5

// Turbines, as indexes of a survey's sites.
pub data Proposal { sites: List<Size>, energy: WattHours }

// `current` is the layout that annealing has come to, and `packed` is any turbines that packing
// moved or added.
pub data Progress { current: List<Size>, best: Proposal, packed: List<Size> = [] }

fn Progress.found_room(self) -> Bool { not @packed.is_empty() }

// Two trials that have the same plan do the same work, whatever their parcels are.
pub type Plan {
  start: List<Size>,        // the sites that have turbines at first
  zone: List<Size> = [],    // those that it anneals on
  swept: List<Size> = [],   // those that it sweeps
  usable: List<Size> = [],  // those that melting and packing may use
  focus: List<Size> = [],   // those whose land it melts and packs
  effort: Int = trial_effort,
  melting_effort: Int = full_melting_effort,
}

pub Plan is Bytes

// ## Plans

pub fn Plan.from_scratch(ground: Survey, land: Land) -> Plan {
  Plan { ..Plan.around_change(ground, land, land.map(_ => false), []), effort: scratch_effort }
}

// Starts from the signed land's layout.
pub fn Plan.from_signed(ground: Survey, land: Land, signed_land: Land, signed: [Size]) -> Plan {
  Plan.around_change(ground, land, signed_land, signed)
}

// Starts from the layout for any other land, and melts more quickly.
pub fn Plan.from_earlier(ground: Survey, land: Land, earlier_land: Land, earlier: [Size]) -> Plan {
  plan = Plan.around_change(ground, land, earlier_land, earlier)
  Plan { ..plan, melting_effort: quick_melting_effort }
}

// The same, but it neither melts nor packs, since another trial has done both on this land.
pub fn Plan.challenge(ground: Survey, land: Land, earlier_land: Land, earlier: [Size]) -> Plan {
  Plan { ..Plan.from_earlier(ground, land, earlier_land, earlier), usable: [], focus: [] }
}

// Starts from a sketch, and works wherever that has strayed from the layout for a part of the land.
pub fn Plan.from_sketch(
  ground: Survey,
  land: Land,
  sketched: [Size],
  earlier_land: Land,
  earlier: [Size],
) -> Plan {
  vacated = earlier.filter(site => not sketched.has(site) and ground.sites[site].is_open(land))
  strayed = sketched.filter(site => not earlier.has(site)) + vacated
  Plan.around_change(ground, land, earlier_land, sketched, rough: strayed)
}

// Starts from a layout that was found for other land, and works only where the two differ. That's
// quicker than starting over, and a difference in energy then comes from the land and not from luck
// elsewhere on the farm. It also works around any `rough` sites, as if they were newly open.
fn Plan.around_change(
  ground: Survey,
  land: Land,
  earlier_land: Land,
  earlier: [Size],
  rough: [Size] = [],
) -> Plan {
  var open = List<Size>(), opened = copy rough
  for i, site in ground.sites {
    if not site.is_open(land) { continue }
    open.push(i)
    if not site.is_open(earlier_land) { opened.push(i) }
  }

  start = earlier.filter(site => ground.sites[site].is_open(land))
  changed = opened + earlier.filter(site => not ground.sites[site].is_open(land))
  if changed.is_empty() { return Plan { start } }

  // The starting sites are in the zone so that a turbine that's moved in from afar can go back.
  bounds = Bounds.around(changed.map(site => ground.sites[site].point))
  margin = reach * ground.area.clearances.turbine
  starting = Set.of(start)
  zone = open.filter(site => bounds.is_near(ground.sites[site].point, margin) or starting.has(site))
  usable = if start.size <= max_repacked { open } else { zone }

  // A turbine that has lost its ground may fit anywhere else.
  if start.size < earlier.size {
    return Plan { start, zone, swept: open, usable, focus: usable }
  }

  Plan { start, zone, swept: zone, usable, focus: opened }
}

// ## Stages

// How many stages there are, going by the latest one's progress.
pub fn Plan.stage_count(self, latest: Progress?) -> Size {
  if @zone.is_empty() and @swept.is_empty() { return 1 }
  if latest is some(progress) and progress.found_room() { stages.size } else { searching.size }
}

// Runs one stage. `before` is what the previous one returned, and is none for the first, which is a
// sweep. A stage's number seeds its luck.
pub fn Plan.run_stage(self, ground: Survey, stage: Size, before: Progress?) -> Progress {
  latest = before else return @sweep_start(ground)
  match stages[stage] {
    :sweep => @sweep(ground, latest, @swept)
    :anneal(share) => @anneal(ground, latest, @zone, @zone_effort(ground, latest), share, stage)
    :melt => @melt(ground, latest, stage)
    :pack => @pack(ground, latest)
    :melt_packed => @melt_packed(ground, latest, stage)
    :anneal_packed(share) =>
      @anneal(ground, latest, @near_packed(ground, latest), @effort, share, stage)
    :sweep_packed => @sweep(ground, latest, @near_packed(ground, latest))
  }
}

fn Plan.sweep_start(self, ground: Survey) -> Progress {
  var walk = Walk(ground, @start, none, @effort)
  walk.sweep(ground, @swept)
  Progress { current: walk.built.sites(), best: walk.best }
}

// A sweep goes back to the best layout, since it only polishes.
fn Plan.sweep(self, ground: Survey, latest: Progress, sites: [Size]) -> Progress {
  var walk = Walk(ground, latest.best.sites, latest.best, @effort)
  walk.sweep(ground, sites)
  Progress { ..latest, current: walk.built.sites(), best: walk.best }
}

fn Plan.anneal(
  self,
  ground: Survey,
  latest: Progress,
  zone: [Size],
  moves_per_site: Int,
  share: F64,
  seed: Int,
) -> Progress {
  if zone.is_empty() { return latest }
  var walk = Walk(ground, latest.current, latest.best, @effort, seed)
  walk.anneal(ground, zone, max(moves_per_site * zone.size, min_moves), share)
  Progress { ..latest, current: walk.built.sites(), best: walk.best }
}

// Annealing goes on from the best layout.
fn Plan.melt(self, ground: Survey, latest: Progress, seed: Int) -> Progress {
  if not @melts(ground, latest) { return latest }
  var walk = Walk(ground, latest.current, latest.best, @effort, seed)
  for stretch in room.patches(ground, @usable, @focus) {
    walk.melt(ground, stretch.list(), @melting_effort)
  }

  Progress { ..latest, current: walk.best.sites, best: walk.best }
}

fn Plan.pack(self, ground: Survey, latest: Progress) -> Progress {
  had = latest.best.sites

  // If not even one turbine was worth placing, there's no use in making room for more.
  fuller = if had.is_empty() { had } else { room.fill(ground, @usable, @focus, had) }
  var walk = Walk(ground, fuller, latest.best, @effort)
  walk.keep_if_best()
  Progress { packed: fuller.filter(site => not had.has(site)), current: fuller, best: walk.best }
}

// Annealing goes on from the packed layout, whatever this finds.
fn Plan.melt_packed(self, ground: Survey, latest: Progress, seed: Int) -> Progress {
  if not @melts(ground, latest) { return latest }
  var walk = Walk(ground, latest.current, latest.best, @effort, seed)
  for stretch in room.patches(ground, @usable, latest.packed) {
    had = latest.best.sites.count(site => stretch.has(site))
    fitted = latest.current.count(site => stretch.has(site))
    walk.melt(ground, stretch.list(), @melting_effort, goal: min(had + 1, fitted))
  }

  Progress { ..latest, best: walk.best }
}

// Whether the farm is melted. One that's at its cap is seldom jammed.
fn Plan.melts(self, ground: Survey, latest: Progress) -> Bool {
  turbines = latest.best.sites.size
  0 < turbines < ground.area.cap
    and turbines <= max_melted_turbines
    and @usable.size <= max_melted_sites
    and not @focus.is_empty()
}

// The moves for each site of the zone. Where melting runs, it does most of that work, and better.
fn Plan.zone_effort(self, ground: Survey, latest: Progress) -> Int {
  if @melts(ground, latest) { @effort / 4 } else { @effort }
}

fn Plan.near_packed(self, ground: Survey, latest: Progress) -> List<Size> {
  @usable.filter(site => latest.packed.any(turbine => ground.crowds(turbine, site)))
}

// ## For other searches

// A quick and rough search of the zone, for telling good land from bad.
pub fn sketch(ground: Survey, start: [Size], zone: [Size], seed: Int) -> Proposal {
  var walk = Walk(ground, start, none, sketch_effort, seed)
  if not zone.is_empty() { walk.sketch(ground, zone, [0.06, 0.02, 0.005]) }
  walk.best
}

// A difference under a fiftieth of one turbine's energy can be the search's luck.
pub fn noise(ground: Survey) -> WattHours { ground.area.wakes.energy_alone() / 50 }

// ## Moving turbines

// A layout that's being changed, and the best that has been seen.
type Walk { built: Farm, best: Proposal, rng: random.Rng, max_visits: Int }

// If there's no `best` yet, it's the layout that the walk starts from.
fn Walk.new(ground: Survey, from: [Size], best: Proposal?, effort: Int, seed: Int = 0) -> Walk {
  built = Farm(ground, from)
  Walk {
    best: best else Proposal { sites: copy from, energy: built.energy },
    built,
    rng: random.new(seed),
    max_visits: effort * visits_per_effort,
  }
}

fn Walk.affordable_moves(self) -> Int { @max_visits / (@built.size() + 1) }

fn Walk.sweep(edit self, ground: Survey, sites: [Size]) {
  for sweep in 1..=max_sweeps {
    before = @built.energy
    for site in sites { @try_site(ground, site, 0.0) }
    if @built.energy == before or sweep * sites.size >= @affordable_moves() { return }
  }
}

// It accepts a move that loses about this share of one turbine's energy.
fn Walk.anneal(edit self, ground: Survey, zone: [Size], moves: Int, share: F64) {
  temperature = share * F64(ground.area.wakes.energy_alone())
  for _ in 0..min(moves, @affordable_moves()) {
    tolerance = -temperature * (1.0 - @rng.float()).ln()
    @try_site(ground, zone[@rng.below(zone.size)], tolerance)
  }
}

// Tries fresh layouts for a whole stretch of land, beside the rest of the best layout. Melting
// judges energy roughly, so the best few are annealed a little before any is ruled out.
fn Walk.melt(edit self, ground: Survey, stretch: [Size], effort: Int, goal: Size? = none) {
  fixed = @best.sites.filter(site => not stretch.has(site))
  var ranked = melting.melt(ground, stretch, fixed, effort, goal).map(turbines => {
    sites = copy fixed + turbines
    Proposal { energy: Farm(ground, sites).energy, sites }
  })

  ranked.sort_by(each => -each.energy)
  ranked.dedup_by(each => each.energy)
  for each in ranked.first_items(4) {
    @built = Farm(ground, each.sites)
    @keep_if_best()
    @sketch(ground, stretch, [0.02, 0.005])
  }
}

// Anneals briefly at each of these shares of one turbine's energy, and then sweeps.
fn Walk.sketch(edit self, ground: Survey, zone: [Size], shares: [F64]) {
  for share in shares { @anneal(ground, zone, sketch_effort * zone.size, share) }
  @sweep(ground, zone)
}

// Puts a turbine on the site, moving one there if it has to, unless that loses more than the
// tolerance. If the site has a turbine already, it tries doing without it.
fn Walk.try_site(edit self, ground: Survey, site: Size, tolerance: F64) {
  leaving = match @built.crowding(ground, site) {
    :several => return
    :one(slot) => some(slot)
    :clear if @built.size() < ground.area.cap => none
    :clear => some(@pick_turbine(tolerance) else return)
  }

  is_removal = leaving.map(slot => @built.site_in(slot)) == site
  arriving = if is_removal { none } else { some(site) }
  if F64(@built.gain_from(ground, leaving, arriving)) <= -tolerance { return }

  if leaving is some(slot) { @built.remove(ground, slot) }
  if not is_removal { @built.add(ground, site) }
  @keep_if_best()
}

fn Walk.keep_if_best(edit self) {
  if @built.energy > @best.energy {
    @best = Proposal { sites: @built.sites(), energy: @built.energy }
  }
}

// Picks the turbine to move when the farm is at its cap.
fn Walk.pick_turbine(edit self, tolerance: F64) -> Size? {
  weakest = try @built.weakest()
  if tolerance == 0.0 or @rng.chance(0.5) { weakest } else { @rng.below(@built.size()) }
}
