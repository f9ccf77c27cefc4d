// Looks for sets of parcels that are worth a trial. There are far too many to try them all, so a
// scout anneals over the sets. At each step it swaps some parcels for others, and sketches a layout
// around them, which is much quicker than a trial. It only proposes.
import bytes { Bytes }
import random
import ./lease { Shortlist }
import ./search { Proposal }
import ./study { Land, added, includes }
import ./survey { Survey }
import ./wakes { WattHours }

// An outing takes a step for each pair of candidates, unless its sketches visit this many turbines
// first. That keeps it to about a second.
const max_visits = 20_000_000

// Below the cap, a sketch is often a turbine short, so more sets get a trial.
const leads_below_cap = 32
const leads_at_cap = 8
const max_cheapest = 4

// A qualifying set, and the best layout that was sketched on it.
pub data Lead { land: Land, found: Proposal }

// One stage of a scout's work, which depends only on this and the survey.
pub data Outing {
  wanted: Shortlist,
  start: List<Size>,  // the sites that have turbines at first, on qualifying land
  seed: Int,
  tolerance: F64,  // It accepts a step that loses about this many watt-hours.
  thrift: F64,     // It counts each unit of money that it saves as this many watt-hours.
}

pub Outing is Bytes

// `current` is the layout that the scout ended on.
pub data Findings { current: List<Size>, leads: List<Lead> }

pub fn Outing.run(self, ground: Survey) -> Findings {
  var scout = Scout {
    wanted: @wanted,
    bundles: bundles_in(ground, @wanted),
    rng: random.new(@seed),
  }

  var current = search.sketch(ground, @start, [], 0), seen = Map<Land, Proposal>()
  for _ in 0..added(@wanted.most, @wanted.least).size.pow(2) {
    if scout.visits > max_visits { break }
    Lead { land, found } = scout.step(ground, current.sites)
    needed = land_needed(ground, @wanted, found.sites)

    // The spare parcels may have room that a sketch misses, so both sets are leads.
    for each in [land, needed] {
      if seen.get(each) is not some(earlier) or earlier.energy < found.energy { seen[each] = found }
    }

    saving = @wanted.cost(land_needed(ground, @wanted, current.sites)) - @wanted.cost(needed)
    gain = F64(found.energy - current.energy) + @thrift * F64(saving)
    if gain >= @tolerance * (1.0 - scout.rng.float()).ln() { current = found }
  }

  leads = seen.map((land, found) => Lead { land, found })
  Findings { current: current.sites, leads: best_leads(ground, @wanted, leads) }
}

// Returns those with the most energy, best first, and then the cheapest that are about as good.
pub fn best_leads(ground: Survey, wanted: Shortlist, leads: [Lead]) -> List<Lead> {
  ranked = leads.sorted_by(lead => (-lead.found.energy, -lead.land.count(has => has)))
  var kept = List<Lead>()
  for lead in ranked {
    is_at_cap = ranked[0].found.sites.size == ground.area.cap
    if kept.size == (if is_at_cap { leads_at_cap } else { leads_below_cap }) { break }
    if not kept.any(other => includes(other.land, lead.land)) { kept.push(lead) }
  }

  near_best =
    ranked.filter(lead => ranked[0].found.energy - lead.found.energy <= search.noise(ground))
  for lead in near_best.sorted_by(each => wanted.cost(each.land)).first_items(max_cheapest) {
    if not kept.any(other => other.land == lead.land) { kept.push(lead) }
  }

  kept
}

// What's insisted on, and the parcels that turbines on these sites need.
pub fn land_needed(ground: Survey, wanted: Shortlist, sites: [Size]) -> Land {
  var land = copy wanted.least
  for site in sites { include(edit land, ground.sites[site].needs) }
  land
}

fn include(edit land: Land, parcels: [u16]) {
  for parcel in parcels { land[Int(parcel)] = true }
}

// ## One step

// Sites that need the same candidates. Land is added a bundle at a time, so strips that are each
// too narrow for a turbine come together.
data Bundle { parcels: List<u16>, sites: List<Size> }

// Leaves out those that no qualifying set has.
fn bundles_in(ground: Survey, wanted: Shortlist) -> List<Bundle> {
  var sites = Map<List<u16>, List<Size>>()
  for i, site in ground.sites {
    lacking = site.needs.filter(parcel => not wanted.least[Int(parcel)])
    if lacking.is_empty() or site.is_barred(wanted.least) { continue }
    sites.get_or_insert(lacking, []).push(i)
  }

  sites
    .map((parcels, opened) => Bundle { parcels, sites: opened })
    .filter(bundle => wanted.qualifies(land_needed(ground, wanted, bundle.sites[..1])))
}

type Scout { wanted: Shortlist, bundles: List<Bundle>, rng: random.Rng, visits: Int = 0 }

// Moves from the land that these turbines need to another qualifying set.
fn Scout.step(edit self, ground: Survey, turbines: [Size]) -> Lead {
  before = land_needed(ground, @wanted, turbines)
  var closed = @bundles.filter_map(bundle => {
    site = try @rng.choice(bundle.sites)
    if ground.sites[site].is_open(before) { none } else { site }
  })

  @rng.shuffle(edit closed)
  newcomers = @pick_newcomers(ground, closed)
  var start = @make_way(ground, turbines, newcomers)
  var land = land_needed(ground, @wanted, start + newcomers)

  // Half of the steps spend all that they can, and the others look for something cheaper.
  if @rng.chance(0.5) {
    var left = @wanted.budget - @wanted.cost(land)
    for site in closed {
      needs = ground.sites[site].needs
      price = needs.sum(parcel => if land[Int(parcel)] { 0 } else { @wanted.prices[Int(parcel)] })
      if price > left { continue }
      include(edit land, needs)
      left -= price
    }
  }

  start.retain(site => not ground.sites[site].is_barred(land))

  // Annealing never moves two turbines out of the way at once, so sometimes this does.
  newcomer = newcomers.first_where(site => not ground.sites[site].is_barred(land))
  if newcomer is some(site) and start.size < ground.area.cap and @rng.chance(0.25) {
    start = start.filter(turbine => not ground.crowds(turbine, site)) + [site]
  }

  zone = zone_between(ground, before, land)
  found = search.sketch(ground, start, zone, @rng.below(1 << 32))
  @visits += visits_for(ground, zone.size, found.sites.size)
  Lead { land, found }
}

// Roughly what a step costs. Below the cap, most moves are ruled out at once by crowding.
fn visits_for(ground: Survey, zone_size: Size, turbines: Size) -> Int {
  moves = zone_size * if turbines == ground.area.cap { 30 } else { 10 }
  ground.sites.size + (moves + 4 * turbines) * (turbines + 10)
}

// Picks the first site to open, and sometimes those nearest to it, which may be useful only
// together.
fn Scout.pick_newcomers(edit self, ground: Survey, closed: [Size]) -> List<Size> {
  first = ground.sites[closed.first() else return []].point
  var picked = List<Size>()
  for site in closed.sorted_by(each => first.distance_squared(ground.sites[each].point)) {
    if @wanted.cost(land_needed(ground, @wanted, copy picked + [site])) > @wanted.budget { break }
    picked.push(site)
    if @rng.chance(0.6) { break }
  }

  picked
}

// Gives up parcels until the newcomers are affordable, and sometimes more. Returns the turbines
// that keep their ground.
fn Scout.make_way(
  edit self,
  ground: Survey,
  take turbines: List<Size>,
  newcomers: [Size],
) -> List<Size> {
  reserved = land_needed(ground, @wanted, newcomers)
  loop {
    land = land_needed(ground, @wanted, copy turbines + newcomers)
    if @wanted.cost(land) <= @wanted.budget and @rng.chance(0.7) { return turbines }
    dropped = @rng.choice(added(land, reserved)) else return turbines
    turbines.retain(site => not ground.sites[site].needs.has(u16(dropped)))
  }
}

// The sites on the new land that are within a turbine clearance of a parcel that came or went, or
// of the ground that its setback can affect.
fn zone_between(ground: Survey, before: Land, land: Land) -> List<Size> {
  area = ground.area
  changed = (added(land, before) + added(before, land)).map(i => {
    (setback, clearance) = (area.setbacks[i], area.clearances.home)
    affected = if setback == clearance { 0 } else { max(setback, clearance) }
    (area.tracts[i].outline.bounds, affected + area.clearances.turbine)
  })

  List.filled_by(ground.sites.size, i => Size(i)).filter(i => {
    site = ground.sites[i]
    site.is_open(land) and changed.any(((bounds, reach)) => bounds.is_near(site.point, reach))
  })
}
