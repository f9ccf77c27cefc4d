// Carries out a CHOOSE: it tries sets of parcels until the choice among them is settled, and says
// what each chosen parcel adds.
import server/listener { Connection }
import ./decimals { Tenths }
import ./lease { Option, Shortlist }
import ./report { megawatt_hours }
import ./run { Run }
import ./scout { Lead, Outing }
import ./sharing
import ./streaming
import ./study { Choice, Land, added, with_parcel, without_parcel }
import ./trials { Trial, max_restarts }
import ./wakes { WattHours }

// The scouts go out twice, so that they can build on what the trials make of their first leads. In
// each round of an expedition, a scout accepts a step that loses about this share of one turbine's
// energy.
const expeditions = [[0.4, 0.3, 0.2], [0.2, 0.1, 0.05]]

// Each scout values money at this share of the energy that it buys on the land where they start.
// There's a fixed number of them, so that the answer doesn't depend on the number of cores.
const thrifts = [0.0, 0.1, 0.3, 0.6]

// The chosen land is tried without this many of its parcels before the choice is made again.
const tests_at_once = 8

// Streams the trials' layouts, and returns the chosen land. The run has tried the signed land.
pub fn choose(edit run: Run, edit client: Connection, wanted: Shortlist) -> Land {
  claim if succeeds { wanted.allows(result) and needs_all_of(run, wanted, result) }

  singles = added(wanted.most, wanted.least)
    .map(parcel => with_parcel(wanted.least, parcel))
    .filter(land => wanted.qualifies(land))
  try_additions(edit run, edit client, wanted.least, singles)

  bargains = by_bargains(run, wanted)
  try_from(edit run, edit client, wanted.least, [bargains])
  for tolerances in expeditions {
    leads = find_leads(edit run, edit client, wanted, tolerances)
    try_leads(edit run, edit client, wanted, leads)
  }

  var chosen = settle(edit run, edit client, wanted)
  for _ in 0..max_restarts {
    if not run.should_restart() { break }
    try_additions(edit run, edit client, wanted.least, copy singles + [chosen])
    chosen = settle(edit run, edit client, wanted)
  }

  chosen
}

// Tries what's insisted on, and then each land, starting from that.
fn try_additions(edit run: Run, edit client: Connection, least: Land, lands: [Land]) {
  trials.try_lands(edit run, edit client, [least], :each_stage)
  try_from(edit run, edit client, least, lands)
}

// Tries each land, starting from the layout for `start`.
fn try_from(edit run: Run, edit client: Connection, start: Land, lands: [Land]) {
  from_start = lands.map(land => Trial { land, kind: :from(start) })
  trials.try_all(edit run, edit client, from_start, :at_end)
}

// ## Finding sets to try

// Adds the parcels that gain the most for their price, each as if it were alone.
fn by_bargains(run: Run, wanted: Shortlist) -> Land {
  gains = added(wanted.most, wanted.least).map(parcel => {
    (parcel, run.energy(with_parcel(copy wanted.least, parcel)) - run.energy(wanted.least))
  })

  useful = gains.filter(((_, gain)) => gain > 0)
  var land = copy wanted.least
  for (parcel, _) in useful.sorted_by(((i, gain)) => F64(wanted.prices[i]) / F64(gain)) {
    if wanted.cost(land) + wanted.prices[parcel] <= wanted.budget { land[parcel] = true }
  }

  land
}

// Sends the scouts out from the choice so far, and returns the best that they find.
fn find_leads(
  edit run: Run,
  edit client: Connection,
  wanted: Shortlist,
  tolerances: [F64],
) -> List<Lead> {
  (from, _) = latest_choice(edit run, edit client, wanted)
  ground = run.surveyed.ground
  one_turbine = F64(ground.area.wakes.energy_alone())
  value = F64(run.energy(from) - run.energy(wanted.least))
    / F64(wanted.cost(from) - wanted.cost(wanted.least) + 1)
  var starts = List.filled(thrifts.size, run.sites(from)), leads = List<Lead>()
  for round, tolerance in tolerances {
    outings = List.filled_by(thrifts.size, i => Outing {
      wanted,
      start: starts[i],
      seed: round * thrifts.size + i,
      tolerance: tolerance * one_turbine,
      thrift: thrifts[i] * value,
    })

    found = trials.send_scouts(edit run, edit client, outings)
    starts = found.map(each => each.current)
    for each in found { leads.extend(each.leads) }
  }

  scout.best_leads(ground.value, wanted, leads)
}

// Tries each lead, and then shows just the part of it that its layout needs.
fn try_leads(edit run: Run, edit client: Connection, wanted: Shortlist, leads: [Lead]) {
  for lead in leads { run.add_layout(lead.found) }
  whole = leads.map(lead => Trial { land: lead.land, kind: :scouted(wanted.least) })
  trials.try_all(edit run, edit client, whole, :at_end)

  trimmed = leads.map(lead => Trial {
    land: scout.land_needed(run.surveyed.ground.value, wanted, run.sites(lead.land)),
    kind: :from(lead.land),
  })

  trials.try_all(edit run, edit client, trimmed, :at_end)
}

// ## Settling the choice

// Finding what a chosen parcel adds can show a cheaper set or a better layout, which then has to be
// tested in its turn.
fn settle(edit run: Run, edit client: Connection, wanted: Shortlist) -> Land {
  claim if succeeds { wanted.allows(result) and needs_all_of(run, wanted, result) }

  loop {
    (chosen, energy) = latest_choice(edit run, edit client, wanted)
    if stands(edit run, edit client, wanted, chosen, energy) { return chosen }

    // It may have lost only to luck elsewhere on the farm, which it can have too.
    (winner, _) = latest_choice(edit run, edit client, wanted)
    try_from(edit run, edit client, winner, [chosen])
  }
}

// Tries the land without each of its parcels, dearest first, and then without them all. Returns
// false as soon as that changes the choice or its energy.
fn stands(
  edit run: Run,
  edit client: Connection,
  wanted: Shortlist,
  chosen: Land,
  energy: WattHours,
) -> Bool {
  claim if succeeds and result { needs_all_of(run, wanted, chosen) }

  smaller = added(chosen, run.signed)
    .sorted_by(parcel => -wanted.prices[parcel])
    .map(parcel => without_parcel(copy chosen, parcel))

  for batch in smaller.chunks(tests_at_once) {
    try_from(edit run, edit client, chosen, batch)
    if latest_choice(edit run, edit client, wanted) != (copy chosen, energy) { return false }
  }

  trials.challenge(edit run, edit client, [chosen])
  latest_choice(edit run, edit client, wanted) == (chosen, energy)
}

// Brings every tried land up to date, and returns the choice among them and its energy.
fn latest_choice(edit run: Run, edit client: Connection, wanted: Shortlist) -> (Land, WattHours) {
  claim if succeeds {
    wanted.allows(result.0) and needs_all_of(run, wanted, result.0)
  }

  streaming.send_improved(edit run, edit client)
  chosen = compute_choice(run, wanted)
  (chosen, run.energy(chosen))
}

fn compute_choice(run: Run, wanted: Shortlist) -> Land {
  claim if succeeds { wanted.allows(result) and needs_all_of(run, wanted, result) }

  sharing.compute(() => choice_so_far(run, wanted))
}

// It goes by the figures as they'd be printed, so that a client can check it. Land that's held back
// counts too.
fn choice_so_far(run: Run, wanted: Shortlist) -> Land {
  claim wanted.allows(result) and needs_all_of(run, wanted, result)

  options = run.tried.keys().map(land => Option { land, energy: megawatt_hours(run.energy(land)) })
  margin = megawatt_hours(run.margin())
  chosen = wanted.choose(options, margin) else panic("what's insisted on qualifies, and was tried")
  prove every rival in options {
    if wanted.can_cut(chosen.land, rival.land) { rival.energy < chosen.energy }
  } by {
    if wanted.can_cut(chosen.land, rival.land) {
      lease.nothing_is_spare(wanted, options, margin, chosen, rival)
    }
  }

  prove every smaller, _ in run.tried {
    if wanted.can_cut(chosen.land, smaller) { run.energy(smaller) < run.energy(chosen.land) }
  }

  chosen.land
}

// Of the lands that were tried, none that's cut down from the chosen one allows its layout.
spec fn needs_all_of(run: Run, wanted: Shortlist, chosen: Land) -> Bool {
  opaque

  every smaller, _ in run.tried {
    if wanted.can_cut(chosen, smaller) {
      not run.surveyed.ground.allows(smaller, run.layouts.best(chosen).sites)
    }
  }
}

// ## The lines after the layouts

// Names the parcels that have no price and weren't ruled out, and then each that was chosen.
pub fn choice_lines(run: Run, wanted: Shortlist, choices: [Choice], chosen: Land) -> List<Text> {
  unpriced = run.given.parcels
    .filter(parcel => not parcel.is_signed and parcel.price is none)
    .map(parcel => parcel.name)
    .filter(name => not choices.has(Choice { name, is_included: false }))
  leases = added(chosen, run.signed).map(parcel => {
    adds = tried_energy(run, chosen) - tried_energy(run, without_parcel(copy chosen, parcel))
    report.lease_line(run.given.parcels[parcel].name, wanted.prices[parcel], adds)
  })

  if unpriced.is_empty() { leases } else { [report.unpriced_line(unpriced)] + leases }
}

fn tried_energy(run: Run, land: Land) -> Tenths {
  megawatt_hours(run.tried.get(land) else panic("settling the choice tried this land"))
}
