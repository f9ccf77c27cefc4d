// Carries out a CHOOSE: it tries sets of parcels until the choice among them is settled, and says
// what each chosen parcel adds.
import server/listener { Connection }
import ./decimals { Tenths }
import ./lease { Option, Shortlist, added }
import ./report { megawatt_hours }
import ./sharing
import ./study { Choice, Land, Study, with_parcel, without_parcel }
import ./trials { Run, Trial, max_restarts }
import ./wakes { WattHours }

// Streams the trials' layouts, and returns the chosen land.
pub fn choose(edit run: Run, edit client: Connection, wanted: Shortlist) -> Land {
  singles = added(wanted.most, wanted.least)
    .map(parcel => with_parcel(wanted.least, parcel))
    .filter(land => wanted.qualifies(land))
  run.try_signed_land(edit client)
  try_additions(edit run, edit client, wanted.least, singles)

  var chosen = settle(edit run, edit client, wanted)
  for _ in 0..max_restarts {
    if not run.should_restart() { break }
    try_additions(edit run, edit client, wanted.least, copy singles + [chosen])
    chosen = settle(edit run, edit client, wanted)
  }

  chosen
}

// Tries what's insisted on, and then each land, starting from that.
fn try_additions(edit run: Run, edit client: Connection, least: Land, lands: [Land]) {
  run.try_lands(edit client, [least], :each_stage)
  run.run(edit client, lands.map(land => Trial { land, earlier: least }), :at_end)
}

// Tries the chosen land without each of its parcels. That can change the choice, so it goes on
// until the chosen layout is one that has been through it.
fn settle(edit run: Run, edit client: Connection, wanted: Shortlist) -> Land {
  var tested = Set<(Land, WattHours)>()
  loop {
    run.send_improved(edit client)
    chosen = sharing.compute(() => choice_so_far(run, wanted))
    if not tested.add((chosen, run.energy(chosen))) { return chosen }

    trials = added(chosen, run.signed)
      .map(parcel => Trial { land: without_parcel(chosen, parcel), earlier: chosen })

    run.run(edit client, trials, :at_end)
    run.challenge(edit client, [chosen])
  }
}

// It goes by the figures as they're printed, so that a client can check it.
fn choice_so_far(run: Run, wanted: Shortlist) -> Land {
  options =
    run.last_sent.keys().map(land => Option { land, energy: megawatt_hours(run.energy(land)) })

  wanted.choose(options, megawatt_hours(run.margin()))?.land
    else panic("what's insisted on qualifies, and was sent")
}

// ## The lines after the layouts

pub fn unpriced_line(given: Study, choices: [Choice]) -> Text? {
  names = given.parcels
    .filter(parcel => not parcel.is_signed and parcel.price is none)
    .map(parcel => parcel.name)
    .filter(name => not choices.has(Choice { name, is_included: false }))
  if names.is_empty() { none } else { "UNPRICED {names.join(" ")}" }
}

pub fn lease_lines(run: Run, wanted: Shortlist, chosen: Land) -> List<Text> {
  added(chosen, run.signed).map(parcel => {
    adds = last_shown(run, chosen) - last_shown(run, without_parcel(copy chosen, parcel))
    "LEASE {run.given.parcels[parcel].name} price={wanted.prices[parcel]} adds={adds}"
  })
}

fn last_shown(run: Run, land: Land) -> Tenths {
  megawatt_hours(run.last_sent.get(land) else panic("settling the choice sent this land"))
}

pub fn figures(run: Run, wanted: Shortlist, chosen: Land) -> Text {
  turbines = run.layouts.best(chosen).sites.size
  (gain, margin) = (megawatt_hours(run.gain(chosen)), megawatt_hours(run.margin()))
  "cost={wanted.cost(chosen)} turbines={turbines} mwh={last_shown(run, chosen)} gain={gain} margin={margin}"
}
