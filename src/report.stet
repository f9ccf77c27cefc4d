// The wording of replies. A line has no newline until `text_of` gives it one.
import ./decimals { Tenths }
import ./gaps { Gap }
import ./layout { Layout }
import ./protocol
import ./refusal { Refusal }
import ./run { Run }
import ./study { Amount, Land, Name, Parcel, Study }
import ./wakes { WattHours }

pub fn text_of(take lines: List<Text>) -> Text { (lines + [""]).join("\n") }

// ## Errors

pub fn refusal_line(refusal: Refusal) -> Text { "ERR {refusal.reason.name} {refusal.detail}" }

pub const unsaved_line = "ERR down the change may not have been saved"
pub const no_room_line = "ERR full the server has no room for this connection"

pub fn too_long_line(max_bytes: Int) -> Text { "ERR full a line can have {max_bytes} bytes" }

// ## Studies

pub const ok = "OK"

pub fn revision_ok(revision: Int) -> Text { "OK revision={revision}" }

// It gives what went with the parcel, besides what its PARCEL line had.
pub fn removal_ok(revision: Int, removed: Parcel) -> Text {
  revision_ok(revision)
    + (removed.price.map(price => " price={price}") else "")
    + (removed.setback.map(setback => " setback={setback}") else "")
}

pub fn studies_reply(names: [Name]) -> List<Text> { names.map(name => "STUDY {name}") + [ok] }

pub fn show_reply(shown: Study) -> List<Text> {
  protocol.commands_for(shown) + [revision_ok(shown.revision)]
}

// `alone` is what one turbine makes with no others around it.
pub fn estimate_reply(revision: Int, shown: Layout, alone: WattHours) -> List<Text> {
  turbine_lines = List.filled_by(shown.turbines.size, i => {
    energy = shown.energies[i]
    "AT {shown.turbines[i]} mwh={megawatt_hours(energy)} lost={megawatt_hours(alone - energy)}"
  })

  turbine_lines + ["{revision_ok(revision)} {totals(shown, alone)}"]
}

// ## A search's lines, in the order that they come

pub fn gap_line(given: Study, gap: Gap) -> Text {
  positions = gap.corners.map(corner => " {corner}").join("")
  "GAP {given.parcels[gap.first].name} {given.parcels[gap.second].name} at{positions}"
}

pub fn no_home_line(given: Study, parcels: [Size]) -> Text {
  "NOHOME{parcels.map(i => " {given.parcels[i].name}").join("")}"
}

pub fn layout_line(run: Run, shown: Layout) -> Text {
  positions = shown.turbines.map(tower => " {tower}").join("")
  "LAYOUT {land_name(run.given, shown.land)} {totals_and_gain(run, shown)} at{positions}"
}

pub fn pending_line(given: Study, land: Land) -> Text { "PENDING {land_name(given, land)}" }

pub fn withheld_line(given: Study, land: Land) -> Text { "WITHHELD {land_name(given, land)}" }

pub fn worth_line(run: Run, name: Name, land: Land) -> Text { "WORTH {name} {gains(run, land)}" }

pub fn together_line(
  run: Run,
  names: (Name, Name),
  land: Land,
  extra: WattHours,
  is_useless_apart: Bool,
) -> Text {
  only = if is_useless_apart { " only" } else { "" }
  "TOGETHER {names.0} {names.1} {gains(run, land)} extra={megawatt_hours(extra)}{only}"
}

pub fn unpriced_line(names: [Name]) -> Text { "UNPRICED {names.join(" ")}" }

pub fn lease_line(name: Name, price: Amount, adds: Tenths) -> Text {
  "LEASE {name} price={price} adds={adds}"
}

// ## A search's last line

pub fn place_ok(run: Run, placed: Layout, is_stale: Bool) -> Text {
  search_ok(run, totals_and_gain(run, placed), is_stale)
}

pub fn compare_ok(run: Run, is_stale: Bool) -> Text {
  (signed, margin) = (megawatt_hours(run.energy(run.signed)), megawatt_hours(run.margin()))
  search_ok(run, "signed={signed} margin={margin}", is_stale)
}

pub fn choose_ok(run: Run, chosen: Land, cost: Int, is_stale: Bool) -> Text {
  farm = "turbines={run.sites(chosen).size} mwh={megawatt_hours(run.energy(chosen))}"
  (gain, margin) = (megawatt_hours(run.gain(chosen)), megawatt_hours(run.margin()))
  search_ok(run, "cost={cost} {farm} gain={gain} margin={margin}", is_stale)
}

fn search_ok(run: Run, figures: Str, is_stale: Bool) -> Text {
  work = "stages={run.counts.stages} shared={run.counts.shared}"
  gap_count = if run.counts.gaps == 0 { "" } else { " gaps={run.counts.gaps}" }
  stale = if is_stale { " stale" } else { "" }
  "{revision_ok(run.given.revision)} {figures} {work}{gap_count}{stale}"
}

// ## Parts of lines

pub fn megawatt_hours(energy: WattHours) -> Tenths {
  Tenths.from_ratio(energy, 1_000_000, :half_even) else panic("it's smaller than the energy")
}

fn totals(shown: Layout, alone: WattHours) -> Text {
  count = shown.turbines.size
  lost = count * alone - shown.energy()
  "turbines={count} mwh={megawatt_hours(shown.energy())} lost={megawatt_hours(lost)}"
}

fn totals_and_gain(run: Run, shown: Layout) -> Text {
  gain = megawatt_hours(shown.energy() - run.energy(run.signed))
  "{totals(shown, run.surveyed.ground.area.wakes.energy_alone())} gain={gain}"
}

fn gains(run: Run, land: Land) -> Text {
  "gain={megawatt_hours(run.gain(land))} added={run.sites(land).size - run.sites(run.signed).size}"
}

// Names land by how it differs from what's signed, as in "+oak,-elm".
fn land_name(given: Study, land: Land) -> Text {
  var changes = List<Text>()
  for i, parcel in given.parcels {
    if land[i] != parcel.is_signed {
      changes.push("{if land[i] { "+" } else { "-" }}{parcel.name}")
    }
  }

  if changes.is_empty() { "signed" } else { changes.join(",") }
}
