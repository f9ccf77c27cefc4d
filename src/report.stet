// The lines that report layouts and their energy, and that warn of mistakes in a study.
import ./decimals { Tenths }
import ./gaps { Gap }
import ./layout { Layout }
import ./study { Land, Parcel, Study }
import ./wakes { WattHours }

pub fn megawatt_hours(energy: WattHours) -> Tenths {
  Tenths.from_ratio(energy, 1_000_000, :half_even) else panic("it's smaller than the energy")
}

// `alone` is what one turbine makes with no others around it.
pub fn totals(shown: Layout, alone: WattHours) -> Text {
  count = shown.turbines.size
  lost = count * alone - shown.energy()
  "turbines={count} mwh={megawatt_hours(shown.energy())} lost={megawatt_hours(lost)}"
}

pub fn turbine_lines(shown: Layout, alone: WattHours) -> List<Text> {
  List.filled_by(shown.turbines.size, i => {
    energy = shown.energies[i]
    "AT {shown.turbines[i]} mwh={megawatt_hours(energy)} lost={megawatt_hours(alone - energy)}"
  })
}

pub fn layout_line(given: Study, shown: Layout, figures: Str) -> Text {
  positions = shown.turbines.map(tower => " {tower}").join("")
  "LAYOUT {land_name(given, shown.land)} {figures} at{positions}\n"
}

pub fn pending_line(given: Study, land: Land) -> Text { "PENDING {land_name(given, land)}\n" }

pub fn withheld_line(given: Study, land: Land) -> Text { "WITHHELD {land_name(given, land)}\n" }

pub fn gap_line(given: Study, gap: Gap) -> Text {
  positions = gap.corners.map(corner => " {corner}").join("")
  "GAP {given.parcels[gap.first].name} {given.parcels[gap.second].name} at{positions}\n"
}

pub fn no_home_line(given: Study, parcels: [Size]) -> Text {
  "NOHOME{parcels.map(i => " {given.parcels[i].name}").join("")}\n"
}

// What a parcel has that its PARCEL line doesn't give. Each figure comes after a space.
pub fn lease_terms(parcel: Parcel) -> Text {
  (parcel.price.map(price => " price={price}") else "")
    + (parcel.setback.map(setback => " setback={setback}") else "")
}

// Names land by how it differs from what's signed, as in "+oak,-elm".
fn land_name(given: Study, land: Land) -> Text {
  var changes = List<Text>()
  for i, parcel in given.parcels {
    if land[i] != parcel.is_signed {
      changes.push("{if land[i] { "+" } else { "-" }}{parcel.name}")
    }
  }

  if changes.is_empty() { "signed" } else { changes.join(",") }
}
