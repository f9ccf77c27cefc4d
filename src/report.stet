// The lines that report layouts and their energy.
import ./decimals { Tenths }
import ./layout { Layout }
import ./wakes { WattHours }

pub fn megawatt_hours(energy: WattHours) -> Tenths {
  Tenths.from_ratio(energy, 1_000_000, :half_even) else panic("it's smaller than the energy")
}

// `alone` is what one turbine makes with no others around it.
pub fn totals(shown: Layout, alone: WattHours) -> Text {
  count = shown.turbines.size
  lost = count * alone - shown.energy()
  "turbines={count} mwh={megawatt_hours(shown.energy())} lost={megawatt_hours(lost)}"
}

pub fn turbine_lines(shown: Layout, alone: WattHours) -> List<Text> {
  List.filled_by(shown.turbines.size, i => {
    energy = shown.energies[i]
    "AT {shown.turbines[i]} mwh={megawatt_hours(energy)} lost={megawatt_hours(alone - energy)}"
  })
}
