// A setback that's longer than the home clearance takes ground away, so more land can make less
// energy. No reply may show that. A run therefore holds back the layouts of land that adds or
// leaves out such a parcel, and at its end this sends those that keep the reply in order.
import server/listener { Connection }
import ./lease { includes }
import ./pool
import ./refusal { Refusal }
import ./report
import ./sharing
import ./study { Land }
import ./trials { Run }
import ./wakes { WattHours }

data Tried { land: Land, energy: WattHours, is_held: Bool }

// Sends each held land's layout, or else says that it's withheld. Returns those that are.
pub fn send_held(run: Run, edit client: Connection) -> Set<Land> {
  (held, withheld) = sharing.compute(() => {
    lands = run.last_sent.keys().filter(land => run.is_held(land))
    (lands, if lands.is_empty() { Set<Land>() } else { Set.of(find_withheld(run)) })
  })

  for land in held {
    if not withheld.has(land) { run.send_layout(edit client, land) }
  }

  for land in withheld { client.send(report.withheld_line(run.given, land)) }
  withheld
}

// The same, for a reply that's no use without one of its lands.
pub fn send_held_or_refuse(run: Run, edit client: Connection, answer: Land) {
  if send_held(run, edit client).has(answer) {
    fail Refusal(:withheld, "a setback over the home clearance makes more land worth less")
  }
}

// Of two lands that are out of order, it's the larger that's withheld, unless that has been sent.
fn find_withheld(run: Run) -> List<Land> {
  // Among the lands that are shown, whether they were held or not, more is never worth less.
  claim every more, _ in run.last_sent {
    every less, _ in run.last_sent {
      if includes(more, less) and not result.has(more) and not result.has(less) {
        run.energy(more) >= run.energy(less)
      }
    }
  }

  // Only held land is withheld, and only if it's out of order with other land.
  claim every land in result {
    run.is_held(land) and any other, _ in run.last_sent {
      (includes(land, other) and run.energy(land) < run.energy(other))
        or (includes(other, land) and run.energy(other) < run.energy(land))
    }
  }

  all = run.last_sent.keys()
    .map(land => Tried { land, energy: run.energy(land), is_held: run.is_held(land) })

  prove every land, _ in run.last_sent {
    any each in all {
      each.land == land and each.energy == run.energy(land) and each.is_held == run.is_held(land)
    }
  }

  prove every more, _ in run.last_sent {
    every less, _ in run.last_sent {
      if includes(more, less)
          and run.has_signed_long_setbacks(more)
          and run.has_signed_long_setbacks(less) {
        run.energy(more) >= run.energy(less)
      }
    }
  } by {
    unheld_land_is_in_order(run, less, more)
  }

  all
    .filter(each => {
      each.is_held and all.any(other => {
        falls_short(each, other) or (not other.is_held and falls_short(other, each))
      })
    })
    .map(each => each.land)
}

fn falls_short(whole: Tried, portion: Tried) -> Bool {
  whole.energy < portion.energy and includes(whole.land, portion.land)
}

// Lands that are sent at once have the same long setbacks as the signed land, and so as each other.
proof fn unheld_land_is_in_order(run: Run, less: Land, more: Land) {
  claim if includes(more, less)
      and run.has_signed_long_setbacks(more)
      and run.has_signed_long_setbacks(less) {
    run.energy(more) >= run.energy(less)
  } by {
    pool.more_land_is_never_worth_less(run.layouts, run.surveyed.ground.value, less, more)
  }
}
