// Tells the client of each land that's tried. Most land gets a LAYOUT whenever it improves.
//
// But a setback that's longer than the home clearance takes ground away, so more land can make less
// energy, and no reply may show that. Land that adds or leaves out such a parcel is therefore held.
// It gets one PENDING when it's first tried. Once the trials are over, it gets its LAYOUT if that
// keeps the reply in order, and otherwise WITHHELD.
import server/listener { Connection }
import ./pool
import ./refusal { Refusal }
import ./report
import ./run { Run }
import ./sharing
import ./stopping { check_still_wanted }
import ./study { Land, includes }
import ./wakes { WattHours }

// ## While the trials run

// Marks each land as tried, and sends its best layout unless the client has that already.
pub fn send_best(edit run: Run, edit client: Connection, lands: [Land]) {
  for land in lands {
    earlier = run.tried.get(land)
    if earlier == run.energy(land) { continue }
    run.mark_tried(land)
    if not is_held(run, land) {
      send_layout(run, edit client, land)
    } else if earlier is none {
      send_pending(run, edit client, land)
    }
  }
}

// A later trial can find a better layout for land that was tried earlier. Unless it's sent again,
// that land can be left looking worse than a part of it.
pub fn send_improved(edit run: Run, edit client: Connection) {
  improved = sharing.compute(() => {
    run.tried.keys().filter(land => run.tried.get(land) != run.energy(land))
  })

  send_best(edit run, edit client, improved)
}

fn send_layout(run: Run, edit client: Connection, land: Land) {
  check_still_wanted(edit client)
  client.send(report.text_of([report.layout_line(run, run.approve_best(land))]))
  client.flush()
}

// Held land gets a line too, since it takes a send to find out that a client has gone.
fn send_pending(run: Run, edit client: Connection, land: Land) {
  check_still_wanted(edit client)
  client.send(report.text_of([report.pending_line(run.given, land)]))
  client.flush()
}

// Whether the land adds or leaves out a parcel that has a long setback.
fn is_held(run: Run, land: Land) -> Bool {
  claim result == not has_signed_long_setbacks(run, land)

  any i, has in land {
    has != run.signed[i] and run.surveyed.ground.area.has_long_setback(i)
  }
}

spec fn has_signed_long_setbacks(run: Run, land: [Bool]) -> Bool {
  area = run.surveyed.ground.area
  every i, has in land {
    run.signed.get(i) == has or (area.setbacks.get(i) else 0) <= area.clearances.home
  }
}

// ## Once they're over

// Sends each held land's layout, or else says that it's withheld. Returns those that are.
pub fn send_held(run: Run, edit client: Connection) -> Set<Land> {
  (held, withheld) = sharing.compute(() => {
    lands = run.tried.keys().filter(land => is_held(run, land))
    (lands, if lands.is_empty() { Set<Land>() } else { Set.of(find_withheld(run)) })
  })

  for land in held {
    if not withheld.has(land) { send_layout(run, edit client, land) }
  }

  for land in withheld {
    client.send(report.text_of([report.withheld_line(run.given, land)]))
  }

  withheld
}

// The same, for a reply that's no use without one of its lands.
pub fn send_held_or_refuse(run: Run, edit client: Connection, answer: Land) {
  if send_held(run, edit client).has(answer) {
    fail Refusal(:withheld, "a setback over the home clearance makes more land worth less")
  }
}

data Tried { land: Land, energy: WattHours, is_held: Bool }

// Of two lands that are out of order, it's the larger that's withheld, unless that has been sent.
fn find_withheld(run: Run) -> List<Land> {
  // Among the lands that are shown, whether they were held or not, more is never worth less.
  claim every more, _ in run.tried {
    every less, _ in run.tried {
      if includes(more, less) and not result.has(more) and not result.has(less) {
        run.energy(more) >= run.energy(less)
      }
    }
  }

  // Only held land is withheld, and only if it's out of order with other land.
  claim every land in result {
    is_held(run, land) and any other, _ in run.tried {
      (includes(land, other) and run.energy(land) < run.energy(other))
        or (includes(other, land) and run.energy(other) < run.energy(land))
    }
  }

  all = run.tried.keys()
    .map(land => Tried { land, energy: run.energy(land), is_held: is_held(run, land) })

  prove every land, _ in run.tried {
    any each in all {
      each.land == land and each.energy == run.energy(land) and each.is_held == is_held(run, land)
    }
  }

  prove every more, _ in run.tried {
    every less, _ in run.tried {
      if includes(more, less)
          and has_signed_long_setbacks(run, more)
          and has_signed_long_setbacks(run, less) {
        run.energy(more) >= run.energy(less)
      }
    }
  } by {
    unheld_land_is_in_order(run, less, more)
  }

  all
    .filter(each => {
      each.is_held and all.any(other => {
        falls_short(each, other) or (not other.is_held and falls_short(other, each))
      })
    })
    .map(each => each.land)
}

fn falls_short(whole: Tried, portion: Tried) -> Bool {
  whole.energy < portion.energy and includes(whole.land, portion.land)
}

// Lands that are sent at once have the same long setbacks as the signed land, and so as each other.
proof fn unheld_land_is_in_order(run: Run, less: Land, more: Land) {
  claim if includes(more, less)
      and has_signed_long_setbacks(run, more)
      and has_signed_long_setbacks(run, less) {
    run.energy(more) >= run.energy(less)
  } by {
    pool.more_land_is_never_worth_less(run.layouts, run.surveyed.ground.value, less, more)
  }
}
