// Checks each line of a CHOOSE, by making the choice again from the layouts that it sent.
import random
import ../client { Client, confirm, last_line }
import ./layouts {
  Layouts, Parcels, agrees, check_layouts, estimate, last_layouts, sent_for, tenths,
}

// `prices` has the candidates, in order of their names.
pub data Wishes {
  budget: Int = 0,
  prices: Map<Text, Int> = Map(),
  insisted: List<Text> = [],
  ruled_out: List<Text> = [],
  unpriced: List<Text> = [],
}

// The prices are few and small, so that there are ties and free parcels.
pub fn draw_wishes(edit server: Client, parcels: Parcels, edit rng: random.Rng) -> Wishes {
  var wishes = Wishes {}
  server.give(parcels.signed.map(name => "PRICE {name} 9"))
  for name in parcels.unsigned {
    (price, is_priced) = (rng.below(5), rng.chance(0.85))
    if is_priced { _ = server.ask("PRICE {name} {price}") }
    if rng.chance(0.1) {
      wishes.ruled_out.push(name)
    } else if is_priced {
      wishes.prices[name] = price
      if rng.chance(0.15) { wishes.insisted.push(name) }
    } else {
      wishes.unpriced.push(name)
    }
  }

  wishes.budget = rng.between(wishes.cost(wishes.insisted), wishes.prices.values().sum())
  wishes
}

fn Wishes.cost(self, names: [Text]) -> Int {
  names.sum(name => @prices.get(name) else panic("{name} is no candidate"))
}

fn Wishes.allow(self, names: [Text]) -> Bool {
  names.all(name => @prices.has(name))
    and @insisted.all(name => names.has(name))
    and @cost(names) <= @budget
}

pub fn land_with(names: [Text]) -> Text {
  if names.is_empty() { "signed" } else { names.sorted().map(name => "+{name}").join(",") }
}

// Makes the choice again, from the layouts that were sent.
fn expected_choice(wishes: Wishes, layouts: Layouts, margin: Int) -> List<Text> {
  sets = layouts.keys()
    .map(land => land.split(',').filter_map(change => Text(try change.strip_prefix("+"))))
    .filter(names => wishes.allow(names))
  best = sets.map(names => sent_for(layouts, land_with(names)).energy).max() else panic("no set")
  sets
    .filter(names => sent_for(layouts, land_with(names)).energy >= best - margin)
    .sorted()
    .sorted_by(names => -sent_for(layouts, land_with(names)).energy)
    .sorted_by(names => names.size)
    .sorted_by(names => wishes.cost(names))[0]
}

// Returns how many parcels were chosen.
pub fn check_choose(edit server: Client, parcels: Parcels, wishes: Wishes) -> Int {
  choices = wishes.insisted.map(name => " +{name}") + wishes.ruled_out.map(name => " -{name}")
  reply = server.ask("CHOOSE {wishes.budget}{choices.join("")}")
  (last, layouts) = (last_line(reply), last_layouts(reply))
  check_layouts(edit server, parcels, layouts)
  confirm("what's insisted on is shown", layouts.has(land_with(wishes.insisted)))
  for name, _ in wishes.prices {
    names = wishes.insisted.filter(other => other != name) + [name]
    confirm("{name} is shown if it fits", layouts.has(land_with(names)) or not wishes.allow(names))
  }

  chosen = expected_choice(wishes, layouts, tenths(last, "margin="))
  sent = sent_for(layouts, land_with(chosen))
  var lines = List<Text>()
  if not wishes.unpriced.is_empty() { lines.push("UNPRICED {wishes.unpriced.join(" ")}") }
  for name in chosen {
    without = land_with(chosen.filter(other => other != name))
    adds = sent.energy - sent_for(layouts, without).energy
    lines.push("LEASE {name} price={wishes.cost([name])} adds={adds / 10}.{adds % 10}")
    is_needed = estimate(edit server, without, sent) is none
    confirm("{name} is needed or insisted on", is_needed or wishes.insisted.has(name))
  }

  given = reply[..reply.size - 1].filter(line => not line.starts_with("LAYOUT "))
  confirm("{given} is {lines}", given == lines)
  confirm("{last} has the set's cost", tenths(last, "cost=") == 10 * wishes.cost(chosen))
  confirm("{last} has the layout's energy", tenths(last, "mwh=") == sent.energy)
  confirm("{last} has the layout's turbines", tenths(last, "turbines=") == 10 * sent.count)
  confirm("{last} has its gain", agrees(tenths(last, "gain="), [
    sent.energy,
    -sent_for(layouts, "signed").energy,
  ]))
  chosen.size
}
