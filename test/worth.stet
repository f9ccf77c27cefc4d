// On drawn studies, checks the figures in each reply against the layouts that it sent, as a client
// could. More land is never shown as worth less, and land gets credit only for a layout that the
// server refuses without it.
import random
import ../src/decimals { Tenths }
import ./helpers/client { Client, confirm, last_line, start_server }
import ./helpers/drawn

// The names of the parcels that a trial includes.
type Land = Set<Text>

// The open study's parcels.
data Parcels { signed: List<Text>, unsigned: List<Text> }

// Reads land that's written as "signed" or as "+oak,-elm".
fn Parcels.land(self, changes: Str) -> Land {
  var land = Set.of(@signed)
  for change in changes.split(',') {
    if change.strip_prefix("+") is some(name) { land.add(name) }
    if change.strip_prefix("-") is some(name) { land.swap_remove(name) }
  }

  land
}

// Returns a figure in tenths, so that it's exact.
fn tenths(line: Str, label: Str) -> Int {
  line.words().filter_map(word => Tenths.read(try word.strip_prefix(label))?.units).first()
    else panic("no {label} in {line}")
}

// Each figure is rounded by itself, so one that's worked out from others can be off by half a tenth
// for each of them, and for itself.
fn agrees(shown: Int, terms: [Int]) -> Bool { 2 * (shown - terms.sum()).abs() <= terms.size + 1 }

// ## Layouts

data Sent { energy: Int, count: Int, positions: Text }

// The last layout that a reply gave for each land.
type Layouts = Map<Text, Sent>

fn last_layouts(reply: [Text]) -> Layouts {
  var layouts = Layouts()
  for line in reply {
    ["LAYOUT", land, ..] = line.words().list() else continue
    positions = line.cut_text(" at").1 else panic("no positions in {line}")
    sent = Sent { energy: tenths(line, "mwh="), count: positions.words().count(), positions }
    confirm("{line} counts its turbines", tenths(line, "turbines=") == 10 * sent.count)
    if layouts.get(land) is some(earlier) {
      confirm("{line} is no worse than the one before", sent.energy >= earlier.energy)
    }

    layouts[land] = sent
  }

  layouts
}

// Returns the energy that the server gives those turbines on that land, or none if it refuses them.
fn estimate(edit server: Client, land: Str, sent: Sent) -> Int? {
  server.send("ESTIMATE {land.trim_prefix("signed").replace(",", " ")}{sent.positions}")
  loop {
    line = server.next_line()
    if line.starts_with("OK") { return tenths(line, "mwh=") }
    if line.starts_with("ERR illegal") { return none }
    confirm("{line} is part of an estimate", line.starts_with("AT "))
  }
}

fn check_layouts(edit server: Client, parcels: Parcels, layouts: Layouts) {
  for more, larger in layouts {
    confirm("{more} is allowed", estimate(edit server, more, larger) == larger.energy)
    for less, smaller in layouts {
      if not parcels.land(more).has_all(parcels.land(less)) { continue }
      confirm("{more} is worth as much as {less}", larger.energy >= smaller.energy)
      if larger.energy > smaller.energy {
        confirm("{more} needs more than {less}", estimate(edit server, less, larger) is none)
      }
    }
  }
}

fn sent_for(layouts: Layouts, land: Str) -> Sent { layouts.get(land) else panic("no {land}") }

// ## COMPARE

fn check_gain(line: Str, layouts: Layouts, land: Str) {
  (sent, signed) = (sent_for(layouts, land), sent_for(layouts, "signed"))
  confirm("{line} has its gain", agrees(tenths(line, "gain="), [sent.energy, -signed.energy]))
  confirm("{line} has its turbines", tenths(line, "added=") == 10 * (sent.count - signed.count))
}

fn check_ranking(reply: [Text], parcels: Parcels, layouts: Layouts) {
  worths = reply.filter(line => line.starts_with("WORTH "))
  confirm("the best come first", worths.map(line => -tenths(line, "gain=")).is_sorted())
  confirm("each parcel is ranked once", worths.size == parcels.unsigned.size)
  for name in parcels.unsigned {
    line = worths.first_where(each => each.starts_with("WORTH {name} ")) else panic("no {name}")
    check_gain(line, layouts, "+{name}")
  }
}

// Returns whether the pair is named.
fn check_pair(reply: [Text], layouts: Layouts, a: Str, b: Str) -> Bool {
  margin = tenths(last_line(reply), "margin=")
  [signed, first, second, both] = ["signed", "+{a}", "+{b}", "+{a},+{b}"].map(
    land => sent_for(layouts, land).energy
  ) else panic("there are four")
  terms = [both, -first, -second, signed]
  line = reply.first_where(each => each.starts_with("TOGETHER {a} {b} ")) else {
    confirm("{a} and {b} add nothing extra", terms.sum() < margin or agrees(margin, terms))
    return false
  }

  check_gain(line, layouts, "+{a},+{b}")
  confirm("{line} has its extra", agrees(tenths(line, "extra="), terms))
  confirm("{line} is over the margin", tenths(line, "extra=") >= margin)
  alone = [max(first, second), -signed]
  if not agrees(margin, alone) {
    confirm(
      "{line} says if they're useless apart",
      line.ends_with(" only") == (alone.sum() < margin),
    )
  }

  true
}

// Returns how many pairs were named.
fn check_compare(edit server: Client, parcels: Parcels) -> Int {
  reply = server.ask("COMPARE")
  layouts = last_layouts(reply)
  check_layouts(edit server, parcels, layouts)
  signed = tenths(last_line(reply), "signed=")
  confirm("the signed land's energy is its layout's", signed == sent_for(layouts, "signed").energy)
  check_ranking(reply, parcels, layouts)

  var named = 0
  for i, a in parcels.unsigned {
    for b in parcels.unsigned[i + 1..] {
      if check_pair(reply, layouts, a, b) { named += 1 }
    }
  }

  confirm("no other pair is named", named == reply.count(line => line.starts_with("TOGETHER ")))
  named
}

// ## PLACE

// Returns the gain.
fn check_place(edit server: Client, parcels: Parcels, choices: [Text]) -> Int {
  reply = server.ask("PLACE {choices.join(" ")}")
  layouts = last_layouts(reply)
  check_layouts(edit server, parcels, layouts)

  land = choices.sorted_by(choice => choice[1..]).join(",")
  (last, sent) = (last_line(reply), sent_for(layouts, land))
  confirm("{last} has the layout's energy", tenths(last, "mwh=") == sent.energy)
  confirm("{last} has the layout's turbines", tenths(last, "turbines=") == 10 * sent.count)
  gain = tenths(last, "gain=")
  confirm("{last} has its gain", agrees(gain, [sent.energy, -sent_for(layouts, "signed").energy]))
  gain
}

// Leaves out one signed parcel, then two and then all, and swaps one for an unsigned one. Returns
// how many of the trials without any new parcel lost energy.
fn check_leaving_out(edit server: Client, parcels: Parcels, edit rng: random.Rng) -> Int {
  var dropped = parcels.signed.map(name => "-{name}"), losses = 0
  if dropped.is_empty() { return 0 }
  rng.shuffle(edit dropped)
  for count in [1, 2, dropped.size] {
    gain = check_place(edit server, parcels, dropped.first_items(count))
    confirm("leaving land out gains nothing", gain <= 0)
    if gain < 0 { losses += 1 }
  }

  if rng.choice(parcels.unsigned) is some(name) {
    _ = check_place(edit server, parcels, [dropped[0], "+{name}"])
  }

  losses
}

// ## CHOOSE

// `prices` has the candidates, in order of their names.
data Wishes {
  budget: Int = 0,
  prices: Map<Text, Int> = Map(),
  insisted: List<Text> = [],
  ruled_out: List<Text> = [],
  unpriced: List<Text> = [],
}

// The prices are few and small, so that there are ties and free parcels.
fn draw_wishes(edit server: Client, parcels: Parcels, edit rng: random.Rng) -> Wishes {
  var wishes = Wishes {}
  server.give(parcels.signed.map(name => "PRICE {name} 9"))
  for name in parcels.unsigned {
    (price, is_priced) = (rng.below(5), rng.chance(0.85))
    if is_priced { _ = server.ask("PRICE {name} {price}") }
    if rng.chance(0.1) {
      wishes.ruled_out.push(name)
    } else if is_priced {
      wishes.prices[name] = price
      if rng.chance(0.15) { wishes.insisted.push(name) }
    } else {
      wishes.unpriced.push(name)
    }
  }

  wishes.budget = rng.between(wishes.cost(wishes.insisted), wishes.prices.values().sum())
  wishes
}

fn Wishes.cost(self, names: [Text]) -> Int {
  names.sum(name => @prices.get(name) else panic("{name} is no candidate"))
}

fn Wishes.allow(self, names: [Text]) -> Bool {
  names.all(name => @prices.has(name))
    and @insisted.all(name => names.has(name))
    and @cost(names) <= @budget
}

fn land_with(names: [Text]) -> Text {
  if names.is_empty() { "signed" } else { names.sorted().map(name => "+{name}").join(",") }
}

// Makes the choice again, from the layouts that were sent.
fn expected_choice(wishes: Wishes, layouts: Layouts, margin: Int) -> List<Text> {
  sets = layouts.keys()
    .map(land => land.split(',').filter_map(change => Text(try change.strip_prefix("+"))))
    .filter(names => wishes.allow(names))
  best = sets.map(names => sent_for(layouts, land_with(names)).energy).max() else panic("no set")
  sets
    .filter(names => sent_for(layouts, land_with(names)).energy >= best - margin)
    .sorted()
    .sorted_by(names => -sent_for(layouts, land_with(names)).energy)
    .sorted_by(names => names.size)
    .sorted_by(names => wishes.cost(names))[0]
}

// Returns how many parcels were chosen.
fn check_choose(edit server: Client, parcels: Parcels, wishes: Wishes) -> Int {
  choices = wishes.insisted.map(name => " +{name}") + wishes.ruled_out.map(name => " -{name}")
  reply = server.ask("CHOOSE {wishes.budget}{choices.join("")}")
  (last, layouts) = (last_line(reply), last_layouts(reply))
  check_layouts(edit server, parcels, layouts)
  confirm("what's insisted on is shown", layouts.has(land_with(wishes.insisted)))
  for name, _ in wishes.prices {
    names = wishes.insisted.filter(other => other != name) + [name]
    confirm("{name} is shown if it fits", layouts.has(land_with(names)) or not wishes.allow(names))
  }

  chosen = expected_choice(wishes, layouts, tenths(last, "margin="))
  sent = sent_for(layouts, land_with(chosen))
  var lines = List<Text>()
  if not wishes.unpriced.is_empty() { lines.push("UNPRICED {wishes.unpriced.join(" ")}") }
  for name in chosen {
    without = land_with(chosen.filter(other => other != name))
    adds = sent.energy - sent_for(layouts, without).energy
    lines.push("LEASE {name} price={wishes.cost([name])} adds={adds / 10}.{adds % 10}")
    is_needed = estimate(edit server, without, sent) is none
    confirm("{name} is needed or insisted on", is_needed or wishes.insisted.has(name))
  }

  given = reply[..reply.size - 1].filter(line => not line.starts_with("LAYOUT "))
  confirm("{given} is {lines}", given == lines)
  confirm("{last} has the set's cost", tenths(last, "cost=") == 10 * wishes.cost(chosen))
  confirm("{last} has the layout's energy", tenths(last, "mwh=") == sent.energy)
  confirm("{last} has the layout's turbines", tenths(last, "turbines=") == 10 * sent.count)
  confirm("{last} has its gain", agrees(tenths(last, "gain="), [
    sent.energy,
    -sent_for(layouts, "signed").energy,
  ]))
  chosen.size
}

// ## Setbacks

// A long setback can make land worth less than a part of it. Each land is then either shown, in
// order, or withheld. Returns how many were withheld.
fn check_withholding(edit server: Client, parcels: Parcels, long: [Text], request: Str) -> Int {
  reply = server.ask(request)
  layouts = last_layouts(reply)
  check_layouts(edit server, parcels, layouts)
  withheld = reply.filter_map(line => Text(try line.strip_prefix("WITHHELD ")))
  for land in withheld {
    confirm("{land} isn't shown too", not layouts.has(land))
    confirm("{land} adds a long setback", long.any(name => land.contains("+{name}")))
  }

  if request == "COMPARE" {
    ranked = parcels.unsigned.filter(name => not withheld.has("+{name}"))
    check_ranking(reply, Parcels { ..parcels, unsigned: ranked }, layouts)
    count = parcels.unsigned.size
    confirm("each land is tried", layouts.size + withheld.size == 1 + count * (count + 1) / 2)
    return withheld.size
  }

  chosen = reply.filter_map(line => Text(try (try line.strip_prefix("LEASE ")).words().first()))
  sent = sent_for(layouts, land_with(chosen))
  confirm("the choice has its energy", tenths(last_line(reply), "mwh=") == sent.energy)
  for name in chosen {
    without = land_with(chosen.filter(other => other != name))
    confirm("{name} is needed", estimate(edit server, without, sent) is none)
  }

  withheld.size
}

fn check_setbacks(edit server: Client) {
  var rng = random.new(3), withheld = 0
  for seed in 0..6 {
    commands = drawn.draw(4, seed) + ["CAP {if seed % 2 == 0 { 100 } else { 10 }}"]
    parcels = open_study(edit server, commands + drawn.draw_setbacks(commands, 450, seed))
    _ = check_compare(edit server, parcels)
    _ = check_leaving_out(edit server, parcels, edit rng)
    _ = check_choose(edit server, parcels, draw_wishes(edit server, parcels, edit rng))

    setbacks = drawn.draw_setbacks(commands, 1_500, seed)
    server.give(setbacks)
    long = drawn.study_of(commands + setbacks).parcels
      .filter(parcel => (parcel.setback else 450) > 450)
      .map(parcel => Text(parcel.name))
    for request in ["COMPARE", "CHOOSE 8"] {
      withheld += check_withholding(edit server, parcels, long, request)
    }

    _ = server.ask("DELETE drawn")
  }

  confirm("some land was withheld", withheld > 0)
}

fn open_study(edit server: Client, commands: [Text]) -> Parcels {
  server.open("drawn", commands)
  all = drawn.study_of(commands).parcels
  Parcels {
    signed: all.filter(parcel => parcel.is_signed).map(parcel => parcel.name),
    unsigned: all.filter(parcel => not parcel.is_signed).map(parcel => parcel.name),
  }
}

fn main() {
  (_running, port) = start_server()
  var server = Client(port), rng = random.new(1), pairs = 0, losses = 0
  var pricing = random.new(2), leases = 0

  // Each has the parcels along a side, a cap that may or may not be reached, and how many to draw.
  for (across, cap, studies) in [(3, 100, 10), (3, 5, 10), (4, 100, 3), (4, 10, 6), (6, 20, 2)] {
    for seed in 0..studies {
      parcels = open_study(edit server, drawn.draw(across, seed) + ["CAP {cap}"])
      pairs += check_compare(edit server, parcels)
      for name in parcels.unsigned.first_items(6) {
        confirm("adding land loses nothing", check_place(edit server, parcels, ["+{name}"]) >= 0)
      }

      losses += check_leaving_out(edit server, parcels, edit rng)
      if seed < 4 {  // A CHOOSE takes longer than all of the rest.
        wishes = draw_wishes(edit server, parcels, edit pricing)
        leases += check_choose(edit server, parcels, wishes)
      }

      _ = server.ask("DELETE drawn")
    }
  }

  confirm("some pairs were named, and some land was missed", pairs > 0 and losses > 0)
  confirm("some parcels were leased", leases > 0)
  check_setbacks(edit server)
}
