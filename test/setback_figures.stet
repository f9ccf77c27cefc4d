// On drawn studies with setbacks, each search's figures agree with the layouts that it sent. That's
// checked first with short setbacks, and then with long ones, which can make it withhold land.
import random
import ./helpers/audit/choose { check_choose, draw_wishes, land_with }
import ./helpers/audit/compare { check_compare, check_ranking }
import ./helpers/audit/layouts {
  Parcels, check_layouts, estimate, last_layouts, open_study, sent_for, tenths,
}
import ./helpers/audit/place { check_leaving_out }
import ./helpers/client { Client, confirm, last_line, start_server }
import ./helpers/drawn

// A long setback can make land worth less than a part of it. Each land is then either shown, in
// order, or withheld. Returns how many were withheld.
fn check_withholding(edit server: Client, parcels: Parcels, long: [Text], request: Str) -> Int {
  reply = server.ask(request)
  layouts = last_layouts(reply)
  check_layouts(edit server, parcels, layouts)
  withheld = reply.filter_map(line => Text(try line.strip_prefix("WITHHELD ")))
  for land in withheld {
    confirm("{land} isn't shown too", not layouts.has(land))
    confirm("{land} adds a long setback", long.any(name => land.contains("+{name}")))
  }

  if request == "COMPARE" {
    ranked = parcels.unsigned.filter(name => not withheld.has("+{name}"))
    check_ranking(reply, Parcels { ..parcels, unsigned: ranked }, layouts)
    count = parcels.unsigned.size
    confirm("each land is tried", layouts.size + withheld.size == 1 + count * (count + 1) / 2)
    return withheld.size
  }

  chosen = reply.filter_map(line => Text(try (try line.strip_prefix("LEASE ")).words().first()))
  sent = sent_for(layouts, land_with(chosen))
  confirm("the choice has its energy", tenths(last_line(reply), "mwh=") == sent.energy)
  for name in chosen {
    without = land_with(chosen.filter(other => other != name))
    confirm("{name} is needed", estimate(edit server, without, sent) is none)
  }

  withheld.size
}

fn main() {
  (_running, port) = start_server()
  var server = Client(port), rng = random.new(3), withheld = 0
  for seed in 0..6 {
    commands = drawn.draw(4, seed) + ["CAP {if seed % 2 == 0 { 100 } else { 10 }}"]
    parcels = open_study(edit server, commands + drawn.draw_setbacks(commands, 450, seed))
    _ = check_compare(edit server, parcels)
    _ = check_leaving_out(edit server, parcels, edit rng)
    _ = check_choose(edit server, parcels, draw_wishes(edit server, parcels, edit rng))

    setbacks = drawn.draw_setbacks(commands, 1_500, seed)
    server.give(setbacks)
    long = drawn.study_of(commands + setbacks).parcels
      .filter(parcel => (parcel.setback else 450) > 450)
      .map(parcel => Text(parcel.name))
    for request in ["COMPARE", "CHOOSE 8"] {
      withheld += check_withholding(edit server, parcels, long, request)
    }

    _ = server.ask("DELETE drawn")
  }

  confirm("some land was withheld", withheld > 0)
}
