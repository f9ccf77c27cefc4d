// Checks a PLACE's figures against the layouts that it sent.
import random
import ../client { Client, confirm, last_line }
import ./layouts { Parcels, agrees, check_layouts, last_layouts, sent_for, tenths }

// Returns the gain.
pub fn check_place(edit server: Client, parcels: Parcels, choices: [Text]) -> Int {
  reply = server.ask("PLACE {choices.join(" ")}")
  layouts = last_layouts(reply)
  check_layouts(edit server, parcels, layouts)

  land = choices.sorted_by(choice => choice[1..]).join(",")
  (last, sent) = (last_line(reply), sent_for(layouts, land))
  confirm("{last} has the layout's energy", tenths(last, "mwh=") == sent.energy)
  confirm("{last} has the layout's turbines", tenths(last, "turbines=") == 10 * sent.count)
  gain = tenths(last, "gain=")
  confirm("{last} has its gain", agrees(gain, [sent.energy, -sent_for(layouts, "signed").energy]))
  gain
}

// Leaves out one signed parcel, then two and then all, and swaps one for an unsigned one. Returns
// how many of the trials without any new parcel lost energy.
pub fn check_leaving_out(edit server: Client, parcels: Parcels, edit rng: random.Rng) -> Int {
  var dropped = parcels.signed.map(name => "-{name}"), losses = 0
  if dropped.is_empty() { return 0 }
  rng.shuffle(edit dropped)
  for count in [1, 2, dropped.size] {
    gain = check_place(edit server, parcels, dropped.first_items(count))
    confirm("leaving land out gains nothing", gain <= 0)
    if gain < 0 { losses += 1 }
  }

  if rng.choice(parcels.unsigned) is some(name) {
    _ = check_place(edit server, parcels, [dropped[0], "+{name}"])
  }

  losses
}
