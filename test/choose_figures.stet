// On drawn studies, CHOOSE makes the choice that its own layouts call for, and its figures agree
// with them. choice.stet checks how good that choice is.
import random
import ./helpers/audit/choose { check_choose, draw_wishes }
import ./helpers/audit/layouts { open_study }
import ./helpers/client { Client, confirm, start_server }
import ./helpers/drawn

fn main() {
  (_running, port) = start_server()
  var server = Client(port), rng = random.new(2), leases = 0

  // Each has the parcels along a side, a cap that may or may not be reached, and how many to draw.
  for (across, cap, studies) in [(3, 100, 4), (3, 5, 4), (4, 100, 3), (4, 10, 4), (6, 20, 2)] {
    for seed in 0..studies {
      parcels = open_study(edit server, drawn.draw(across, seed) + ["CAP {cap}"])
      leases += check_choose(edit server, parcels, draw_wishes(edit server, parcels, edit rng))
      _ = server.ask("DELETE drawn")
    }
  }

  confirm("some parcels were leased", leases > 0)
}
