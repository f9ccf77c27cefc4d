// On drawn studies, the figures of COMPARE and PLACE agree with the layouts that they sent, and
// more land is never shown as worth less.
import random
import ./helpers/audit/compare { check_compare }
import ./helpers/audit/layouts { open_study }
import ./helpers/audit/place { check_leaving_out, check_place }
import ./helpers/client { Client, confirm, start_server }
import ./helpers/drawn

fn main() {
  (_running, port) = start_server()
  var server = Client(port), rng = random.new(1), pairs = 0, losses = 0

  // Each has the parcels along a side, a cap that may or may not be reached, and how many to draw.
  for (across, cap, studies) in [(3, 100, 10), (3, 5, 10), (4, 100, 3), (4, 10, 6), (6, 20, 2)] {
    for seed in 0..studies {
      parcels = open_study(edit server, drawn.draw(across, seed) + ["CAP {cap}"])
      pairs += check_compare(edit server, parcels)
      for name in parcels.unsigned.first_items(6) {
        confirm("adding land loses nothing", check_place(edit server, parcels, ["+{name}"]) >= 0)
      }

      losses += check_leaving_out(edit server, parcels, edit rng)
      _ = server.ask("DELETE drawn")
    }
  }

  confirm("some pairs were named, and some land was missed", pairs > 0 and losses > 0)
}
