// Draws studies that have prices and a budget, and judges CHOOSE by running PLACE on every set that
// could be the best.
import net
import random
import tasks
import ../client { Client, figure }
import ../drawn

const one_turbine = 14_323.0  // The MWh that prairie.txt gives one that's in no wake.

pub data Priced { commands: List<Text>, prices: List<(Text, Int)>, budget: Int }

// The candidates are priced from 50 to 150, and the budget is two fifths of their total. The other
// parcels are signed.
pub fn draw(across: Int, candidates: Size, seed: Int) -> Priced {
  var rng = random.stream(seed, 100 + across), commands = drawn.draw(across, seed)
  names = drawn.study_of(commands).parcels.map(parcel => parcel.name)
  prices = rng.sample(names, candidates).map(name => (Text(name), rng.between(50, 150)))
  commands += names.map(name => "SIGN {name}")
  for (name, price) in prices { commands += ["UNSIGN {name}", "PRICE {name} {price}"] }
  Priced { commands, prices, budget: 2 * prices.sum(((_, price)) => price) / 5 }
}

// The sets that fit the budget, and that no candidate could be added to, as PLACE's arguments.
fn Priced.full_sets(self) -> List<Text> {
  var sets = List<Text>()
  for members in 0..(1 << @prices.size) {
    var words = "", left = @budget, cheapest_other = Int.max_value()
    for i, (name, price) in @prices {
      if ((members >> i) & 1) == 1 {
        words.add(" +{name}")
        left -= price
      } else {
        cheapest_other = min(cheapest_other, price)
      }
    }

    if 0 <= left < cheapest_other { sets.push(words) }
  }

  sets
}

// Four clients share the sets, as one PLACE keeps only one core busy.
fn best_placed(port: net.Port, sets: [Text]) -> F64 {
  energies = tasks.map(sets.chunks(sets.size.ceil_div(4)).list(), share => {
    var server = Client(port)
    server.open("priced")
    share.map(words => figure(server.ask_for_ok("PLACE{words}"), "mwh="))
  })

  energies.flatten().max() else panic("some set fits")
}

// Returns how far CHOOSE ends below the best that PLACE finds, in lone turbines' energy.
pub fn shortfall(port: net.Port, study: Priced) -> F64 {
  var server = Client(port)
  server.open("priced", study.commands)
  chosen = server.ask_for_ok("CHOOSE {study.budget}")
  best = best_placed(port, study.full_sets())
  _ = server.ask("DELETE priced")
  (best - figure(chosen, "mwh=")) / one_turbine
}
