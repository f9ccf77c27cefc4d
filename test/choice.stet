// On a few drawn studies of 16 parcels, CHOOSE does about as well as PLACE on the best set that
// qualifies. slow/choice.stet measures that on many more, with more candidates.
import net
import ./helpers/client { Client, confirm, last_line, start_server }
import ./helpers/measure/choice

// A search here takes real time, which it doesn't in a simulation.
fn choose_while_prices_change(port: net.Port) {
  var manager = Client(port), other = Client(port)
  study = choice.draw(4, 12, 0)
  manager.open("changing", study.commands)
  other.open("changing")

  manager.send("CHOOSE {study.budget}")
  _ = manager.next_line()
  _ = other.ask("PRICE {study.prices[0].0} 0")
  last = last_line(manager.reply())
  confirm("the price changed during the search", last.ends_with(" stale"))

  _ = other.ask("PRICE {study.prices[0].0} {study.prices[0].1}")
  again = manager.ask_for_ok("CHOOSE {study.budget}")
  confirm("{last} is for the old prices", figures(last) == figures(again))
}

fn figures(last: Str) -> Str? { last.cut_text(" shared=").0.cut_text(" cost=").1 }

fn main() {
  (_server, port) = start_server()
  choose_while_prices_change(port)
  for seed in 0..4 {
    short = choice.shortfall(port, choice.draw(4, 5 + seed, seed))
    confirm("study {seed} is within half a turbine, as it's short by {short}", short <= 0.5)
  }
}
