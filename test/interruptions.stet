// Changes a study, and shuts the server down, while a search is under way. A search here takes real
// time, which it doesn't in a scene.
import exec
import net
import ./helpers/client { Client, confirm, figure, last_line, start_server }
import ./helpers/measure/choice

const demo: Str = embed "../demo/valley.txt"

// The fine grid makes the search last a few seconds.
fn place_while_another_client_edits(edit client: Client, edit other: Client) {
  client.give([demo, "GRID 15"])
  other.open("valley")
  client.send("PLACE")
  first = client.next_line()
  _ = other.ask("REMOVE village")

  lines = [first] + client.reply()
  energies = lines[..lines.size - 1].map(line => figure(line, "mwh="))
  confirm("the layouts improve", energies.size > 1 and energies.is_sorted())
  confirm("the change was made during the search", last_line(lines).ends_with(" stale"))
}

fn choose_while_prices_change(port: net.Port) {
  var manager = Client(port), other = Client(port)
  study = choice.draw(4, 12, 0)
  manager.open("changing", study.commands)
  other.open("changing")

  manager.send("CHOOSE {study.budget}")
  _ = manager.next_line()
  _ = other.ask("PRICE {study.prices[0].0} 0")
  last = last_line(manager.reply())
  confirm("the price changed during the search", last.ends_with(" stale"))

  _ = other.ask("PRICE {study.prices[0].0} {study.prices[0].1}")
  again = manager.ask_for_ok("CHOOSE {study.budget}")
  confirm("{last} is for the old prices", figures(last) == figures(again))
}

fn figures(last: Str) -> Str? { last.cut_text(" shared=").0.cut_text(" cost=").1 }

fn main() {
  (server, port) = start_server()
  var client = Client(port), other = Client(port)
  place_while_another_client_edits(edit client, edit other)
  choose_while_prices_change(port)

  other.send("COMPARE")
  _ = other.next_line()
  confirm("the server stops cleanly", exec.stop(server, :term, 10s) is :exited(0))
  _ = other.reply("ERR stopped")
}
