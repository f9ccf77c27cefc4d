// Tries the built server on what a simulation can't show: the largest study, and a search that
// takes real time while other things happen.
import exec
import ./helpers/client { Client, confirm, figure, last_line, start_server }
import ./helpers/largest

const demo: Str = embed "../demo/valley.txt"

// ## The demo

fn compare_the_demo(edit client: Client) {
  client.give([demo])
  needy = client.ask("COMPARE").filter(line => line.ends_with(" only"))
  confirm("one pair is useless apart", needy.size == 1)
  confirm("that's the two strips", needy[0].starts_with("TOGETHER berg olsen "))
}

// The fine grid makes the search last a few seconds.
fn place_while_another_client_edits(edit client: Client, edit other: Client) {
  other.open("valley")
  _ = client.ask("GRID 15")
  client.send("PLACE")
  first = client.next_line()
  _ = other.ask("REMOVE village")

  lines = [first] + client.reply()
  energies = lines[..lines.size - 1].map(line => figure(line, "mwh="))
  confirm("the layouts improve", energies.size > 1 and energies.is_sorted())
  confirm("the change was made during the search", last_line(lines).ends_with(" stale"))
}

fn main() {
  (server, port) = start_server()
  var client = Client(port), other = Client(port)
  compare_the_demo(edit client)
  place_while_another_client_edits(edit client, edit other)
  largest.load(edit client)
  largest.search(edit client, setbacks: 0)

  other.send("COMPARE")
  _ = other.next_line()
  confirm("the server stops cleanly", exec.stop(server, :term, 10s) is :exited(0))
  _ = other.reply("ERR stopped")
}
