// Searches the largest study with a setback on every parcel. Some are shorter than the home
// clearance, and some longer.
import ./helpers/client { Client, start_server }
import ./helpers/largest

fn main() {
  (_server, port) = start_server()
  var manager = Client(port)
  largest.load(edit manager)
  manager.give(List.filled_by(500, i => "SETBACK p{i % 25}-{i / 25} {10 + i % 50}"))
  largest.search(edit manager, setbacks: 500)
}
