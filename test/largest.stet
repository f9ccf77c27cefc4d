// The server takes the largest study that the limits allow, begins to search it, and can be
// stopped.
import exec
import ./helpers/client { Client, confirm, start_server }
import ./helpers/largest

fn main() {
  (server, port) = start_server()
  var manager = Client(port)
  largest.load(edit manager)
  largest.search(edit manager, setbacks: 0)
  confirm("the server stops cleanly", exec.stop(server, :term, 10s) is :exited(0))
}
