// parcels --listen HOST:PORT [--data DIR]
//
// A server that works out what each unsigned parcel of land would add to a wind farm. README.md
// has the protocol.
import cli
import net
import runtime
import system
import tasks
import server/listener
import server/saved_state
import ./sharing { Cache, Results }
import ./state { database }
import ./talk

const max_cache_bytes = 256 << 20

data Options is cli.Cli {
  listen: net.Address,  // where clients connect
  data: cli.File?,      // the folder that holds the studies (data by default)
}

// Shared work is kept until other work replaces it, so it has to leave most of the memory for the
// studies and the searches that are under way.
fn cache_bytes() -> Size {
  limit = runtime.read(:memory_limit) else return max_cache_bytes
  Size(min(limit / 8, max_cache_bytes))
}

fn serve(address: net.Address) {
  has_listened = listener.serve(
    address.host,
    address.port,
    talk.options,
    port => Console.line("listening on {address.line_with_port(port)}"),
    connection => talk.handle_connection(edit connection),
    talk.send_goodbye,
  )
  if not has_listened { tasks.quit(1) }
}

fn main() {
  system.private_file_modes()  // so that this machine's other users can't read the studies
  options = cli.read<Options>("parcels")
  folder: Path = options.data?.path() else "data"
  with saved_state.Store = database.open_in(folder, saved_state.Options {}),
      Results = Cache(cache_bytes()) {
    database.upkeep().run(() => serve(options.listen))
  }
}
