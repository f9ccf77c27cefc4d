// Handles one connection: it reads each line, carries it out and sends the reply. A change gets its
// reply only once it's on disk.
import error
import net
import server/listener
import ./protocol { Request }
import ./refusal { Refusal }
import ./state { database }

const max_line_size = 256 << 10

pub const options: listener.Options = listener.Options {
  idle_timeout: 1h,
  request_read_timeout: 1m,
  shutdown_timeout: 4s,
  files_per_connection: 0,
}

pub fn handle_connection(edit connection: listener.Connection) {
  loop {
    connection.mark_idle()  // A shutdown doesn't wait for a connection that is between requests.
    line = connection.read_line(max_line_size)
    if line.trim().is_empty() { continue }

    reply = respond(protocol.parse(line)) catch e {
      match e {
        Refusal(refusal) => {
          connection.send("ERR {refusal.reason.name} {refusal.detail}\n")

          // The client may be speaking another protocol, so its later lines mustn't be run.
          if refusal.reason is :unknown { return }
          continue
        }
        error.Error(failure) => {
          Log.line("can't save a change: {failure}")
          return connection.send("ERR down the change may not have been saved\n")
        }
      }
    }

    connection.send("{reply}\n")
  }
}

// Returns the reply, whose last line begins with OK.
fn respond(request: Request) -> Text {
  match request {
    :studies => database.state().names().map(name => "STUDY {name}\n").join("") + "OK"
    :open(name) => "OK revision={state.change(draft => draft.open(name))}"
    :delete(name) => {
      state.change(draft => draft.delete(name))
      "OK"
    }
  }
}

// The listener calls this whenever a connection ends, unless handle_connection returned normally.
pub fn send_goodbye(socket: net.Conn, reason: listener.EndReason) {
  match reason {
    :full => _ = Net.write(socket, "ERR full the server has no room for this connection\n")
    :too_long => _ = Net.write(socket, "ERR full a line can have {max_line_size} bytes\n")
    :draining | :idle | :stopped(_) | :closed | :aborted => {}
  }
}
