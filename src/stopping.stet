// Ends a search early, for a STOP or a shutdown. A search asks before each stage and each line.
import tasks
import server/listener { Connection }
import ./refusal { Refusal }

const no_event = tasks.Notify.new()

// A client that has only closed its sending side still gets its reply, as a piped script expects.
// One that has really gone makes the next send fail.
pub fn check_still_wanted(edit client: Connection) {
  _ = client.wait_for(no_event, 0s, () => false)
  if client.buffered().trim_start().cut('\n') is (line, some(_)) and line.trim() == "STOP" {
    fail Refusal(:stopped, "you sent STOP")
  }

  if listener.is_draining() { fail Refusal(:stopped, "the server is shutting down") }
}
