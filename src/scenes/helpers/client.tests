// Talks to the server in a scene. Unless a connection is named, the requests are ann's.
import tasks
import server/scenarios { write_bytes, write_bytes_until }
import ./replies { figure, last_line }

// Sends a request on the named connection, which stays open. Returns the reply, which is empty if
// there wasn't one.
pub fn send(connection: Str, request: Str) -> Text {
  write_bytes(connection, "{request}\n", 10s).bytes().utf8_lossy().trim_end()
}

// Like `send`, for one request whose reply may pause between layouts, as it does in a simulation.
pub fn stream(connection: Str, request: Str) -> Text {
  reply = write_bytes_until(connection, "{request}\n", 1m, so_far => {
    last_line(so_far.bytes().utf8_lossy()).starts_with("OK")
  })

  reply.bytes().utf8_lossy().trim_end()
}

// Sends ann's commands, and expects none to be refused.
pub fn change(commands: Str) { expect not send("ann", commands).contains("ERR") }

// Makes the study "ridge" from the settings and then the commands, and leaves it open for ann.
pub fn set_up(settings: Str, commands: Str) { change("OPEN ridge\n{settings}\n{commands}") }

// Races ann's search against bo's change, and returns both replies. Some runs delay the search, so
// that the change is sure to come first.
pub fn race(search: Str, command: Str) -> (Text, Text) {
  delay = each(0s, 1s)
  simulate(only: [], () => {
    tasks.all(
      () => {
        _ = tasks.sleep(delay)
        stream("ann", search)
      },
      () => send("bo", command),
    )
  })
}

// ## Asking

// Sends the commands, of which the last is a search, and returns how many turbines it ends with.
pub fn placed(commands: Str) -> F64 {
  reply = send("ann", commands)
  expect not reply.contains("ERR")
  figure(last_line(reply), "turbines=")
}

pub fn is_refused(request: Str, reason: Str) -> Bool {
  last_line(send("ann", request)).starts_with("ERR {reason} ")
}

// The lines of SHOW that give this command.
pub fn lines_shown(connection: Str, command: Str) -> List<Text> {
  send(connection, "OPEN ridge\nSHOW")
    .lines()
    .filter(line => line.starts_with(command))
    .map(line => Text(line))
}

// What a new client is shown of each study, without the revisions.
pub fn everything_saved(connection: Str) -> Text {
  var lines = List<Text>()
  for listed in send(connection, "STUDIES").lines() {
    name = listed.strip_prefix("STUDY ") else continue
    lines.push(listed)
    for line in send(connection, "OPEN {name}\nSHOW").lines() {
      if not line.starts_with("OK") { lines.push(line) }
    }
  }

  lines.join("\n")
}

// ## Checking

pub fn expect_refused(reason: Str, requests: [Str]) {
  before = send("ann", "SHOW")
  for request in requests {
    reply = send("ann", request)
    expect reply.starts_with("ERR {reason} ") and reply.lines().size == 1
  }

  expect send("ann", "SHOW") == before
}

// Expects just these lines between the layouts and the OK, and these figures in it. Returns the
// reply.
pub fn expect_choice(request: Str, lines: [Text], figures: Str) -> Text {
  reply = send("ann", request)
  all = reply.lines()
  last_layout = all.find_last_where(line => line.starts_with("LAYOUT ")) else panic("no layout")
  expect all[last_layout + 1..all.size - 1].join("\n") == lines.join("\n")
  expect last_line(reply).starts_with("OK revision=")
  expect last_line(reply).contains(" {figures} margin=200.0 stages=")
  reply
}
