// Starts the built server and talks to it, for the scripts. They're run in an empty folder, with
// the program's path in PROGRAM and a free port in PORT.
import exec
import net
import settings
import streams
import tasks

pub fn start_server(variables: List<exec.EnvVar> = []) -> (exec.Child, net.Port) {
  program = Env.get("PROGRAM") else panic("PROGRAM isn't set")
  port = settings.port("PORT") else panic("PORT isn't set")
  command = exec.any_program(program, ["--listen", "127.0.0.1:{port}"])
  options = exec.Start { output: :pipe, error: :inherit, settings: variables }
  :started(server) = exec.start(command, options) else panic("the server didn't start")
  if Exec.stream(server, :output)?.next() is none { panic("the server didn't start") }
  (server, port)
}

pub unique type Client { pub readonly socket: net.Conn, lines: streams.LineReader }

pub fn Client.new(port: net.Port) -> Client {
  Client { socket: net.connect("127.0.0.1", port), lines: streams.LineReader.new(1 << 20) }
}

pub fn Client.send(self, line: Str) { @socket.add("{line}\n".bytes) }

pub fn Client.next_line(edit self) -> Text {
  if not @socket.next_line(edit @lines) { panic("the server closed the connection") }
  @lines.line().utf8_lossy()
}

// Returns the lines of a reply, which has to end with one that begins with `last`.
pub fn Client.reply(edit self, last: Str = "OK") -> List<Text> {
  var lines = List<Text>()
  loop {
    line = @next_line()
    lines.push(line)
    if line.starts_with(last) { return lines }
    if line.starts_with("OK") or line.starts_with("ERR") { panic("expected {last}, not {line}") }
  }
}

pub fn Client.ask(edit self, line: Str) -> List<Text> {
  @send(line)
  @reply()
}

// Returns only the reply's last line.
pub fn Client.ask_for_ok(edit self, line: Str) -> Text { last_line(@ask(line)) }

// Sends the commands a line at a time, and expects each to get its OK. An item can have many lines.
pub fn Client.give(edit self, commands: [Text]) {
  for command in commands {
    for line in command.lines() { _ = @ask(line) }
  }
}

// Opens the study, and gives it the commands.
pub fn Client.open(edit self, study: Str, commands: [Text] = []) {
  _ = @ask("OPEN {study}")
  @give(commands)
}

// ## Reading replies

pub fn last_line(reply: [Text]) -> Text { reply.last() else panic("a reply has a last line") }

pub fn figure(line: Str, label: Str) -> F64 {
  line.words().filter_map(word => word.strip_prefix(label)?.to_float()).first()
    else panic("no {label} in {line}")
}

// ## Checks

pub fn confirm(what: Str, holds: Bool) {
  if holds { return }
  Console.print("it isn't true that {what}")  // A built script's panic leaves out its values.
  panic("a check failed")
}

// Confirms that a second client is answered promptly, for as long as the work lasts.
pub fn while_another_asks<E>(port: net.Port, work: fn() fails E) {
  tasks.cancel_when(work, () => {
    keep_asking(port) catch e { confirm("the other client got no {e}", tasks.is_canceled()) }
  })
}

fn keep_asking(port: net.Port) {
  var other = Client(port)
  while tasks.sleep(100ms) is :woke {
    began = Clock.monotonic()
    _ = other.ask("STUDIES")
    confirm_prompt("another client is answered", began, 2s)
  }
}

pub fn confirm_prompt(what: Str, began: MonotonicTime, limit: Duration) {
  waited = Clock.monotonic() - began
  confirm("{what} within {limit}, as it took {waited}", waited < limit)
}
