// Handles one connection: it reads each line, carries it out and sends the reply. A change gets its
// reply only once it's on disk.
import error
import net
import tasks
import server/listener
import server/saved_state
import ./choosing
import ./comparison
import ./geometry { Point }
import ./layout { Layout }
import ./lease { Shortlist }
import ./protocol { Request }
import ./refusal { Refusal }
import ./report { megawatt_hours }
import ./run { Run }
import ./sharing
import ./state { database }
import ./streaming
import ./study { Amount, Choice, Name, Study }
import ./trials
import ./warnings

const max_line_size = 256 << 10

pub const options: listener.Options = listener.Options {
  idle_timeout: 1h,
  request_read_timeout: 1m,
  shutdown_timeout: 4s,
  files_per_connection: 0,
  memory_per_connection: 64 << 20,  // A search holds on to its survey.
  limits: tasks.Limits { cpu: :per_slice(1m) },
}

type Session { opened: Name? = none }

pub fn handle_connection(edit connection: listener.Connection) {
  var session = Session {}
  loop {
    connection.mark_idle()  // A shutdown doesn't wait for a connection that is between requests.
    line = connection.read_line(max_line_size)
    if line.trim().is_empty() { continue }

    // Even if an OPEN is refused, the lines after it aren't meant for the study that was open.
    if protocol.asks_to_open(line) { session.opened = none }

    reply = session.respond(edit connection, protocol.parse(line)) catch e {
      match e {
        Refusal(refusal) => {
          connection.send("ERR {refusal.reason.name} {refusal.detail}\n")

          // The client may be speaking another protocol, so its later lines mustn't be run.
          if refusal.reason is :unknown { return }
          continue
        }
        listener.EndReason(reason) => fail reason
        error.Error(failure) => {
          Log.line("can't save a change: {failure}")
          return connection.send("ERR down the change may not have been saved\n")
        }
      }
    }

    connection.send("{reply}\n")
  }
}

// Returns the rest of the reply, after any layouts that were streamed. Its last line begins with
// OK.
fn Session.respond(edit self, edit connection: listener.Connection, request: Request) -> Text {
  // A change is confirmed only once the store has said that it's on disk.
  claim if succeeds and request is :open(_) | :delete(_) | :change(_) {
    saved_state.Database.change returned _
  }

  match request {
    :studies => database.state().names().map(name => "STUDY {name}\n").join("") + "OK"
    :open(name) => {
      revision = state.change(draft => draft.open(name))
      @opened = name
      "OK revision={revision}"
    }
    :delete(name) => {
      state.change(draft => draft.delete(name))
      "OK"
    }
    :show => {
      shown = @study()
      (protocol.commands_for(shown) + ["OK revision={shown.revision}"]).join("\n")
    }
    :change(change) => {
      name = @study_name()
      (revision, removed) = state.change(draft => draft.apply(name, change))
      "OK revision={revision}{removed.map(parcel => report.lease_terms(parcel)) else ""}"
    }
    :estimate(choices, turbines) => estimate(@study(), choices, turbines)
    :place(choices) => @place(edit connection, choices)
    :compare(names) => @compare(edit connection, names)
    :choose(budget, choices) => @choose(edit connection, budget, choices)
    :stop => "OK"  // The request before it has ended by now, one way or another.
  }
}

fn Session.study_name(self) -> Name { @opened else fail Refusal(:missing, "OPEN a study first") }

fn Session.study(self) -> Study { database.state().study(@study_name()) }

fn Session.place(self, edit connection: listener.Connection, choices: [Choice]) -> Text {
  given = @study()
  land = given.land_with(choices)
  connection.flush()
  var run = Run(given)
  warnings.send(edit run, edit connection)
  trials.try_signed_land(edit run, edit connection)
  if land != run.signed {
    trials.try_lands(edit run, edit connection, [land], :each_stage)
  }

  streaming.send_held_or_refuse(run, edit connection, land)
  @last_line(run, run.totals(run.approve_best(land)))
}

fn Session.compare(self, edit connection: listener.Connection, names: [Name]) -> Text {
  given = @study()
  candidates = comparison.candidates_in(given, names)
  connection.flush()
  var run = Run(given)
  warnings.send(edit run, edit connection)
  ranking = comparison.compare(edit run, edit connection, candidates)
  (signed, margin) = (megawatt_hours(run.energy(run.signed)), megawatt_hours(run.margin()))
  (ranking + [@last_line(run, "signed={signed} margin={margin}")]).join("\n")
}

fn Session.choose(
  self,
  edit connection: listener.Connection,
  budget: Amount,
  choices: [Choice],
) -> Text {
  given = @study()
  wanted = Shortlist.of(given, budget, choices)
  connection.flush()
  var run = Run(given), lines = List<Text>()
  warnings.send(edit run, edit connection)
  chosen = choosing.choose(edit run, edit connection, wanted)
  streaming.send_held_or_refuse(run, edit connection, chosen)
  if choosing.unpriced_line(run.given, choices) is some(line) { lines.push(line) }
  lines += choosing.lease_lines(run, wanted, chosen)
  (lines + [@last_line(run, choosing.figures(run, wanted, chosen))]).join("\n")
}

// It says whether someone changed or deleted the study while the run was under way.
fn Session.last_line(self, run: Run, figures: Str) -> Text {
  revision = run.given.revision
  is_stale = database.state().revision_of(@study_name()) != revision
  "OK revision={revision} {figures} {run.summary()}{if is_stale { " stale" } else { "" }}"
}

fn estimate(given: Study, choices: [Choice], turbines: [Point]) -> Text {
  land = given.land_with(choices)
  area = sharing.region_for(given)
  approved = sharing.compute(() => Layout.approve(area.value, land, turbines))
  alone = area.wakes.energy_alone()
  last = "OK revision={given.revision} {report.totals(approved, alone)}"
  (report.turbine_lines(approved, alone) + [last]).join("\n")
}

// The listener calls this whenever a connection ends, unless handle_connection returned normally.
pub fn send_goodbye(socket: net.Conn, reason: listener.EndReason) {
  match reason {
    :full => _ = Net.write(socket, "ERR full the server has no room for this connection\n")
    :too_long => _ = Net.write(socket, "ERR full a line can have {max_line_size} bytes\n")
    :draining | :idle | :stopped(_) | :closed | :aborted => {}
  }
}
