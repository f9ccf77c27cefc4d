// Handles one connection: it reads each line, carries it out and sends the reply. A change gets its
// reply only once it's on disk.
import error
import net
import tasks
import server/listener
import server/saved_state
import ./choosing
import ./comparison { Comparison }
import ./geometry { Point }
import ./layout { Layout }
import ./lease { Shortlist }
import ./protocol { Request }
import ./refusal { Refusal }
import ./report
import ./run { Run }
import ./sharing
import ./state { database }
import ./streaming
import ./study { Amount, Choice, Name, Study }
import ./trials
import ./warnings

const max_line_size = 256 << 10

pub const options: listener.Options = listener.Options {
  idle_timeout: 1h,
  request_read_timeout: 1m,
  shutdown_timeout: 4s,
  files_per_connection: 0,
  memory_per_connection: 64 << 20,  // A search holds on to its survey.
  limits: tasks.Limits { cpu: :per_slice(1m) },
}

type Session { opened: Name? = none }

pub fn handle_connection(edit connection: listener.Connection) {
  var session = Session {}
  loop {
    connection.mark_idle()  // A shutdown doesn't wait for a connection that is between requests.
    line = connection.read_line(max_line_size)
    if line.trim().is_empty() { continue }

    // Even if an OPEN is refused, the lines after it aren't meant for the study that was open.
    if protocol.asks_to_open(line) { session.opened = none }

    reply = session.respond(edit connection, protocol.parse(line)) catch e {
      match e {
        Refusal(refusal) => {
          connection.send(report.text_of([report.refusal_line(refusal)]))

          // The client may be speaking another protocol, so its later lines mustn't be run.
          if refusal.reason is :unknown { return }
          continue
        }
        listener.EndReason(reason) => fail reason
        error.Error(failure) => {
          Log.line("can't save a change: {failure}")
          return connection.send(report.text_of([report.unsaved_line]))
        }
      }
    }

    connection.send(report.text_of(reply))
  }
}

// The listener calls this whenever a connection ends, unless handle_connection returned normally.
pub fn send_goodbye(socket: net.Conn, reason: listener.EndReason) {
  line: Text = match reason {
    :full => report.no_room_line
    :too_long => report.too_long_line(max_line_size)
    :draining | :idle | :stopped(_) | :closed | :aborted => return
  }

  _ = Net.write(socket, report.text_of([line]))
}

// ## Requests

// Returns the rest of the reply, after any layouts that were streamed. Its last line begins with
// OK.
fn Session.respond(
  edit self,
  edit connection: listener.Connection,
  request: Request,
) -> List<Text> {
  // A change is confirmed only once the store has said that it's on disk.
  claim if succeeds and request is :open(_) | :delete(_) | :change(_) {
    saved_state.Database.change returned _
  }

  match request {
    :studies => report.studies_reply(database.state().names())
    :open(name) => {
      revision = state.change(draft => draft.open(name))
      @opened = name
      [report.revision_ok(revision)]
    }
    :delete(name) => {
      state.change(draft => draft.delete(name))
      [report.ok]
    }
    :show => report.show_reply(@study())
    :change(change) => {
      name = @study_name()
      (revision, removed) = state.change(draft => draft.apply(name, change))
      [removed.map(parcel => report.removal_ok(revision, parcel)) else report.revision_ok(revision)]
    }
    :estimate(choices, turbines) => estimate(@study(), choices, turbines)
    :place(choices) => @place(edit connection, choices)
    :compare(names) => @compare(edit connection, names)
    :choose(budget, choices) => @choose(edit connection, budget, choices)
    :stop => [report.ok]  // The request before it has ended by now, one way or another.
  }
}

fn Session.study_name(self) -> Name { @opened else fail Refusal(:missing, "OPEN a study first") }

fn Session.study(self) -> Study { database.state().study(@study_name()) }

fn estimate(given: Study, choices: [Choice], turbines: [Point]) -> List<Text> {
  land = given.land_with(choices)
  area = sharing.region_for(given)
  approved = sharing.compute(() => Layout.approve(area.value, land, turbines))
  report.estimate_reply(given.revision, approved, area.wakes.energy_alone())
}

// ## Searches

// Every search begins with the warnings, and the signed land's layouts. A request has to be checked
// first, so that one that's refused gets none of those.
fn begin_search(edit connection: listener.Connection, take given: Study) -> Run {
  connection.flush()
  var run = Run(given)
  warnings.send(edit run, edit connection)
  trials.try_signed_land(edit run, edit connection)
  run
}

fn Session.place(self, edit connection: listener.Connection, choices: [Choice]) -> List<Text> {
  given = @study()
  land = given.land_with(choices)
  var run = begin_search(edit connection, given)
  if land != run.signed {
    trials.try_lands(edit run, edit connection, [land], :each_stage)
  }

  streaming.send_held_or_refuse(run, edit connection, land)
  placed = run.approve_best(land)
  [report.place_ok(run, placed, @is_stale(run))]
}

fn Session.compare(self, edit connection: listener.Connection, names: [Name]) -> List<Text> {
  given = @study()
  compared = Comparison.of(given, names)
  var run = begin_search(edit connection, given)
  compared.try_all(edit run, edit connection)
  withheld = streaming.send_held(run, edit connection)
  compared.ranking_lines(run, withheld) + [report.compare_ok(run, @is_stale(run))]
}

fn Session.choose(
  self,
  edit connection: listener.Connection,
  budget: Amount,
  choices: [Choice],
) -> List<Text> {
  given = @study()
  wanted = Shortlist.of(given, budget, choices)
  var run = begin_search(edit connection, given)
  chosen = choosing.choose(edit run, edit connection, wanted)
  streaming.send_held_or_refuse(run, edit connection, chosen)
  choosing.choice_lines(run, wanted, choices, chosen)
    + [report.choose_ok(run, chosen, wanted.cost(chosen), @is_stale(run))]
}

// Whether someone changed or deleted the study while the run was under way.
fn Session.is_stale(self, run: Run) -> Bool {
  database.state().revision_of(@study_name()) != run.given.revision
}
