// On a machine with little memory, the work that's kept from earlier searches leaves room for more.
import exec
import ./client { Client, start_server }

// The parcels are so far apart that a survey is nearly as large as one can be.
const study = """
  OPEN far
  CLEARANCES 450 200 520
  TURBINE 130 3:0:0.8 11:3400:0.6 25:3400:0.05
  WIND 0 360 8:8000
  DECAY 0.2
  CAP 1
  PARCEL a signed 0,0 500,0 500,500 0,500
  PARCEL b signed 49000,49000 49500,49000 49500,49500 49000,49500
  """

fn main() {
  (_server, port) = start_server([exec.EnvVar { name: "STET_MEMORY", value: "320M" }])
  var manager = Client(port)
  for line in study.lines() { _ = manager.ask(line) }

  // Moving a home makes each search need a new survey.
  for i in 0..10 {
    _ = manager.ask("HOMES 20000,{i}")
    _ = manager.ask("PLACE")
  }
}
