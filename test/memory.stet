// However little memory the server has, the work that it keeps from earlier searches leaves room
// for later searches and changes.
import exec
import random
import system { Setting }
import ./helpers/client { Client, confirm, start_server }

// The parcels are so far apart that, with the widest wakes, a survey is nearly as large as any.
const study = """
  CLEARANCES 450 200 520
  TURBINE 130 3:0:0.8 11:3400:0.6 25:3400:0.05
  WIND 0 360 8:8000
  CAP 1
  PARCEL a signed 0,0 500,0 500,500 0,500
  PARCEL b signed 49000,49000 49500,49000 49500,49500 49000,49500
  """

// Returns the layouts. The decay is in thousandths.
fn place(edit manager: Client, decay: Int) -> List<Text> {
  _ = manager.ask("DECAY 0.{decay}")
  manager.ask("PLACE").filter(line => line.starts_with("LAYOUT"))
}

fn search_often(memory: Setting, edit rng: random.Rng) {
  (server, port) = start_server([exec.EnvVar { name: "STET_MEMORY", value: memory }])
  var manager = Client(port)
  manager.open("far", [study])
  first = place(edit manager, 200)

  // Each needs a survey of its own, and together they're more than the cache ever holds.
  for i in 0..12 {
    _ = manager.ask("HOMES 20000,{i}")
    _ = place(edit manager, rng.between(100, 200))
  }

  confirm("the answer is the same with {memory}", place(edit manager, 200) == first)
  _ = manager.ask("DELETE far")
  _ = exec.stop(server, :term, 10s)
}

fn main() {
  var rng = random.new(1)
  limits: List<Setting> = ["256M", "320M", "400M", "512M"]
  for memory in limits { search_often(memory, edit rng) }
}
