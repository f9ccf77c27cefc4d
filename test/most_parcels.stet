// Compares as many parcels as COMPARE takes. Each of these searches is tiny, so the time goes on
// keeping track of their 5,050 lands. That mustn't keep a STOP or another client waiting. Then
// it chooses among them, as they're also the most candidates that CHOOSE takes.
import random
import ./helpers/client {
  Client, confirm, confirm_prompt, figure, start_server, while_another_asks,
}

const settings = """
  CLEARANCES 450 200 520
  TURBINE 130 3:0:0.8 11:3400:0.6 25:3400:0.05
  WIND 0 0 8:4000
  CAP 100
  GRID 200
  """

data Plot { status: Text, west: Int, south: Int, width: Int }

// The farm stands on 400 signed strips, and needs them all. Each unsigned square has room for one
// more turbine. Some are split into halves, which are useful only together.
fn draw(split: Int, edit rng: random.Rng) -> List<Text> {
  var plots = List.filled_by(400, i => Plot { status: "signed", west: 15 * i, south: 0, width: 15 })
  for i in 0..100 - split {
    width = if i < split { 200 } else { 400 }
    for offset in 0..400 by width {
      (west, south) = (1_000 * (i % 10) + offset, 1_000 * (1 + i / 10))
      plots.push(Plot { status: "unsigned", west, south, width })
    }
  }

  rng.shuffle(edit plots)
  List.filled_by(plots.size, i => {
    Plot { status, west, south, width } = plots[i]
    (east, north) = (west + width, south + 400)
    "PARCEL p{i} {status} {west},{south} {east},{south} {east},{north} {west},{north}"
  }) + List.filled_by(plots.size, i => "PRICE p{i} {plots[i].width / 200}")
}

// The server looks for a STOP before each layout, so it waits no longer than the gap between lines.
fn compare(edit manager: Client, split: Int) {
  manager.send("COMPARE")
  var pairs = 0
  loop {
    began = Clock.monotonic()
    line = manager.next_line()
    confirm_prompt("the next line comes", began, 10s)
    confirm("{line} is no refusal", not line.starts_with("ERR"))
    if line.ends_with(" only") { pairs += 1 }
    if line.starts_with("OK") { break }
  }

  confirm("each split square is named", pairs == split)
}

// Every square costs 2, whole or split, so the budget buys 40 more turbines. Wakes decide which.
fn choose(edit manager: Client) {
  manager.send("CHOOSE 80")
  var line = ""
  while not line.starts_with("OK") {
    began = Clock.monotonic()
    line = manager.next_line()
    confirm_prompt("the next line comes", began, 30s)
    confirm("{line} is no refusal", not line.starts_with("ERR"))
  }

  confirm("{line} spends the budget", figure(line, "cost=") == 80.0)
  signed = manager.ask_for_ok("PLACE")
  confirm(
    "{line} adds 40 turbines",
    figure(line, "turbines=") == figure(signed, "turbines=") + 40.0,
  )
}

fn main() {
  (_server, port) = start_server()
  var manager = Client(port), rng = random.new(1)
  for split in [0, rng.between(1, 49), 50] {
    manager.open("split-{split}", [settings] + draw(split, edit rng))
    while_another_asks(port, () => compare(edit manager, split))
    while_another_asks(port, () => choose(edit manager))
  }
}
