// The rules as a client sees them, on drawn studies. They're checked by a plain model, which shares
// no code with the server.
import random
import server/scenarios
import ../main { with_server }
import ../samples { rectangle }
import ./helpers/client { change, send, set_up }
import ./helpers/replies { expect_warnings, figure, lands_shown, last_line, line_for }

with scenarios

// ## The model

type Plot = unowned | signed | unsigned
type Plots = [Plot; 6]  // Two rows of three squares, each 200 m across.
type Setback = Int where 1 <= it <= 150
type SmallCap = Int where 0 <= it <= 5

type Setbacks = List<Int?>  // for each plot

const home = (0, 0)

fn is_apart(a: (Int, Int), b: (Int, Int), clearance: Int) -> Bool {
  (a.0 - b.0).pow(2) + (a.1 - b.1).pow(2) >= clearance.pow(2)
}

// Whether every square that the trial lacks is far enough away, including those around the map.
fn is_well_inside(plots: Plots, trial: Str, tower: (Int, Int), setback: Int) -> Bool {
  for row in -1..=2 {
    for column in -1..=3 {
      i = 3 * row + column
      is_on_map = 0 <= row < 2 and 0 <= column < 3
      if is_on_map and (plots[i] is :signed or trial.contains("+p{i}")) { continue }
      (west, south) = (200 * column, 200 * row)
      nearest = (tower.0.clamp(west, west + 200), tower.1.clamp(south, south + 200))
      if not is_apart(tower, nearest, setback) { return false }
    }
  }

  0 < tower.0 < 600 and 0 < tower.1 < 400
}

fn is_on_plot(spot: (Int, Int), i: Size) -> Bool {
  0 <= spot.0 - 200 * (i % 3) <= 200 and 0 <= spot.1 - 200 * (i / 3) <= 200
}

// The distance to keep from a home, when the home clearance is 150 m.
fn distance_from(spot: (Int, Int), plots: [Plot], setbacks: Setbacks, trial: Str) -> Int {
  var given = List<Int>()
  for i, plot in plots {
    if plot is :unowned or not is_on_plot(spot, i) { continue }
    is_included = plot is :signed or trial.contains("+p{i}")
    given.push(if is_included { setbacks[i] else 150 } else { 150 })
  }

  given.max() else 150
}

// ## Drawing studies, and checking replies

data Hamlet { plots: List<Plot>, setbacks: Setbacks, spots: List<(Int, Int)> }

// Draws a study, and leaves it open for ann. Its homes are at multiples of 50 m, so they're often
// on a border or a corner.
fn set_up_hamlet(edit rng: random.Rng) -> Hamlet {
  plots = List.filled_by(6, i => Plot.all[rng.between(if i == 0 { 1 } else { 0 }, 2)])
  setbacks: Setbacks = plots.map(_ => if rng.chance(0.7) { rng.between(1, 400) } else { none })
  spots = List.filled_by(3, _ => (50 * rng.between(-1, 13), 50 * rng.between(-1, 9)))
  var commands: List<Text> = [
    "CLEARANCES 150 40 200\nCAP {rng.between(1, 5)}",
    "HOMES {spots.map(((x, y)) => "{x},{y}").join(" ")}",
  ]
  for i, plot in plots {
    (west, south) = (200 * (i % 3), 200 * (i / 3))
    if plot is :unowned { continue }
    commands.push(rectangle("p{i}", plot.name, west, south, west + 200, south + 200))
    if setbacks[i] is some(meters) { commands.push("SETBACK p{i} {meters}") }
  }

  set_up(samples.settings, commands.join("\n"))
  Hamlet { plots, setbacks, spots }
}

fn towers_in(line: Str) -> List<(Int, Int)> {
  (line.cut_text(" at").1 else panic("no positions")).words().map(word => {
    [x, y] = word.split(',').filter_map(part => part.to_int()) else panic("not a point")
    (x, y)
  })
}

// Returns COMPARE's reply.
fn check_drawn_setbacks(edit rng: random.Rng) -> Text {
  Hamlet { plots, setbacks, spots } = set_up_hamlet(edit rng)
  reply = send("ann", "COMPARE")
  change("DELETE ridge")
  expect last_line(reply).starts_with("OK") and not reply.contains("gain=-")
  for line in reply.lines() {
    ["LAYOUT", trial, ..] = line.words().list() else continue
    for tower in towers_in(line) {
      expect spots.all(spot => is_apart(tower, spot, distance_from(spot, plots, setbacks, trial)))
    }

    energy = figure(line_for(reply, "LAYOUT {trial}"), "mwh=")
    for less in lands_shown(reply) {
      if less != "signed" and not trial.contains(less) { continue }
      expect energy >= figure(line_for(reply, "LAYOUT {less}"), "mwh=")
    }
  }

  reply
}

// Expects the reply to tell of each land as it's tried: by a layout, or else by one PENDING, which
// one layout or WITHHELD follows once every land has been tried. Returns how many were pending.
fn expect_no_silence(reply: Str, setbacks: Setbacks) -> Int {
  var told = Map<Text, List<Text>>(), is_over = false
  for line in reply.lines() {
    [kind, land, ..] = line.words().list() else continue
    if kind is not "LAYOUT" | "PENDING" | "WITHHELD" { continue }
    if kind == "PENDING" { expect line == "PENDING {land}" and not is_over }
    if told.get(land)?.first() == "PENDING" { is_over = true }
    told.get_or_insert(land, []).push(kind)
  }

  for land, kinds in told {
    must_wait = any i, setback in setbacks { land.contains("p{i}") and (setback else 150) > 150 }
    if must_wait {
      expect kinds.join(" ") is "PENDING LAYOUT" | "PENDING WITHHELD"
    } else {
      expect kinds.all(kind => kind == "LAYOUT")
    }
  }

  reply.count("PENDING")
}

// ## The tests

test "every layout that's sent keeps the rules" (plots: Plots, setback: Setback, cap: SmallCap) {
  var commands = ["CLEARANCES 150 {setback} 200", "HOMES 0,0", "CAP {cap}"].map(line => Text(line))
  for i, plot in plots {
    (west, south) = (200 * (i % 3), 200 * (i / 3))
    if plot is :unowned { continue }
    commands.push(rectangle("p{i}", plot.name, west, south, west + 200, south + 200))
  }

  with_server(() => {
    set_up(samples.settings, commands.join("\n"))
    reply = send("ann", "COMPARE")
    if plots.all(plot => plot is :unowned) {
      expect reply == "ERR unready the study has no PARCEL"
      return
    }

    expect last_line(reply).starts_with("OK") and not reply.contains("gain=-")
    for line in reply.lines() {
      ["LAYOUT", trial, ..] = line.words().list() else continue
      towers = towers_in(line)
      expect towers.size <= cap
      for i, tower in towers {
        expect is_well_inside(plots, trial, tower, setback) and is_apart(tower, home, 150)
        expect towers[..i].all(other => is_apart(tower, other, 200))
      }
    }
  })
}

test "with any setbacks, layouts keep away from homes, and more land is never worth less" {
  with_server(() => {
    var rng = random.new(1)
    replies = List.filled_by(100, _ => check_drawn_setbacks(edit rng))
    expect replies.count(reply => reply.contains("WITHHELD")) >= 10
  })
}

test "every search names each parcel whose long setback reaches no home, and no other" {
  with_server(() => {
    var rng = random.new(2), counts = Set<Int>()
    for _ in 0..40 {
      Hamlet { plots, setbacks, spots } = set_up_hamlet(edit rng)
      var names = List<Text>()
      for i, plot in plots {
        is_long = plot is not :unowned and (setbacks[i] else 150) > 150
        if is_long and not spots.any(spot => is_on_plot(spot, i)) { names.push("p{i}") }
      }

      counts.add(names.size)
      expected: List<Text> = if names.is_empty() { [] } else { ["NOHOME {names.join(" ")}"] }
      for request in ["PLACE -p0", "COMPARE", "CHOOSE 0"] {
        expect_warnings(send("ann", request), expected, may_be_withheld: true)
      }

      change("DELETE ridge")
    }

    expect counts.has_all(Set.of([0, 1, 2]))
  })
}

test "every search tells of each land when it's tried, even if its layout has to wait" {
  with_server(() => {
    var rng = random.new(3), pending = 0
    for _ in 0..40 {
      Hamlet { plots, setbacks, .. } = set_up_hamlet(edit rng)
      for i, plot in plots {
        if plot is :unsigned { change("PRICE p{i} 1") }
      }

      for request in ["PLACE +p0", "PLACE -p0", "COMPARE", "CHOOSE 2"] {
        pending += expect_no_silence(send("ann", request), setbacks)
      }

      change("DELETE ridge")
    }

    expect pending >= 100
  })
}
