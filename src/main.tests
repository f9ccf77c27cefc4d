// These tests run the real main on a simulated network, disk and clock.
import random
import server/scenarios { checkpoint, kill, send_sigterm, start, write_bytes }
import ./samples { rectangle }
import ./scenes/helpers/client { change, expect_choice, is_refused, placed, race, send, set_up }
import ./scenes/helpers/farms { neighbors, west_wind, westerly_prairie }
import ./scenes/helpers/replies {
  besides_layouts, expect_warnings, figure, lands_shown, last_line, line_for,
}

with scenarios

pub fn with_server(scenario: fn()) {
  scenarios.run(main, settings: ["--listen", "127.0.0.1:8090"], scenario)
}

// ## Studies and connections

test "a line that isn't a command closes the connection, but a bad argument doesn't" {
  with_server(() => {
    expect send("ann", "OPEN\n\nSTUDIES") == "ERR bad write OPEN study\nOK"

    reply = write_bytes("ann", "HELLO\nOPEN ridge\n", 1s)
    expect reply.bytes() == "ERR unknown that is not a command\n"
    expect reply.is_closed()
    expect send("bo", "STUDIES") == "OK"
  })
}

test "a shutdown doesn't wait for an idle client" {
  with_server(() => {
    expect send("ann", "STUDIES") == "OK"
    since = checkpoint()
    send_sigterm()
    expect since.exit_codes() == [0]
    expect checkpoint().at - since.at < 1000
  })
}

// ## Setbacks

const homestead = """
  PARCEL farm signed 0,0 400,0 400,600 0,600
  HOMES 200,50
  """

test "an estimate keeps a setback in place of the home clearance, where its parcel is included" {
  with_server(() => {
    set_up(west_wind, neighbors)
    expect is_refused("ESTIMATE 200,200", "illegal")
    expect last_line(send("ann", "ESTIMATE +yard 200,200"))
      == "OK revision=10 turbines=1 mwh=10000.0 lost=0.0"

    change("DELETE ridge")
    set_up(west_wind, homestead)
    expect is_refused("ESTIMATE 200,400", "illegal")
    change("SETBACK farm 350\nESTIMATE 200,400")
    expect is_refused("ESTIMATE 200,399", "illegal")
  })
}

test "a setback makes room near the owner's own home" {
  with_server(() => {
    set_up(west_wind, homestead)
    expect placed("PLACE") == 0.0
    expect line_for(send("ann", "SETBACK farm 350\nPLACE"), "LAYOUT")
      == "LAYOUT signed turbines=1 mwh=10000.0 lost=0.0 gain=0.0 at 200,400"
    expect placed("SETBACK farm 351\nPLACE") == 0.0
    expect placed("SETBACK farm 350\nSETBACK farm\nPLACE") == 0.0
  })
}

test "a parcel is worth leasing for its home alone" {
  with_server(() => {
    set_up(west_wind, neighbors)
    expect placed("PLACE") == 0.0
    expect last_line(send("ann", "PLACE +yard"))
      .starts_with("OK revision=10 turbines=1 mwh=10000.0 lost=0.0 gain=10000.0 ")
    expect besides_layouts(send("ann", "COMPARE")) == ["WORTH yard gain=10000.0 added=1"]
    _ = expect_choice(
      "CHOOSE 5",
      ["LEASE yard price=5 adds=10000.0"],
      "cost=5 turbines=1 mwh=10000.0 gain=10000.0",
    )
    _ = expect_choice("CHOOSE 4", [], "cost=0 turbines=0 mwh=0.0 gain=0.0")

    expect besides_layouts(send("ann", "SETBACK yard\nSETBACK farm 300\nCOMPARE"))
      == ["WORTH yard gain=0.0 added=0"]
  })
}

test "two neighbors' homes are useful only together, and a home on no parcel keeps the clearance" {
  with_server(() => {
    set_up(west_wind, """
      {neighbors}
      PARCEL barn unsigned -200,150 -100,150 -100,250 -200,250
      HOMES 550,200 -150,200
      SETBACK barn 300
      """)
    expect besides_layouts(send("ann", "COMPARE")) == [
      "WORTH barn gain=0.0 added=0",
      "WORTH yard gain=0.0 added=0",
      "TOGETHER barn yard gain=10000.0 added=1 extra=10000.0 only",
    ]
    expect placed("HOMES 550,200 -150,200 200,600\nPLACE +barn +yard") == 0.0
  })
}

test "a home on a border needs both parcels' setbacks" {
  with_server(() => {
    set_up(west_wind, """
      PARCEL farm signed 0,0 400,0 400,400 0,400
      PARCEL yard unsigned 500,150 550,150 550,250 500,250
      PARCEL lane unsigned 550,150 600,150 600,250 550,250
      HOMES 550,200
      SETBACK yard 300
      SETBACK lane 300
      """)
    expect placed("PLACE +yard") == 0.0 and placed("PLACE +lane") == 0.0
    expect placed("PLACE +lane +yard") == 1.0
    expect placed("SETBACK lane 400\nPLACE +lane +yard") == 0.0
    expect placed("SETBACK lane\nPLACE +lane +yard") == 0.0
  })
}

test "a search uses the setbacks that were kept" {
  with_server(() => {
    expect not send("earlier", "OPEN ridge\n{west_wind}\n{neighbors}\nSETBACK farm 400")
      .contains("ERR")
    kill()
    start([])
    expect placed("OPEN ridge\nSIGN yard\nPLACE") == 1.0
    expect besides_layouts(send("ann", "UNSIGN yard\nCOMPARE"))
      == ["WORTH yard gain=10000.0 added=1"]
    expect placed("REMOVE yard\n{neighbors.lines()[1]}\nPLACE +yard") == 0.0
  })
}

test "a search keeps to the setbacks that it began with, while another client clears one" {
  with_server(() => {
    set_up(west_wind, neighbors)
    expect send("bo", "OPEN ridge") == "OK revision=10"
    (reply, _) = race("PLACE +yard", "SETBACK yard")

    last = last_line(reply)
    expect last.starts_with("OK revision=10 turbines=1 ")
      or (last.starts_with("OK revision=11 turbines=0 ") and not last.contains("stale"))
  })
}

// ## Setbacks that are longer than the home clearance

// The farm's only site is 500 m from the yard's home, and far has room for a turbine of its own.
const wary_neighbor = """
  PARCEL far unsigned 0,3000 400,3000 400,3400 0,3400
  PARCEL farm signed 0,0 400,0 400,400 0,400
  PARCEL yard unsigned 650,150 750,150 750,250 650,250
  HOMES 700,200
  PRICE far 5
  PRICE yard 0
  SETBACK yard 501
  """

// Expects the request to show only the signed land, and then to be refused for this land.
fn expect_withheld(request: Str, land: Str) {
  reply = send("ann", request)
  expect lands_shown(reply) == Set.of(["signed"])
  expect reply.ends_with(
    "\nWITHHELD {land}\nERR withheld a setback over the home clearance makes more land worth less"
  )
}

test "a long setback is kept where its parcel is included, and nowhere else" {
  with_server(() => {
    set_up(west_wind, wary_neighbor)
    expect placed("ESTIMATE 200,200") == 1.0 and is_refused("ESTIMATE +yard 200,200", "illegal")
    expect placed("PLACE") == 1.0 and placed("PLACE +far") == 2.0
    expect placed("SIGN yard\nPLACE") == 0.0 and placed("PLACE +far") == 1.0
    expect placed("ESTIMATE -yard 200,200") == 1.0
    expect placed("UNSIGN yard\nSETBACK yard 500\nPLACE +yard") == 1.0
  })
}

test "a search is refused if its answer would show more land as worth less" {
  (commands, request, land) = each(
    ("UNSIGN yard", "PLACE +yard", "+yard"),
    ("SIGN yard", "PLACE -yard", "-yard"),
    ("UNSIGN yard", "CHOOSE 0 +yard", "+yard"),
  )
  with_server(() => {
    set_up(west_wind, "{wary_neighbor}\n{commands}")
    expect_withheld(request, land)
  })
}

test "a setback that was short when it was given is long once the home clearance is under it" {
  with_server(() => {
    // The home is on the yard's outline, and just 450 m from the farm's site.
    set_up(west_wind, "{wary_neighbor}\nHOMES 650,200")
    change("CLEARANCES 600 150 520\nSETBACK yard 550")
    change("CLEARANCES 450 150 520")
    expect_withheld("PLACE +yard", "+yard")
  })
}

test "a parcel that would lose energy isn't ranked or chosen, but the others are" {
  with_server(() => {
    set_up(west_wind, wary_neighbor)
    reply = send("ann", "COMPARE")
    expect lands_shown(reply) == Set.of(["signed", "+far"])
    expect besides_layouts(reply) == [
      "PENDING +yard",
      "PENDING +far,+yard",
      "WITHHELD +yard",
      "WITHHELD +far,+yard",
      "WORTH far gain=10000.0 added=1",
    ]
    _ = expect_choice(
      "CHOOSE 5",
      ["PENDING +yard", "WITHHELD +yard", "LEASE far price=5 adds=10000.0"],
      "cost=5 turbines=2 mwh=20000.0 gain=10000.0",
    )
  })
}

test "a parcel that adds more than its long setback takes is credited with the difference" {
  with_server(() => {
    set_up(west_wind, wary_neighbor)
    change("""
      REMOVE yard
      PARCEL yard unsigned 650,150 750,150 750,250 650,250 / 0,1000 400,1000 400,2600 0,2600
      PRICE yard 5
      SETBACK yard 501
      """)
    expect last_line(send("ann", "PLACE +yard"))
      .contains(" turbines=3 mwh=30000.0 lost=0.0 gain=20000.0 ")
    expect besides_layouts(send("ann", "COMPARE")) == [
      "PENDING +yard",
      "PENDING +far,+yard",
      "WORTH yard gain=20000.0 added=2",
      "WORTH far gain=10000.0 added=1",
    ]
    _ = expect_choice(
      "CHOOSE 5",
      ["LEASE yard price=5 adds=20000.0"],
      "cost=5 turbines=3 mwh=30000.0 gain=20000.0",
    )
  })
}

test "a strip that would lose energy alone is still useful together with another" {
  with_server(() => {
    set_up(west_wind, """
      PARCEL farm signed 0,0 400,0 400,400 0,400
      PARCEL a unsigned 650,150 750,150 750,250 650,250 / 0,1000 200,1000 200,2600 0,2600
      PARCEL b unsigned 200,1000 400,1000 400,2600 200,2600
      HOMES 700,200
      PRICE a 1
      PRICE b 1
      SETBACK a 501
      """)
    expect besides_layouts(send("ann", "COMPARE")) == [
      "PENDING +a",
      "PENDING +a,+b",
      "WITHHELD +a",
      "WORTH b gain=0.0 added=0",
      "TOGETHER a b gain=20000.0 added=2 extra=20000.0 only",
    ]
    _ = expect_choice(
      "CHOOSE 2",
      ["WITHHELD +a", "LEASE a price=1 adds=20000.0", "LEASE b price=1 adds=30000.0"],
      "cost=2 turbines=3 mwh=30000.0 gain=20000.0",
    )
  })
}

test "a pair gets no credit for making up what one of its parcels would lose" {
  with_server(() => {
    set_up(west_wind, "{wary_neighbor}\nCAP 1")
    reply = send("ann", "COMPARE")
    expect figure(line_for(reply, "LAYOUT +far,+yard"), "mwh=") == 10_000.0
    expect besides_layouts(reply)
      == ["PENDING +yard", "PENDING +far,+yard", "WITHHELD +yard", "WORTH far gain=0.0 added=0"]
  })
}

// ## Land that has to wait

test "land whose layout has to wait is pending, until it's shown or withheld" {
  signed = "LAYOUT signed turbines=1 mwh=10000.0 lost=0.0 gain=0.0 at 200,200"
  added = signed.replace("signed", "+yard")
  with_server(() => {
    set_up(west_wind, """
      CLEARANCES 450 200 520
      PARCEL farm signed 0,0 400,0 400,400 0,400
      PARCEL yard unsigned 650,150 750,150 750,250 650,250
      HOMES 700,200
      SETBACK yard 600
      """)
    expect send("ann", "PLACE +yard")
      .starts_with("{signed}\nPENDING +yard\nWITHHELD +yard\nERR withheld ")
    change("SETBACK yard 500")
    expect send("ann", "PLACE +yard").starts_with("{signed}\nPENDING +yard\n{added}\nOK ")
    change("SETBACK yard 450")
    expect send("ann", "PLACE +yard").starts_with("{signed}\n{added}\nOK ")
  })
}

// ## The rules, as a client sees them

type Plot = unowned | signed | unsigned
type Plots = [Plot; 6]  // Two rows of three squares, each 200 m across.
type Setback = Int where 1 <= it <= 150
type SmallCap = Int where 0 <= it <= 5

const home = (0, 0)

fn is_apart(a: (Int, Int), b: (Int, Int), clearance: Int) -> Bool {
  (a.0 - b.0).pow(2) + (a.1 - b.1).pow(2) >= clearance.pow(2)
}

// Whether every square that the trial lacks is far enough away, including those around the map.
fn is_well_inside(plots: Plots, trial: Str, tower: (Int, Int), setback: Int) -> Bool {
  for row in -1..=2 {
    for column in -1..=3 {
      i = 3 * row + column
      is_on_map = 0 <= row < 2 and 0 <= column < 3
      if is_on_map and (plots[i] is :signed or trial.contains("+p{i}")) { continue }
      (west, south) = (200 * column, 200 * row)
      nearest = (tower.0.clamp(west, west + 200), tower.1.clamp(south, south + 200))
      if not is_apart(tower, nearest, setback) { return false }
    }
  }

  0 < tower.0 < 600 and 0 < tower.1 < 400
}

fn towers_in(line: Str) -> List<(Int, Int)> {
  (line.cut_text(" at").1 else panic("no positions")).words().map(word => {
    [x, y] = word.split(',').filter_map(part => part.to_int()) else panic("not a point")
    (x, y)
  })
}

test "every layout that's sent keeps the rules" (plots: Plots, setback: Setback, cap: SmallCap) {
  var commands = ["CLEARANCES 150 {setback} 200", "HOMES 0,0", "CAP {cap}"].map(line => Text(line))
  for i, plot in plots {
    (west, south) = (200 * (i % 3), 200 * (i / 3))
    if plot is :unowned { continue }
    commands.push(rectangle("p{i}", plot.name, west, south, west + 200, south + 200))
  }

  with_server(() => {
    set_up(samples.settings, commands.join("\n"))
    reply = send("ann", "COMPARE")
    if plots.all(plot => plot is :unowned) {
      expect reply == "ERR unready the study has no PARCEL"
      return
    }

    expect last_line(reply).starts_with("OK") and not reply.contains("gain=-")
    for line in reply.lines() {
      ["LAYOUT", trial, ..] = line.words().list() else continue
      towers = towers_in(line)
      expect towers.size <= cap
      for i, tower in towers {
        expect is_well_inside(plots, trial, tower, setback) and is_apart(tower, home, 150)
        expect towers[..i].all(other => is_apart(tower, other, 200))
      }
    }
  })
}

type Setbacks = List<Int?>  // for each plot

fn is_on_plot(spot: (Int, Int), i: Size) -> Bool {
  0 <= spot.0 - 200 * (i % 3) <= 200 and 0 <= spot.1 - 200 * (i / 3) <= 200
}

// The distance to keep from a home, when the home clearance is 150 m.
fn distance_from(spot: (Int, Int), plots: [Plot], setbacks: Setbacks, trial: Str) -> Int {
  var given = List<Int>()
  for i, plot in plots {
    if plot is :unowned or not is_on_plot(spot, i) { continue }
    is_included = plot is :signed or trial.contains("+p{i}")
    given.push(if is_included { setbacks[i] else 150 } else { 150 })
  }

  given.max() else 150
}

data Hamlet { plots: List<Plot>, setbacks: Setbacks, spots: List<(Int, Int)> }

// Draws a study, and leaves it open for ann. Its homes are at multiples of 50 m, so they're often
// on a border or a corner.
fn set_up_hamlet(edit rng: random.Rng) -> Hamlet {
  plots = List.filled_by(6, i => Plot.all[rng.between(if i == 0 { 1 } else { 0 }, 2)])
  setbacks: Setbacks = plots.map(_ => if rng.chance(0.7) { rng.between(1, 400) } else { none })
  spots = List.filled_by(3, _ => (50 * rng.between(-1, 13), 50 * rng.between(-1, 9)))
  var commands: List<Text> = [
    "CLEARANCES 150 40 200\nCAP {rng.between(1, 5)}",
    "HOMES {spots.map(((x, y)) => "{x},{y}").join(" ")}",
  ]
  for i, plot in plots {
    (west, south) = (200 * (i % 3), 200 * (i / 3))
    if plot is :unowned { continue }
    commands.push(rectangle("p{i}", plot.name, west, south, west + 200, south + 200))
    if setbacks[i] is some(meters) { commands.push("SETBACK p{i} {meters}") }
  }

  set_up(samples.settings, commands.join("\n"))
  Hamlet { plots, setbacks, spots }
}

// Returns COMPARE's reply.
fn check_drawn_setbacks(edit rng: random.Rng) -> Text {
  Hamlet { plots, setbacks, spots } = set_up_hamlet(edit rng)
  reply = send("ann", "COMPARE")
  change("DELETE ridge")
  expect last_line(reply).starts_with("OK") and not reply.contains("gain=-")
  for line in reply.lines() {
    ["LAYOUT", trial, ..] = line.words().list() else continue
    for tower in towers_in(line) {
      expect spots.all(spot => is_apart(tower, spot, distance_from(spot, plots, setbacks, trial)))
    }

    energy = figure(line_for(reply, "LAYOUT {trial}"), "mwh=")
    for less in lands_shown(reply) {
      if less != "signed" and not trial.contains(less) { continue }
      expect energy >= figure(line_for(reply, "LAYOUT {less}"), "mwh=")
    }
  }

  reply
}

test "with any setbacks, layouts keep away from homes, and more land is never worth less" {
  with_server(() => {
    var rng = random.new(1)
    replies = List.filled_by(100, _ => check_drawn_setbacks(edit rng))
    expect replies.count(reply => reply.contains("WITHHELD")) >= 10
  })
}

test "every search names each parcel whose long setback reaches no home, and no other" {
  with_server(() => {
    var rng = random.new(2), counts = Set<Int>()
    for _ in 0..40 {
      Hamlet { plots, setbacks, spots } = set_up_hamlet(edit rng)
      var names = List<Text>()
      for i, plot in plots {
        is_long = plot is not :unowned and (setbacks[i] else 150) > 150
        if is_long and not spots.any(spot => is_on_plot(spot, i)) { names.push("p{i}") }
      }

      counts.add(names.size)
      expected: List<Text> = if names.is_empty() { [] } else { ["NOHOME {names.join(" ")}"] }
      for request in ["PLACE -p0", "COMPARE", "CHOOSE 0"] {
        expect_warnings(send("ann", request), expected, may_be_withheld: true)
      }

      change("DELETE ridge")
    }

    expect counts.has_all(Set.of([0, 1, 2]))
  })
}

// Expects the reply to tell of each land as it's tried: by a layout, or else by one PENDING, which
// one layout or WITHHELD follows once every land has been tried. Returns how many were pending.
fn expect_no_silence(reply: Str, setbacks: Setbacks) -> Int {
  var told = Map<Text, List<Text>>(), is_over = false
  for line in reply.lines() {
    [kind, land, ..] = line.words().list() else continue
    if kind is not "LAYOUT" | "PENDING" | "WITHHELD" { continue }
    if kind == "PENDING" { expect line == "PENDING {land}" and not is_over }
    if told.get(land)?.first() == "PENDING" { is_over = true }
    told.get_or_insert(land, []).push(kind)
  }

  for land, kinds in told {
    must_wait = any i, setback in setbacks { land.contains("p{i}") and (setback else 150) > 150 }
    if must_wait {
      expect kinds.join(" ") is "PENDING LAYOUT" | "PENDING WITHHELD"
    } else {
      expect kinds.all(kind => kind == "LAYOUT")
    }
  }

  reply.count("PENDING")
}

test "every search tells of each land when it's tried, even if its layout has to wait" {
  with_server(() => {
    var rng = random.new(3), pending = 0
    for _ in 0..40 {
      Hamlet { plots, setbacks, .. } = set_up_hamlet(edit rng)
      for i, plot in plots {
        if plot is :unsigned { change("PRICE p{i} 1") }
      }

      for request in ["PLACE +p0", "PLACE -p0", "COMPARE", "CHOOSE 2"] {
        pending += expect_no_silence(send("ann", request), setbacks)
      }

      change("DELETE ridge")
    }

    expect pending >= 100
  })
}

// ## Whole replies, and the edges of the protocol

test "a loss that's under the margin is still withheld" {
  with_server(() => {
    set_up(westerly_prairie, """
      CLEARANCES 450 150 520
      WIND 270 0
      WIND 0 360 9:4000
      CAP 2
      PARCEL farm signed 0,0 400,0 400,1400 0,1400
      PARCEL yard unsigned 150,1600 250,1600 250,1800 150,1800
      HOMES 200,1700
      SETBACK yard 550
      """)
    expect figure(last_line(send("ann", "ESTIMATE +yard 200,200 200,1100")), "mwh=") == 19_735.2

    reply = send("ann", "COMPARE")
    expect lands_shown(reply) == Set.of(["signed"])
    expect besides_layouts(reply) == ["PENDING +yard", "WITHHELD +yard"]
    expect last_line(reply).starts_with("OK revision=13 signed=19770.7 margin=200.0 ")
  })
}

test "lines from a Windows file are understood, and so is a closed ring that runs clockwise" {
  with_server(() => {
    set_up(westerly_prairie, "")
    expect send("ann", "PARCEL farm signed 0,0 0,400 400,400 400,0 0,0\r\nSHOW\r")
      .starts_with("OK revision=6\nPARCEL farm signed 0,0 400,0 400,400 0,400\n")
  })
}

test "a line can have 256 KiB, and a longer one closes the connection" {
  with_server(() => {
    set_up(westerly_prairie, "")
    expect send("ann", "CAP 7".pad_end(262_144)) == "OK revision=6"

    reply = write_bytes("ann", "{"CAP 8".pad_end(262_145)}\n", 10s)
    expect reply.bytes() == "ERR full a line can have 262144 bytes\n"
    expect reply.is_closed()
    expect send("bo", "OPEN ridge\nSHOW").contains("\nCAP 7\n")
  })
}
