// CHOOSE, which finds the parcels to lease for a budget.
import tasks
import server/scenarios { kill, start }
import ../main { with_server }
import ../samples { rectangle }
import ./helpers/client {
  change, expect_choice, expect_refused, lines_shown, race, send, set_up, stream,
}
import ./helpers/farms { bargains, small_farm, west_wind, westerly_prairie }
import ./helpers/replies {
  besides_layouts, expect_warnings, figure, lands_shown, last_line, line_for, up_to_shared,
}

with scenarios

const three_strips = """
  PARCEL a unsigned 0,0 120,0 120,1600 0,1600
  PARCEL b unsigned 120,0 240,0 240,1600 120,1600
  PARCEL c unsigned 240,0 360,0 360,1600 240,1600
  PARCEL d unsigned 0,3000 400,3000 400,3400 0,3400
  PRICE a 10
  PRICE b 10
  PRICE c 10
  PRICE d 25
  """

fn expect_big_alone() {
  _ = expect_choice(
    "CHOOSE 50",
    ["LEASE big price=45 adds=30000.0"],
    "cost=45 turbines=4 mwh=40000.0 gain=30000.0",
  )
}

// ## The choice

test "the best bargain isn't the best buy, and choosing signs nothing" {
  with_server(() => {
    set_up(west_wind, bargains)
    before = send("ann", "SHOW")
    expect_big_alone()
    for request in ["CHOOSE 44", "CHOOSE 50 +small", "CHOOSE 55 -big"] {
      _ = expect_choice(
        request,
        ["LEASE small price=10 adds=10000.0"],
        "cost=10 turbines=2 mwh=20000.0 gain=10000.0",
      )
    }

    _ = expect_choice(
      "CHOOSE 55",
      ["LEASE big price=45 adds=30000.0", "LEASE small price=10 adds=10000.0"],
      "cost=55 turbines=5 mwh=50000.0 gain=40000.0",
    )
    _ = expect_choice("CHOOSE 9", [], "cost=0 turbines=1 mwh=10000.0 gain=0.0")
    expect send("ann", "SHOW") == before
  })
}

test "three strips that need one another are leased together, and each adds all of their energy" {
  with_server(() => {
    set_up(west_wind, three_strips)
    reply = expect_choice(
      "CHOOSE 30",
      ["a", "b", "c"].map(name => "LEASE {name} price=10 adds=30000.0"),
      "cost=30 turbines=3 mwh=30000.0 gain=30000.0",
    )
    expect figure(line_for(reply, "LAYOUT +a,+b,+c"), "turbines=") == 3.0
    for land in ["+a,+b", "+a,+c", "+b,+c"] {
      expect figure(line_for(reply, "LAYOUT {land}"), "turbines=") == 0.0
    }
  })
}

test "a strip that's no use without the others is leased only if I insist" {
  with_server(() => {
    set_up(west_wind, three_strips)
    for request in ["CHOOSE 29", "CHOOSE 55 -b"] {
      _ = expect_choice(
        request,
        ["LEASE d price=25 adds=10000.0"],
        "cost=25 turbines=1 mwh=10000.0 gain=10000.0",
      )
    }

    reply = expect_choice(
      "CHOOSE 55 +a -b",
      ["LEASE a price=10 adds=0.0", "LEASE d price=25 adds=10000.0"],
      "cost=35 turbines=1 mwh=10000.0 gain=10000.0",
    )
    expect lands_shown(reply).has_all(Set.of(["signed", "+a", "+a,+c", "+a,+d", "+d"]))
  })
}

test "at the cap, a gain within the margin isn't worth paying for" {
  with_server(() => {
    set_up(west_wind, """
      CAP 2
      PARCEL home signed 0,0 400,0 400,400 0,400
      PARCEL near unsigned 2000,0 2400,0 2400,400 2000,400
      PARCEL far unsigned 8000,0 8400,0 8400,400 8000,400
      PARCEL side unsigned 0,2000 400,2000 400,2400 0,2400
      PRICE near 5
      PRICE far 10
      PRICE side 20
      """)
    _ = expect_choice(
      "CHOOSE 100",
      ["LEASE far price=10 adds=9881.3"],
      "cost=10 turbines=2 mwh=19881.3 gain=9881.3",
    )
    _ = expect_choice(
      "CHOOSE 100 -far",
      ["LEASE side price=20 adds=10000.0"],
      "cost=20 turbines=2 mwh=20000.0 gain=10000.0",
    )
    _ = expect_choice(
      "CHOOSE 9",
      ["LEASE near price=5 adds=8864.4"],
      "cost=5 turbines=2 mwh=18864.4 gain=8864.4",
    )
  })
}

test "at the cap, three cheap parcels are chosen over a dear one that does no better" {
  with_server(() => {
    set_up(west_wind, """
      CAP 4
      {bargains}
      PARCEL tiny unsigned 0,4000 400,4000 400,4400 0,4400
      PARCEL wee unsigned 0,5000 400,5000 400,5400 0,5400
      PRICE tiny 10
      PRICE wee 10
      PRICE big 31
      """)
    _ = expect_choice(
      "CHOOSE 1000000000",
      ["small", "tiny", "wee"].map(name => "LEASE {name} price=10 adds=10000.0"),
      "cost=30 turbines=4 mwh=40000.0 gain=30000.0",
    )
  })
}

// Each plot has one site, which crowds the next one's. The two signed turbines make way for three
// only if all the other plots are leased. Any of the decoys gains a turbine by itself.
test "three parcels that don't touch are found among many, if they're useful only together" {
  plots = List.filled_by(5, i => {
    status = if i % 2 == 0 { "unsigned" } else { "signed" }
    "{rectangle("p{i}", status, -20, 400 * i - 20, 20, 400 * i + 20)}\nPRICE p{i} 10"
  })

  decoys = List.filled_by(12, i => {
    "{rectangle("q{i}", "unsigned", -20, 3000 + 600 * i - 20, 20, 3000 + 600 * i + 20)}\nPRICE q{i} {45 + i}"
  })

  with_server(() => {
    set_up(west_wind, "CLEARANCES 450 10 520\n{(plots + decoys).join("\n")}")
    _ = expect_choice(
      "CHOOSE 75",
      ["p0", "p2", "p4"].map(name => "LEASE {name} price=10 adds=10000.0")
        + ["LEASE q0 price=45 adds=10000.0"],
      "cost=75 turbines=4 mwh=40000.0 gain=20000.0",
    )
  })
}

test "a tie goes to the earlier name, a useless free parcel is left, and unpriced ones are named" {
  (request, lines, figures) = each(
    (
      "CHOOSE 100",
      "UNPRICED x y\nLEASE a price=7 adds=10000.0",
      "cost=7 turbines=1 mwh=10000.0 gain=10000.0",
    ),
    (
      "CHOOSE 100 -x -a",
      "UNPRICED y\nLEASE b price=7 adds=10000.0",
      "cost=7 turbines=1 mwh=10000.0 gain=10000.0",
    ),
    ("CHOOSE 0", "UNPRICED x y", "cost=0 turbines=0 mwh=0.0 gain=0.0"),
  )
  with_server(() => {
    set_up(west_wind, """
      CAP 1
      PARCEL b unsigned 0,1000 400,1000 400,1400 0,1400
      PARCEL a unsigned 0,0 400,0 400,400 0,400
      PARCEL free unsigned 0,2000 100,2000 100,2100 0,2100
      PARCEL x unsigned 102,2000 200,2000 200,2100 102,2100
      PARCEL y unsigned 0,3000 400,3000 400,3400 0,3400
      PRICE b 7
      PRICE a 7
      PRICE free 0
      """)
    expect_warnings(expect_choice(request, [lines], figures), [
      "GAP free x at 100,2000 100,2100 102,2000 102,2100",
    ])
  })
}

test "one CHOOSE can have every kind of line, and they come in order" {
  with_server(() => {
    set_up(westerly_prairie, """
      {small_farm}
      PARCEL far unsigned 0,3000 400,3000 400,3400 0,3400
      PARCEL lot unsigned 402,3000 500,3000 500,3400 402,3400
      PARCEL yard unsigned 650,150 750,150 750,250 650,250
      HOMES 700,200
      PRICE far 5
      PRICE yard 0
      SETBACK yard 600
      SETBACK lot 500
      """)
    (lines, last) = send("ann", "CHOOSE 5").cut_last('\n')
    expect lines == """
      GAP far lot at 400,3000 400,3400 402,3000 402,3400
      NOHOME lot
      LAYOUT signed turbines=1 mwh=10000.0 lost=0.0 gain=0.0 at 200,200
      LAYOUT +far turbines=2 mwh=20000.0 lost=0.0 gain=10000.0 at 200,200 200,3200
      PENDING +yard
      WITHHELD +yard
      UNPRICED lot
      LEASE far price=5 adds=10000.0
      """
    expect last is some(ok)
      and ok.starts_with("OK revision=14 cost=5 turbines=2 mwh=20000.0 gain=10000.0 margin=200.0 ")
      and ok.ends_with(" gaps=1")
  })
}

// ## Restarts, other clients and refusals

test "a choice uses the prices that were kept, and a signed parcel costs nothing" {
  with_server(() => {
    expect not send("earlier", "OPEN ridge\n{west_wind}\n{bargains}").contains("ERR")
    kill()
    start([])
    change("OPEN ridge\nSIGN big")
    _ = expect_choice(
      "CHOOSE 10",
      ["LEASE small price=10 adds=10000.0"],
      "cost=10 turbines=5 mwh=50000.0 gain=10000.0",
    )
    change("UNSIGN big")
    expect_big_alone()

    change("PRICE small\nREMOVE big\n{bargains.lines()[1]}")
    expect lines_shown("ann", "PRICE") == ["PRICE home 999"]
    _ = expect_choice(
      "CHOOSE 100",
      ["UNPRICED big small"],
      "cost=0 turbines=1 mwh=10000.0 gain=0.0",
    )
  })
}

test "a choice can be stopped, and asking again does no work twice" {
  with_server(() => {
    set_up(west_wind, three_strips)
    expect send("ann", "CHOOSE 30\nSTOP") == "ERR stopped you sent STOP\nOK"

    first = send("ann", "CHOOSE 30")
    again = send("ann", "CHOOSE 30")
    expect up_to_shared(again) == up_to_shared(first)
    expect figure(last_line(again), "shared=") == figure(last_line(again), "stages=")

    // The scouts' work at the old prices mustn't be used.
    change("PRICE c 11")
    _ = expect_choice(
      "CHOOSE 30",
      ["LEASE d price=25 adds=10000.0"],
      "cost=25 turbines=1 mwh=10000.0 gain=10000.0",
    )
  })
}

test "clients that choose at once get the answers that they would alone" {
  requests = ["CHOOSE 55", "CHOOSE 55", "CHOOSE 50 +small"]
  with_server(() => {
    set_up(west_wind, bargains)
    for i in 0..3 { expect send("client-{i}", "OPEN ridge").starts_with("OK") }
    replies = simulate(only: [], () => tasks.map_index(3, i => stream("client-{i}", requests[i])))

    for i in 1..3 {
      kill()
      start([])
      expect send("alone-{i}", "OPEN ridge").starts_with("OK")
      alone = up_to_shared(send("alone-{i}", requests[i]))
      expect alone.contains("LEASE small")
      for j, reply in replies {
        if requests[j] == requests[i] { expect up_to_shared(reply) == alone }
      }
    }
  })
}

test "a choice keeps to the prices that it began with, while another client raises one" {
  with_server(() => {
    set_up(west_wind, bargains)
    expect send("bo", "OPEN ridge") == "OK revision=11"
    (reply, _) = race("CHOOSE 50", "PRICE big 51")

    if last_line(reply).starts_with("OK revision=11 cost=45 ") {
      expect besides_layouts(reply) == ["LEASE big price=45 adds=30000.0"]
    } else {
      expect last_line(reply).starts_with("OK revision=12 cost=10 ") and not reply.contains("stale")
      expect besides_layouts(reply) == ["LEASE small price=10 adds=10000.0"]
    }
  })
}

test "a price or a choice that's refused gets its ERR alone, and changes nothing" {
  with_server(() => {
    set_up(west_wind, bargains)
    expect_refused("missing", ["PRICE z 5", "CHOOSE 50 +z", "CHOOSE 50 -z"])
    expect_refused("bad", ["PRICE big -1", "PRICE big 4.5", "PRICE big 1000000001"])
    expect_refused("bad", ["CHOOSE", "CHOOSE -1", "CHOOSE 1000000001", "CHOOSE 50 big"])
    expect_refused("bad", ["CHOOSE 50 +home", "CHOOSE 50 -home", "CHOOSE 50 +big -big"])
    expect_refused("bad", ["CHOOSE 54 +big +small"])
    change("PRICE small")
    expect_refused("bad", ["CHOOSE 50 +small"])
    change("GRID 1")
    expect_refused("full", ["CHOOSE 50"])
    change("OPEN empty")
    expect_refused("unready", ["CHOOSE 50"])
  })
}
