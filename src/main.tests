// These tests run the real main on a simulated network, disk and clock.
import random
import tasks
import server/scenarios { checkpoint, kill, send_sigterm, start, write_bytes }
import ./samples { rectangle }
import ./scenes/helpers/client {
  change, expect_choice, expect_refused, is_refused, placed, race, send, set_up, stream,
}
import ./scenes/helpers/farms {
  farmstead, neighbors, prairie, west_wind, westerly_prairie, windless_prairie,
}
import ./scenes/helpers/replies {
  besides_layouts, expect_warnings, figure, lands_shown, last_line, line_for, up_to_shared,
}

with scenarios

pub fn with_server(scenario: fn()) {
  scenarios.run(main, settings: ["--listen", "127.0.0.1:8090"], scenario)
}

// ## Studies and connections

test "a line that isn't a command closes the connection, but a bad argument doesn't" {
  with_server(() => {
    expect send("ann", "OPEN\n\nSTUDIES") == "ERR bad write OPEN study\nOK"

    reply = write_bytes("ann", "HELLO\nOPEN ridge\n", 1s)
    expect reply.bytes() == "ERR unknown that is not a command\n"
    expect reply.is_closed()
    expect send("bo", "STUDIES") == "OK"
  })
}

test "a shutdown doesn't wait for an idle client" {
  with_server(() => {
    expect send("ann", "STUDIES") == "OK"
    since = checkpoint()
    send_sigterm()
    expect since.exit_codes() == [0]
    expect checkpoint().at - since.at < 1000
  })
}

// ## Room for another turbine

// Expects the land's last layout to have as many turbines as this one, and at least its energy.
fn expect_as_good(reply: Str, land: Str, turbines: Str) {
  found = line_for(reply, "LAYOUT {land}")
  known = last_line(send("ann", "ESTIMATE {land.trim_prefix("signed")} {turbines}"))
  expect figure(found, "turbines=") == figure(known, "turbines=")
  expect figure(found, "mwh=") >= figure(known, "mwh=")
}

test "a parcel gets credit for the turbine that it has room for, and a pair doesn't" {
  with_server(() => {
    set_up(prairie, """
      PARCEL a unsigned -4,-3 807,0 817,815 -4,791
      PARCEL b unsigned -4,791 817,815 807,1600 -4,1622
      PARCEL c signed -4,1622 807,1600 789,2430 9,2421
      PARCEL d signed 807,0 1607,14 1598,817 817,815
      PARCEL e signed 817,815 1598,817 1618,1617 807,1600
      PARCEL f unsigned 807,1600 1618,1617 1597,2405 789,2430
      PARCEL g signed 1607,14 2407,3 2401,800 1598,817
      PARCEL h signed 1598,817 2401,800 2417,1613 1618,1617
      PARCEL i signed 1618,1617 2417,1613 2410,2414 1597,2405
      HOMES 1830,1991 1050,2002 518,257
      """)
    reply = send("ann", "COMPARE")
    expect ["a", "b", "f"].map(name => figure(line_for(reply, "WORTH {name}"), "added="))
      == [1.0, 3.0, 1.0]
    expect_as_good(
      reply,
      "+a",
      "400,2000 900,500 1100,1400 1300,900 1400,300 1700,1300 1800,700 2200,300 2200,1100 2200,1700",
    )
    expect_as_good(
      reply,
      "+b",
      "200,1000 200,1600 400,2200 700,1400 1000,900 1100,300 1300,1400 1500,700 1800,1200 1900,300 2200,800 2200,1600",
    )
    expect_as_good(
      reply,
      "+f",
      "300,2100 1100,300 1100,900 1100,1500 1700,300 1700,900 1700,1500 2200,500 2200,1100 2200,1700",
    )
    expect figure(line_for(reply, "TOGETHER a b"), "added=") == 5.0
    expect not reply.contains("TOGETHER b f")
  })
}

test "no false pair is named on a farm of three turbines" {
  with_server(() => {
    set_up(prairie, """
      PARCEL c signed -14,1603 800,1616 816,2420 9,2411
      PARCEL f unsigned 800,1616 1617,1597 1607,2405 816,2420
      PARCEL g signed 1620,-5 2411,-7 2428,807 1605,812
      PARCEL h signed 1605,812 2428,807 2408,1610 1617,1597
      PARCEL i unsigned 1617,1597 2408,1610 2409,2431 1607,2405
      HOMES 441,1816 1678,550 344,1228
      """)
    reply = send("ann", "COMPARE")
    expect figure(line_for(reply, "WORTH i"), "added=") == 2.0
    expect_as_good(reply, "+i", "2000,200 2000,1200 2000,2200 2200,700 2200,1700")
    expect not reply.contains("TOGETHER")
  })
}

test "PLACE uses the room on the signed land" {
  with_server(() => {
    set_up(prairie, """
      PARCEL a signed -11,-16 791,-12 816,803 6,808
      PARCEL b signed 6,808 816,803 789,1622 -2,1599
      PARCEL c signed -2,1599 789,1622 791,2401 -11,2399
      PARCEL d signed 791,-12 1620,8 1597,798 816,803
      PARCEL e signed 816,803 1597,798 1600,1614 789,1622
      HOMES 1648,2016 1864,1967 572,1501
      """)
    reply = send("ann", "PLACE")
    expect_as_good(
      reply,
      "signed",
      "200,300 300,900 500,2000 700,500 800,1100 1200,200 1300,800 1300,1400",
    )
  })
}

const corners = """
  PARCEL a signed 4,15 803,-5 818,815 -4,814
  PARCEL c signed 10,1604 813,1611 813,2413 -4,2425
  PARCEL f signed 813,1611 1609,1622 1620,2403 813,2413
  PARCEL g signed 1616,15 2426,16 2405,807 1596,809
  PARCEL i unsigned 1609,1622 2405,1615 2428,2412 1620,2403
  HOMES 1853,235 1486,297 2399,487
  """

test "PLACE uses the room that a parcel adds" {
  with_server(() => {
    set_up(prairie, corners)
    reply = send("ann", "PLACE +i")
    expect_as_good(reply, "+i", "200,2200 300,300 700,1900 1200,2200 1700,1900 2200,2200")
  })
}

test "the room that's found is the same whatever others run beside it or before it" {
  with_server(() => {
    set_up(prairie, corners)
    alone = up_to_shared(send("ann", "PLACE +i"))

    kill()
    start([])
    requests = ["PLACE +i -a", "COMPARE", "PLACE +i"]
    replies = tasks.map_index(3, i => {
      expect send("client-{i}", "OPEN ridge").starts_with("OK")
      stream("client-{i}", requests[i])
    })

    expect up_to_shared(replies[2]) == alone
    expect up_to_shared(send("client-0", "PLACE +i")) == alone
  })
}

// ## A prevailing wind

test "in a narrow wind, a parcel gets credit for a useful turbine, and a pair doesn't" {
  with_server(() => {
    set_up(windless_prairie, """
      WIND 270 30 9:4000
      PARCEL a unsigned 0,0 805,0 805,805 0,805
      PARCEL b signed 805,0 1610,0 1610,805 805,805
      PARCEL c unsigned 1610,0 2415,0 2415,805 1610,805
      PARCEL d unsigned 0,805 805,805 805,1610 0,1610
      PARCEL e signed 805,805 1610,805 1610,1610 805,1610
      PARCEL f signed 1610,805 2415,805 2415,1610 1610,1610
      PARCEL g signed 0,1610 805,1610 805,2415 0,2415
      PARCEL h unsigned 805,1610 1610,1610 1610,2415 805,2415
      PARCEL i signed 1610,1610 2415,1610 2415,2415 1610,2415
      HOMES 100,1600 900,100
      PRICE a 5
      PRICE c 5
      PRICE d 5
      PRICE h 5
      """)
    compared = send("ann", "COMPARE")
    for reply in [compared, send("ann", "PLACE +h")] {
      found = line_for(reply, "LAYOUT +h")
      expect figure(found, "turbines=") == 11.0 and figure(found, "mwh=") >= 99_000.0
    }

    expect besides_layouts(compared)[0].starts_with("WORTH h ")
      and besides_layouts(compared)[0].ends_with(" added=3")
    expect not compared.contains("TOGETHER a h") and not compared.contains("TOGETHER d h")
    expect line_for(send("ann", "CHOOSE 5"), "LEASE").starts_with("LEASE h ")
  })
}

test "in a wind from one exact direction, PLACE uses the room on the signed land" {
  with_server(() => {
    set_up(windless_prairie, """
      CLEARANCES 450 100 390
      WIND 270 0 9:4000
      PARCEL farm signed 400,0 1000,0 1000,1405 600,1405 600,805 400,805
      HOMES 177,1000
      """)
    last = last_line(send("ann", "PLACE"))
    expect figure(last, "turbines=") >= 6.0 and figure(last, "mwh=") >= 55_000.0
  })
}

// Expects each search to find this much energy with the northern strip.
fn expect_north_to_make(least: F64) {
  for request in ["COMPARE", "PLACE +north"] {
    expect figure(line_for(send("ann", request), "LAYOUT +north"), "mwh=") >= least
  }

  expect figure(last_line(send("ann", "SIGN north\nPLACE")), "mwh=") >= least
}

test "a strip gets its worth, though the whole farm has to be laid out again" {
  with_server(() => {
    set_up(windless_prairie, """
      WIND 270 30 9:4000
      PARCEL farm signed 0,0 1500,0 1500,2300 0,2300
      PARCEL north unsigned 0,2300 1500,2300 1500,2800 0,2800
      """)
    expect_north_to_make(131_400.0)
  })
}

test "a strip gets its worth in a full rose with a prevailing wind" {
  hours = [80, 80, 80, 150, 80, 80, 100, 150, 500, 2200, 500, 150]
  rose = List.filled_by(12, i => "WIND {30 * i} 30 7:{hours[i]} 10:{hours[i]}")
  with_server(() => {
    set_up(windless_prairie, """
      {rose.join("\n")}
      PARCEL farm signed 0,0 2400,0 2400,2100 0,2100
      PARCEL north unsigned 0,2100 2400,2100 2400,2500 0,2500
      PARCEL east unsigned 2400,0 3200,0 3200,2100 2400,2100
      """)
    expect_north_to_make(304_300.0)
  })
}

// ## Gaps between parcels

const strips = """
  PARCEL b unsigned 201,0 400,0 400,1600 201,1600
  PARCEL a unsigned 0,0 200,0 200,1600 0,1600
  """

const strips_gap = "GAP a b at 200,0 200,1600 201,0 201,1600"

test "two strips that are a meter apart are named, until the gap is corrected" {
  with_server(() => {
    set_up(west_wind, strips)
    apart = send("ann", "COMPARE")
    expect_warnings(apart, [strips_gap])
    expect besides_layouts(apart)
      == [strips_gap, "WORTH a gain=0.0 added=0", "WORTH b gain=0.0 added=0"]

    change("REMOVE b\nPARCEL b unsigned 200,0 400,0 400,1600 200,1600")
    joined = send("ann", "COMPARE")
    expect_warnings(joined, [])
    expect line_for(joined, "TOGETHER") == "TOGETHER a b gain=30000.0 added=3 extra=30000.0 only"
  })
}

test "a corner that's rounded off a slanting edge is named, until both outlines have it" {
  with_server(() => {
    set_up(west_wind, """
      PARCEL a signed 0,0 200,0 219,805 0,805
      PARCEL b signed 200,0 500,0 500,402 210,402
      PARCEL c signed 210,402 500,402 500,805 219,805
      """)
    apart = send("ann", "PLACE")
    expect_warnings(apart, ["GAP a b at 210,402", "GAP a c at 210,402"])
    expect last_line(apart).contains(" turbines=0 ")

    change("REMOVE a\nPARCEL a signed 0,0 200,0 210,402 219,805 0,805")
    joined = send("ann", "PLACE")
    expect_warnings(joined, [])
    expect last_line(joined).contains(" turbines=1 mwh=10000.0 ")
  })
}

test "five meters is a gap and six isn't, on land that isn't searched" {
  with_server(() => {
    set_up(west_wind, """
      PARCEL a unsigned 0,0 400,0 400,400 0,400
      PARCEL b unsigned 405,0 800,0 800,400 405,400
      PARCEL c signed 806,0 1200,0 1200,400 806,400
      """)
    gap = "GAP a b at 400,0 400,400 405,0 405,400"
    placed = send("ann", "PLACE")
    expect_warnings(placed, [gap])
    expect last_line(placed).contains(" turbines=1 mwh=10000.0 ")
    expect_warnings(send("ann", "COMPARE b"), [gap])
    expect send("ann", "PLACE +z") == "ERR missing there is no parcel named z"
    expect send("ann", "ESTIMATE 1000,200") == """
      AT 1000,200 mwh=10000.0 lost=0.0
      OK revision=8 turbines=1 mwh=10000.0 lost=0.0
      """
  })
}

test "a corner that's near another parcel, or touches it, needn't be at a gap" {
  with_server(() => {
    set_up(west_wind, """
      PARCEL a signed 0,0 398,0 400,0 400,400 0,400
      PARCEL b signed 400,0 800,0 800,400 400,400
      PARCEL c signed 800,400 1200,400 1200,800 800,800
      """)
    reply = send("ann", "PLACE")
    expect_warnings(reply, [])
    expect last_line(reply).contains(" turbines=2 mwh=20000.0 ")
  })
}

test "a gap is named though other parcels close its ends" {
  with_server(() => {
    set_up(west_wind, """
      PARCEL a signed 0,0 200,0 200,400 0,400
      PARCEL b signed 202,0 400,0 400,400 202,400
      PARCEL n signed 0,400 400,400 400,500 0,500
      PARCEL s signed 0,-100 400,-100 400,0 0,0
      """)
    reply = send("ann", "PLACE")
    expect_warnings(reply, ["GAP a b at 200,0 200,400 202,0 202,400"])
    expect last_line(reply).contains(" turbines=0 ")
  })
}

test "a parcel that doesn't quite fill a hole is named" {
  with_server(() => {
    set_up(west_wind, """
      PARCEL a signed 0,0 1000,0 1000,1000 0,1000 / 400,400 600,400 600,600 400,600
      PARCEL b unsigned 401,401 599,401 599,599 401,599
      """)
    reply = send("ann", "COMPARE")
    expect_warnings(reply, [
      "GAP a b at 400,400 400,600 401,401 401,599 599,401 599,599 600,400 600,600",
    ])
    expect line_for(reply, "WORTH") == "WORTH b gain=0.0 added=0"
  })
}

test "gaps come in SHOW's order, and a thin parcel between two others doesn't hide theirs" {
  with_server(() => {
    set_up(west_wind, """
      {rectangle("p9", "signed", -100, -10, -10, 9)}
      {rectangle("p10", "unsigned", -9, -10, -7, 9)}
      {rectangle("Q", "signed", -7, -10, 100, 9)}
      """)
    expect_warnings(send("ann", "PLACE -p9"), [
      "GAP Q p9 at -10,-10 -10,9 -7,-10 -7,9",
      "GAP p10 p9 at -10,-10 -10,9 -9,-10 -9,9",
    ])
  })
}

test "a search that's refused, or stopped before it begins, names no gap" {
  (commands, request, reason) = each(
    ("GRID 1", "PLACE", "full"),
    ("WIND 270 0", "COMPARE", "unready"),
    ("SIGN a", "COMPARE a", "bad"),
    ("SIGN a", "PLACE\nSTOP", "stopped"),
  )
  with_server(() => {
    set_up(west_wind, "{strips}\n{commands}")
    expect send("ann", request).starts_with("ERR {reason} ")
  })
}

test "the gaps are those of the study that a search began with, while another client closes them" {
  with_server(() => {
    set_up(west_wind, strips)
    expect send("bo", "OPEN ridge") == "OK revision=7"
    (placed, _) = race("PLACE", "REMOVE b")

    had_gap = last_line(placed).starts_with("OK revision=7 ")
    expect_warnings(placed.trim_suffix(" stale"), if had_gap { [strips_gap] } else { [] })
  })
}

// ## Setbacks

const homestead = """
  PARCEL farm signed 0,0 400,0 400,600 0,600
  HOMES 200,50
  """

test "an estimate keeps a setback in place of the home clearance, where its parcel is included" {
  with_server(() => {
    set_up(west_wind, neighbors)
    expect is_refused("ESTIMATE 200,200", "illegal")
    expect last_line(send("ann", "ESTIMATE +yard 200,200"))
      == "OK revision=10 turbines=1 mwh=10000.0 lost=0.0"

    change("DELETE ridge")
    set_up(west_wind, homestead)
    expect is_refused("ESTIMATE 200,400", "illegal")
    change("SETBACK farm 350\nESTIMATE 200,400")
    expect is_refused("ESTIMATE 200,399", "illegal")
  })
}

test "a setback makes room near the owner's own home" {
  with_server(() => {
    set_up(west_wind, homestead)
    expect placed("PLACE") == 0.0
    expect line_for(send("ann", "SETBACK farm 350\nPLACE"), "LAYOUT")
      == "LAYOUT signed turbines=1 mwh=10000.0 lost=0.0 gain=0.0 at 200,400"
    expect placed("SETBACK farm 351\nPLACE") == 0.0
    expect placed("SETBACK farm 350\nSETBACK farm\nPLACE") == 0.0
  })
}

test "a parcel is worth leasing for its home alone" {
  with_server(() => {
    set_up(west_wind, neighbors)
    expect placed("PLACE") == 0.0
    expect last_line(send("ann", "PLACE +yard"))
      .starts_with("OK revision=10 turbines=1 mwh=10000.0 lost=0.0 gain=10000.0 ")
    expect besides_layouts(send("ann", "COMPARE")) == ["WORTH yard gain=10000.0 added=1"]
    _ = expect_choice(
      "CHOOSE 5",
      ["LEASE yard price=5 adds=10000.0"],
      "cost=5 turbines=1 mwh=10000.0 gain=10000.0",
    )
    _ = expect_choice("CHOOSE 4", [], "cost=0 turbines=0 mwh=0.0 gain=0.0")

    expect besides_layouts(send("ann", "SETBACK yard\nSETBACK farm 300\nCOMPARE"))
      == ["WORTH yard gain=0.0 added=0"]
  })
}

test "two neighbors' homes are useful only together, and a home on no parcel keeps the clearance" {
  with_server(() => {
    set_up(west_wind, """
      {neighbors}
      PARCEL barn unsigned -200,150 -100,150 -100,250 -200,250
      HOMES 550,200 -150,200
      SETBACK barn 300
      """)
    expect besides_layouts(send("ann", "COMPARE")) == [
      "WORTH barn gain=0.0 added=0",
      "WORTH yard gain=0.0 added=0",
      "TOGETHER barn yard gain=10000.0 added=1 extra=10000.0 only",
    ]
    expect placed("HOMES 550,200 -150,200 200,600\nPLACE +barn +yard") == 0.0
  })
}

test "a home on a border needs both parcels' setbacks" {
  with_server(() => {
    set_up(west_wind, """
      PARCEL farm signed 0,0 400,0 400,400 0,400
      PARCEL yard unsigned 500,150 550,150 550,250 500,250
      PARCEL lane unsigned 550,150 600,150 600,250 550,250
      HOMES 550,200
      SETBACK yard 300
      SETBACK lane 300
      """)
    expect placed("PLACE +yard") == 0.0 and placed("PLACE +lane") == 0.0
    expect placed("PLACE +lane +yard") == 1.0
    expect placed("SETBACK lane 400\nPLACE +lane +yard") == 0.0
    expect placed("SETBACK lane\nPLACE +lane +yard") == 0.0
  })
}

test "a search uses the setbacks that were kept" {
  with_server(() => {
    expect not send("earlier", "OPEN ridge\n{west_wind}\n{neighbors}\nSETBACK farm 400")
      .contains("ERR")
    kill()
    start([])
    expect placed("OPEN ridge\nSIGN yard\nPLACE") == 1.0
    expect besides_layouts(send("ann", "UNSIGN yard\nCOMPARE"))
      == ["WORTH yard gain=10000.0 added=1"]
    expect placed("REMOVE yard\n{neighbors.lines()[1]}\nPLACE +yard") == 0.0
  })
}

test "a search keeps to the setbacks that it began with, while another client clears one" {
  with_server(() => {
    set_up(west_wind, neighbors)
    expect send("bo", "OPEN ridge") == "OK revision=10"
    (reply, _) = race("PLACE +yard", "SETBACK yard")

    last = last_line(reply)
    expect last.starts_with("OK revision=10 turbines=1 ")
      or (last.starts_with("OK revision=11 turbines=0 ") and not last.contains("stale"))
  })
}

// ## Setbacks that are longer than the home clearance

// The farm's only site is 500 m from the yard's home, and far has room for a turbine of its own.
const wary_neighbor = """
  PARCEL far unsigned 0,3000 400,3000 400,3400 0,3400
  PARCEL farm signed 0,0 400,0 400,400 0,400
  PARCEL yard unsigned 650,150 750,150 750,250 650,250
  HOMES 700,200
  PRICE far 5
  PRICE yard 0
  SETBACK yard 501
  """

// Expects the request to show only the signed land, and then to be refused for this land.
fn expect_withheld(request: Str, land: Str) {
  reply = send("ann", request)
  expect lands_shown(reply) == Set.of(["signed"])
  expect reply.ends_with(
    "\nWITHHELD {land}\nERR withheld a setback over the home clearance makes more land worth less"
  )
}

test "a long setback is kept where its parcel is included, and nowhere else" {
  with_server(() => {
    set_up(west_wind, wary_neighbor)
    expect placed("ESTIMATE 200,200") == 1.0 and is_refused("ESTIMATE +yard 200,200", "illegal")
    expect placed("PLACE") == 1.0 and placed("PLACE +far") == 2.0
    expect placed("SIGN yard\nPLACE") == 0.0 and placed("PLACE +far") == 1.0
    expect placed("ESTIMATE -yard 200,200") == 1.0
    expect placed("UNSIGN yard\nSETBACK yard 500\nPLACE +yard") == 1.0
  })
}

test "a search is refused if its answer would show more land as worth less" {
  (commands, request, land) = each(
    ("UNSIGN yard", "PLACE +yard", "+yard"),
    ("SIGN yard", "PLACE -yard", "-yard"),
    ("UNSIGN yard", "CHOOSE 0 +yard", "+yard"),
  )
  with_server(() => {
    set_up(west_wind, "{wary_neighbor}\n{commands}")
    expect_withheld(request, land)
  })
}

test "a setback that was short when it was given is long once the home clearance is under it" {
  with_server(() => {
    // The home is on the yard's outline, and just 450 m from the farm's site.
    set_up(west_wind, "{wary_neighbor}\nHOMES 650,200")
    change("CLEARANCES 600 150 520\nSETBACK yard 550")
    change("CLEARANCES 450 150 520")
    expect_withheld("PLACE +yard", "+yard")
  })
}

test "a parcel that would lose energy isn't ranked or chosen, but the others are" {
  with_server(() => {
    set_up(west_wind, wary_neighbor)
    reply = send("ann", "COMPARE")
    expect lands_shown(reply) == Set.of(["signed", "+far"])
    expect besides_layouts(reply) == [
      "PENDING +yard",
      "PENDING +far,+yard",
      "WITHHELD +yard",
      "WITHHELD +far,+yard",
      "WORTH far gain=10000.0 added=1",
    ]
    _ = expect_choice(
      "CHOOSE 5",
      ["PENDING +yard", "WITHHELD +yard", "LEASE far price=5 adds=10000.0"],
      "cost=5 turbines=2 mwh=20000.0 gain=10000.0",
    )
  })
}

test "a parcel that adds more than its long setback takes is credited with the difference" {
  with_server(() => {
    set_up(west_wind, wary_neighbor)
    change("""
      REMOVE yard
      PARCEL yard unsigned 650,150 750,150 750,250 650,250 / 0,1000 400,1000 400,2600 0,2600
      PRICE yard 5
      SETBACK yard 501
      """)
    expect last_line(send("ann", "PLACE +yard"))
      .contains(" turbines=3 mwh=30000.0 lost=0.0 gain=20000.0 ")
    expect besides_layouts(send("ann", "COMPARE")) == [
      "PENDING +yard",
      "PENDING +far,+yard",
      "WORTH yard gain=20000.0 added=2",
      "WORTH far gain=10000.0 added=1",
    ]
    _ = expect_choice(
      "CHOOSE 5",
      ["LEASE yard price=5 adds=20000.0"],
      "cost=5 turbines=3 mwh=30000.0 gain=20000.0",
    )
  })
}

test "a strip that would lose energy alone is still useful together with another" {
  with_server(() => {
    set_up(west_wind, """
      PARCEL farm signed 0,0 400,0 400,400 0,400
      PARCEL a unsigned 650,150 750,150 750,250 650,250 / 0,1000 200,1000 200,2600 0,2600
      PARCEL b unsigned 200,1000 400,1000 400,2600 200,2600
      HOMES 700,200
      PRICE a 1
      PRICE b 1
      SETBACK a 501
      """)
    expect besides_layouts(send("ann", "COMPARE")) == [
      "PENDING +a",
      "PENDING +a,+b",
      "WITHHELD +a",
      "WORTH b gain=0.0 added=0",
      "TOGETHER a b gain=20000.0 added=2 extra=20000.0 only",
    ]
    _ = expect_choice(
      "CHOOSE 2",
      ["WITHHELD +a", "LEASE a price=1 adds=20000.0", "LEASE b price=1 adds=30000.0"],
      "cost=2 turbines=3 mwh=30000.0 gain=20000.0",
    )
  })
}

test "a pair gets no credit for making up what one of its parcels would lose" {
  with_server(() => {
    set_up(west_wind, "{wary_neighbor}\nCAP 1")
    reply = send("ann", "COMPARE")
    expect figure(line_for(reply, "LAYOUT +far,+yard"), "mwh=") == 10_000.0
    expect besides_layouts(reply)
      == ["PENDING +yard", "PENDING +far,+yard", "WITHHELD +yard", "WORTH far gain=0.0 added=0"]
  })
}

// ## Land that has to wait

test "land whose layout has to wait is pending, until it's shown or withheld" {
  signed = "LAYOUT signed turbines=1 mwh=10000.0 lost=0.0 gain=0.0 at 200,200"
  added = signed.replace("signed", "+yard")
  with_server(() => {
    set_up(west_wind, """
      CLEARANCES 450 200 520
      PARCEL farm signed 0,0 400,0 400,400 0,400
      PARCEL yard unsigned 650,150 750,150 750,250 650,250
      HOMES 700,200
      SETBACK yard 600
      """)
    expect send("ann", "PLACE +yard")
      .starts_with("{signed}\nPENDING +yard\nWITHHELD +yard\nERR withheld ")
    change("SETBACK yard 500")
    expect send("ann", "PLACE +yard").starts_with("{signed}\nPENDING +yard\n{added}\nOK ")
    change("SETBACK yard 450")
    expect send("ann", "PLACE +yard").starts_with("{signed}\n{added}\nOK ")
  })
}

// ## Long setbacks that reach no home

test "a search names the long setbacks whose homes are off the outline or in a hole" {
  with_server(() => {
    set_up(west_wind, """
      CLEARANCES 450 200 520
      {farmstead}
      PARCEL barn unsigned 2000,0 2100,0 2100,100 2000,100 / 2040,40 2060,40 2060,60 2040,60
      HOMES 200,-1 2050,50
      SETBACK farm 600
      SETBACK barn 451
      """)
    for request in ["PLACE", "COMPARE", "CHOOSE 0"] {
      expect_warnings(send("ann", request), ["NOHOME barn farm"])
    }

    expect last_line(send("ann", "PLACE")).contains(" turbines=1 mwh=10000.0 ")
    change("SETBACK barn 450")
    expect_warnings(send("ann", "PLACE"), ["NOHOME farm"])
    change("HOMES 200,0 2050,50")
    expect_warnings(send("ann", "PLACE"), [])
    expect placed("PLACE") == 0.0
  })
}

test "setbacks are named after the gaps, and a search that's refused or stopped names none" {
  with_server(() => {
    set_up(west_wind, "{strips}\nSETBACK b 451")
    expect_warnings(send("ann", "PLACE"), [strips_gap, "NOHOME b"])
    expect send("ann", "PLACE\nSTOP") == "ERR stopped you sent STOP\nOK"
    expect_refused("missing", ["PLACE +z", "COMPARE z", "CHOOSE 0 +z"])
  })
}

// ## The rules, as a client sees them

type Plot = unowned | signed | unsigned
type Plots = [Plot; 6]  // Two rows of three squares, each 200 m across.
type Setback = Int where 1 <= it <= 150
type SmallCap = Int where 0 <= it <= 5

const home = (0, 0)

fn is_apart(a: (Int, Int), b: (Int, Int), clearance: Int) -> Bool {
  (a.0 - b.0).pow(2) + (a.1 - b.1).pow(2) >= clearance.pow(2)
}

// Whether every square that the trial lacks is far enough away, including those around the map.
fn is_well_inside(plots: Plots, trial: Str, tower: (Int, Int), setback: Int) -> Bool {
  for row in -1..=2 {
    for column in -1..=3 {
      i = 3 * row + column
      is_on_map = 0 <= row < 2 and 0 <= column < 3
      if is_on_map and (plots[i] is :signed or trial.contains("+p{i}")) { continue }
      (west, south) = (200 * column, 200 * row)
      nearest = (tower.0.clamp(west, west + 200), tower.1.clamp(south, south + 200))
      if not is_apart(tower, nearest, setback) { return false }
    }
  }

  0 < tower.0 < 600 and 0 < tower.1 < 400
}

fn towers_in(line: Str) -> List<(Int, Int)> {
  (line.cut_text(" at").1 else panic("no positions")).words().map(word => {
    [x, y] = word.split(',').filter_map(part => part.to_int()) else panic("not a point")
    (x, y)
  })
}

test "every layout that's sent keeps the rules" (plots: Plots, setback: Setback, cap: SmallCap) {
  var commands = ["CLEARANCES 150 {setback} 200", "HOMES 0,0", "CAP {cap}"].map(line => Text(line))
  for i, plot in plots {
    (west, south) = (200 * (i % 3), 200 * (i / 3))
    if plot is :unowned { continue }
    commands.push(rectangle("p{i}", plot.name, west, south, west + 200, south + 200))
  }

  with_server(() => {
    set_up(samples.settings, commands.join("\n"))
    reply = send("ann", "COMPARE")
    if plots.all(plot => plot is :unowned) {
      expect reply == "ERR unready the study has no PARCEL"
      return
    }

    expect last_line(reply).starts_with("OK") and not reply.contains("gain=-")
    for line in reply.lines() {
      ["LAYOUT", trial, ..] = line.words().list() else continue
      towers = towers_in(line)
      expect towers.size <= cap
      for i, tower in towers {
        expect is_well_inside(plots, trial, tower, setback) and is_apart(tower, home, 150)
        expect towers[..i].all(other => is_apart(tower, other, 200))
      }
    }
  })
}

type Setbacks = List<Int?>  // for each plot

fn is_on_plot(spot: (Int, Int), i: Size) -> Bool {
  0 <= spot.0 - 200 * (i % 3) <= 200 and 0 <= spot.1 - 200 * (i / 3) <= 200
}

// The distance to keep from a home, when the home clearance is 150 m.
fn distance_from(spot: (Int, Int), plots: [Plot], setbacks: Setbacks, trial: Str) -> Int {
  var given = List<Int>()
  for i, plot in plots {
    if plot is :unowned or not is_on_plot(spot, i) { continue }
    is_included = plot is :signed or trial.contains("+p{i}")
    given.push(if is_included { setbacks[i] else 150 } else { 150 })
  }

  given.max() else 150
}

data Hamlet { plots: List<Plot>, setbacks: Setbacks, spots: List<(Int, Int)> }

// Draws a study, and leaves it open for ann. Its homes are at multiples of 50 m, so they're often
// on a border or a corner.
fn set_up_hamlet(edit rng: random.Rng) -> Hamlet {
  plots = List.filled_by(6, i => Plot.all[rng.between(if i == 0 { 1 } else { 0 }, 2)])
  setbacks: Setbacks = plots.map(_ => if rng.chance(0.7) { rng.between(1, 400) } else { none })
  spots = List.filled_by(3, _ => (50 * rng.between(-1, 13), 50 * rng.between(-1, 9)))
  var commands: List<Text> = [
    "CLEARANCES 150 40 200\nCAP {rng.between(1, 5)}",
    "HOMES {spots.map(((x, y)) => "{x},{y}").join(" ")}",
  ]
  for i, plot in plots {
    (west, south) = (200 * (i % 3), 200 * (i / 3))
    if plot is :unowned { continue }
    commands.push(rectangle("p{i}", plot.name, west, south, west + 200, south + 200))
    if setbacks[i] is some(meters) { commands.push("SETBACK p{i} {meters}") }
  }

  set_up(samples.settings, commands.join("\n"))
  Hamlet { plots, setbacks, spots }
}

// Returns COMPARE's reply.
fn check_drawn_setbacks(edit rng: random.Rng) -> Text {
  Hamlet { plots, setbacks, spots } = set_up_hamlet(edit rng)
  reply = send("ann", "COMPARE")
  change("DELETE ridge")
  expect last_line(reply).starts_with("OK") and not reply.contains("gain=-")
  for line in reply.lines() {
    ["LAYOUT", trial, ..] = line.words().list() else continue
    for tower in towers_in(line) {
      expect spots.all(spot => is_apart(tower, spot, distance_from(spot, plots, setbacks, trial)))
    }

    energy = figure(line_for(reply, "LAYOUT {trial}"), "mwh=")
    for less in lands_shown(reply) {
      if less != "signed" and not trial.contains(less) { continue }
      expect energy >= figure(line_for(reply, "LAYOUT {less}"), "mwh=")
    }
  }

  reply
}

test "with any setbacks, layouts keep away from homes, and more land is never worth less" {
  with_server(() => {
    var rng = random.new(1)
    replies = List.filled_by(100, _ => check_drawn_setbacks(edit rng))
    expect replies.count(reply => reply.contains("WITHHELD")) >= 10
  })
}

test "every search names each parcel whose long setback reaches no home, and no other" {
  with_server(() => {
    var rng = random.new(2), counts = Set<Int>()
    for _ in 0..40 {
      Hamlet { plots, setbacks, spots } = set_up_hamlet(edit rng)
      var names = List<Text>()
      for i, plot in plots {
        is_long = plot is not :unowned and (setbacks[i] else 150) > 150
        if is_long and not spots.any(spot => is_on_plot(spot, i)) { names.push("p{i}") }
      }

      counts.add(names.size)
      expected: List<Text> = if names.is_empty() { [] } else { ["NOHOME {names.join(" ")}"] }
      for request in ["PLACE -p0", "COMPARE", "CHOOSE 0"] {
        expect_warnings(send("ann", request), expected, may_be_withheld: true)
      }

      change("DELETE ridge")
    }

    expect counts.has_all(Set.of([0, 1, 2]))
  })
}

// Expects the reply to tell of each land as it's tried: by a layout, or else by one PENDING, which
// one layout or WITHHELD follows once every land has been tried. Returns how many were pending.
fn expect_no_silence(reply: Str, setbacks: Setbacks) -> Int {
  var told = Map<Text, List<Text>>(), is_over = false
  for line in reply.lines() {
    [kind, land, ..] = line.words().list() else continue
    if kind is not "LAYOUT" | "PENDING" | "WITHHELD" { continue }
    if kind == "PENDING" { expect line == "PENDING {land}" and not is_over }
    if told.get(land)?.first() == "PENDING" { is_over = true }
    told.get_or_insert(land, []).push(kind)
  }

  for land, kinds in told {
    must_wait = any i, setback in setbacks { land.contains("p{i}") and (setback else 150) > 150 }
    if must_wait {
      expect kinds.join(" ") is "PENDING LAYOUT" | "PENDING WITHHELD"
    } else {
      expect kinds.all(kind => kind == "LAYOUT")
    }
  }

  reply.count("PENDING")
}

test "every search tells of each land when it's tried, even if its layout has to wait" {
  with_server(() => {
    var rng = random.new(3), pending = 0
    for _ in 0..40 {
      Hamlet { plots, setbacks, .. } = set_up_hamlet(edit rng)
      for i, plot in plots {
        if plot is :unsigned { change("PRICE p{i} 1") }
      }

      for request in ["PLACE +p0", "PLACE -p0", "COMPARE", "CHOOSE 2"] {
        pending += expect_no_silence(send("ann", request), setbacks)
      }

      change("DELETE ridge")
    }

    expect pending >= 100
  })
}

// ## Whole replies, and the edges of the protocol

test "a loss that's under the margin is still withheld" {
  with_server(() => {
    set_up(westerly_prairie, """
      CLEARANCES 450 150 520
      WIND 270 0
      WIND 0 360 9:4000
      CAP 2
      PARCEL farm signed 0,0 400,0 400,1400 0,1400
      PARCEL yard unsigned 150,1600 250,1600 250,1800 150,1800
      HOMES 200,1700
      SETBACK yard 550
      """)
    expect figure(last_line(send("ann", "ESTIMATE +yard 200,200 200,1100")), "mwh=") == 19_735.2

    reply = send("ann", "COMPARE")
    expect lands_shown(reply) == Set.of(["signed"])
    expect besides_layouts(reply) == ["PENDING +yard", "WITHHELD +yard"]
    expect last_line(reply).starts_with("OK revision=13 signed=19770.7 margin=200.0 ")
  })
}

test "lines from a Windows file are understood, and so is a closed ring that runs clockwise" {
  with_server(() => {
    set_up(westerly_prairie, "")
    expect send("ann", "PARCEL farm signed 0,0 0,400 400,400 400,0 0,0\r\nSHOW\r")
      .starts_with("OK revision=6\nPARCEL farm signed 0,0 400,0 400,400 0,400\n")
  })
}

test "a line can have 256 KiB, and a longer one closes the connection" {
  with_server(() => {
    set_up(westerly_prairie, "")
    expect send("ann", "CAP 7".pad_end(262_144)) == "OK revision=6"

    reply = write_bytes("ann", "{"CAP 8".pad_end(262_145)}\n", 10s)
    expect reply.bytes() == "ERR full a line can have 262144 bytes\n"
    expect reply.is_closed()
    expect send("bo", "OPEN ridge\nSHOW").contains("\nCAP 7\n")
  })
}
