// A search uses the room on a small farm.
import tasks
import server/scenarios { kill, start }
import ../main { with_server }
import ./helpers/client { send, set_up, stream }
import ./helpers/farms { prairie, windless_prairie }
import ./helpers/replies { besides_layouts, figure, last_line, line_for, up_to_shared }

with scenarios

const corners = """
  PARCEL a signed 4,15 803,-5 818,815 -4,814
  PARCEL c signed 10,1604 813,1611 813,2413 -4,2425
  PARCEL f signed 813,1611 1609,1622 1620,2403 813,2413
  PARCEL g signed 1616,15 2426,16 2405,807 1596,809
  PARCEL i unsigned 1609,1622 2405,1615 2428,2412 1620,2403
  HOMES 1853,235 1486,297 2399,487
  """

// Expects the land's last layout to have as many turbines as this one, and at least its energy.
fn expect_as_good(reply: Str, land: Str, turbines: Str) {
  found = line_for(reply, "LAYOUT {land}")
  known = last_line(send("ann", "ESTIMATE {land.trim_prefix("signed")} {turbines}"))
  expect figure(found, "turbines=") == figure(known, "turbines=")
  expect figure(found, "mwh=") >= figure(known, "mwh=")
}

// Expects each search to find this much energy with the northern strip.
fn expect_north_to_make(least: F64) {
  for request in ["COMPARE", "PLACE +north"] {
    expect figure(line_for(send("ann", request), "LAYOUT +north"), "mwh=") >= least
  }

  expect figure(last_line(send("ann", "SIGN north\nPLACE")), "mwh=") >= least
}

// ## In a broad rose

test "a parcel gets credit for the turbine that it has room for, and a pair doesn't" {
  with_server(() => {
    set_up(prairie, """
      PARCEL a unsigned -4,-3 807,0 817,815 -4,791
      PARCEL b unsigned -4,791 817,815 807,1600 -4,1622
      PARCEL c signed -4,1622 807,1600 789,2430 9,2421
      PARCEL d signed 807,0 1607,14 1598,817 817,815
      PARCEL e signed 817,815 1598,817 1618,1617 807,1600
      PARCEL f unsigned 807,1600 1618,1617 1597,2405 789,2430
      PARCEL g signed 1607,14 2407,3 2401,800 1598,817
      PARCEL h signed 1598,817 2401,800 2417,1613 1618,1617
      PARCEL i signed 1618,1617 2417,1613 2410,2414 1597,2405
      HOMES 1830,1991 1050,2002 518,257
      """)
    reply = send("ann", "COMPARE")
    expect ["a", "b", "f"].map(name => figure(line_for(reply, "WORTH {name}"), "added="))
      == [1.0, 3.0, 1.0]
    expect_as_good(
      reply,
      "+a",
      "400,2000 900,500 1100,1400 1300,900 1400,300 1700,1300 1800,700 2200,300 2200,1100 2200,1700",
    )
    expect_as_good(
      reply,
      "+b",
      "200,1000 200,1600 400,2200 700,1400 1000,900 1100,300 1300,1400 1500,700 1800,1200 1900,300 2200,800 2200,1600",
    )
    expect_as_good(
      reply,
      "+f",
      "300,2100 1100,300 1100,900 1100,1500 1700,300 1700,900 1700,1500 2200,500 2200,1100 2200,1700",
    )
    expect figure(line_for(reply, "TOGETHER a b"), "added=") == 5.0
    expect not reply.contains("TOGETHER b f")
  })
}

test "no false pair is named on a farm of three turbines" {
  with_server(() => {
    set_up(prairie, """
      PARCEL c signed -14,1603 800,1616 816,2420 9,2411
      PARCEL f unsigned 800,1616 1617,1597 1607,2405 816,2420
      PARCEL g signed 1620,-5 2411,-7 2428,807 1605,812
      PARCEL h signed 1605,812 2428,807 2408,1610 1617,1597
      PARCEL i unsigned 1617,1597 2408,1610 2409,2431 1607,2405
      HOMES 441,1816 1678,550 344,1228
      """)
    reply = send("ann", "COMPARE")
    expect figure(line_for(reply, "WORTH i"), "added=") == 2.0
    expect_as_good(reply, "+i", "2000,200 2000,1200 2000,2200 2200,700 2200,1700")
    expect not reply.contains("TOGETHER")
  })
}

test "PLACE uses the room on the signed land" {
  with_server(() => {
    set_up(prairie, """
      PARCEL a signed -11,-16 791,-12 816,803 6,808
      PARCEL b signed 6,808 816,803 789,1622 -2,1599
      PARCEL c signed -2,1599 789,1622 791,2401 -11,2399
      PARCEL d signed 791,-12 1620,8 1597,798 816,803
      PARCEL e signed 816,803 1597,798 1600,1614 789,1622
      HOMES 1648,2016 1864,1967 572,1501
      """)
    reply = send("ann", "PLACE")
    expect_as_good(
      reply,
      "signed",
      "200,300 300,900 500,2000 700,500 800,1100 1200,200 1300,800 1300,1400",
    )
  })
}

test "PLACE uses the room that a parcel adds" {
  with_server(() => {
    set_up(prairie, corners)
    reply = send("ann", "PLACE +i")
    expect_as_good(reply, "+i", "200,2200 300,300 700,1900 1200,2200 1700,1900 2200,2200")
  })
}

test "the room that's found is the same whatever others run beside it or before it" {
  with_server(() => {
    set_up(prairie, corners)
    alone = up_to_shared(send("ann", "PLACE +i"))

    kill()
    start([])
    requests = ["PLACE +i -a", "COMPARE", "PLACE +i"]
    replies = tasks.map_index(3, i => {
      expect send("client-{i}", "OPEN ridge").starts_with("OK")
      stream("client-{i}", requests[i])
    })

    expect up_to_shared(replies[2]) == alone
    expect up_to_shared(send("client-0", "PLACE +i")) == alone
  })
}

// ## In a prevailing wind

test "in a narrow wind, a parcel gets credit for a useful turbine, and a pair doesn't" {
  with_server(() => {
    set_up(windless_prairie, """
      WIND 270 30 9:4000
      PARCEL a unsigned 0,0 805,0 805,805 0,805
      PARCEL b signed 805,0 1610,0 1610,805 805,805
      PARCEL c unsigned 1610,0 2415,0 2415,805 1610,805
      PARCEL d unsigned 0,805 805,805 805,1610 0,1610
      PARCEL e signed 805,805 1610,805 1610,1610 805,1610
      PARCEL f signed 1610,805 2415,805 2415,1610 1610,1610
      PARCEL g signed 0,1610 805,1610 805,2415 0,2415
      PARCEL h unsigned 805,1610 1610,1610 1610,2415 805,2415
      PARCEL i signed 1610,1610 2415,1610 2415,2415 1610,2415
      HOMES 100,1600 900,100
      PRICE a 5
      PRICE c 5
      PRICE d 5
      PRICE h 5
      """)
    compared = send("ann", "COMPARE")
    for reply in [compared, send("ann", "PLACE +h")] {
      found = line_for(reply, "LAYOUT +h")
      expect figure(found, "turbines=") == 11.0 and figure(found, "mwh=") >= 99_000.0
    }

    expect besides_layouts(compared)[0].starts_with("WORTH h ")
      and besides_layouts(compared)[0].ends_with(" added=3")
    expect not compared.contains("TOGETHER a h") and not compared.contains("TOGETHER d h")
    expect line_for(send("ann", "CHOOSE 5"), "LEASE").starts_with("LEASE h ")
  })
}

test "in a wind from one exact direction, PLACE uses the room on the signed land" {
  with_server(() => {
    set_up(windless_prairie, """
      CLEARANCES 450 100 390
      WIND 270 0 9:4000
      PARCEL farm signed 400,0 1000,0 1000,1405 600,1405 600,805 400,805
      HOMES 177,1000
      """)
    last = last_line(send("ann", "PLACE"))
    expect figure(last, "turbines=") >= 6.0 and figure(last, "mwh=") >= 55_000.0
  })
}

test "a strip gets its worth, though the whole farm has to be laid out again" {
  with_server(() => {
    set_up(windless_prairie, """
      WIND 270 30 9:4000
      PARCEL farm signed 0,0 1500,0 1500,2300 0,2300
      PARCEL north unsigned 0,2300 1500,2300 1500,2800 0,2800
      """)
    expect_north_to_make(131_400.0)
  })
}

test "a strip gets its worth in a full rose with a prevailing wind" {
  hours = [80, 80, 80, 150, 80, 80, 100, 150, 500, 2200, 500, 150]
  rose = List.filled_by(12, i => "WIND {30 * i} 30 7:{hours[i]} 10:{hours[i]}")
  with_server(() => {
    set_up(windless_prairie, """
      {rose.join("\n")}
      PARCEL farm signed 0,0 2400,0 2400,2100 0,2100
      PARCEL north unsigned 0,2100 2400,2100 2400,2500 0,2500
      PARCEL east unsigned 2400,0 3200,0 3200,2100 2400,2100
      """)
    expect_north_to_make(304_300.0)
  })
}
