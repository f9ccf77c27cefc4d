// The GAP and NOHOME lines, which begin a search's reply.
import server/scenarios
import ../main { with_server }
import ../samples { rectangle }
import ./helpers/client { change, expect_refused, placed, race, send, set_up }
import ./helpers/farms { farmstead, west_wind }
import ./helpers/replies { besides_layouts, expect_warnings, last_line, line_for }

with scenarios

const strips = """
  PARCEL b unsigned 201,0 400,0 400,1600 201,1600
  PARCEL a unsigned 0,0 200,0 200,1600 0,1600
  """

const strips_gap = "GAP a b at 200,0 200,1600 201,0 201,1600"

// ## Gaps between parcels

test "two strips that are a meter apart are named, until the gap is corrected" {
  with_server(() => {
    set_up(west_wind, strips)
    apart = send("ann", "COMPARE")
    expect_warnings(apart, [strips_gap])
    expect besides_layouts(apart)
      == [strips_gap, "WORTH a gain=0.0 added=0", "WORTH b gain=0.0 added=0"]

    change("REMOVE b\nPARCEL b unsigned 200,0 400,0 400,1600 200,1600")
    joined = send("ann", "COMPARE")
    expect_warnings(joined, [])
    expect line_for(joined, "TOGETHER") == "TOGETHER a b gain=30000.0 added=3 extra=30000.0 only"
  })
}

test "a corner that's rounded off a slanting edge is named, until both outlines have it" {
  with_server(() => {
    set_up(west_wind, """
      PARCEL a signed 0,0 200,0 219,805 0,805
      PARCEL b signed 200,0 500,0 500,402 210,402
      PARCEL c signed 210,402 500,402 500,805 219,805
      """)
    apart = send("ann", "PLACE")
    expect_warnings(apart, ["GAP a b at 210,402", "GAP a c at 210,402"])
    expect last_line(apart).contains(" turbines=0 ")

    change("REMOVE a\nPARCEL a signed 0,0 200,0 210,402 219,805 0,805")
    joined = send("ann", "PLACE")
    expect_warnings(joined, [])
    expect last_line(joined).contains(" turbines=1 mwh=10000.0 ")
  })
}

test "five meters is a gap and six isn't, on land that isn't searched" {
  with_server(() => {
    set_up(west_wind, """
      PARCEL a unsigned 0,0 400,0 400,400 0,400
      PARCEL b unsigned 405,0 800,0 800,400 405,400
      PARCEL c signed 806,0 1200,0 1200,400 806,400
      """)
    gap = "GAP a b at 400,0 400,400 405,0 405,400"
    placed = send("ann", "PLACE")
    expect_warnings(placed, [gap])
    expect last_line(placed).contains(" turbines=1 mwh=10000.0 ")
    expect_warnings(send("ann", "COMPARE b"), [gap])
    expect send("ann", "PLACE +z") == "ERR missing there is no parcel named z"
    expect send("ann", "ESTIMATE 1000,200") == """
      AT 1000,200 mwh=10000.0 lost=0.0
      OK revision=8 turbines=1 mwh=10000.0 lost=0.0
      """
  })
}

test "a corner that's near another parcel, or touches it, needn't be at a gap" {
  with_server(() => {
    set_up(west_wind, """
      PARCEL a signed 0,0 398,0 400,0 400,400 0,400
      PARCEL b signed 400,0 800,0 800,400 400,400
      PARCEL c signed 800,400 1200,400 1200,800 800,800
      """)
    reply = send("ann", "PLACE")
    expect_warnings(reply, [])
    expect last_line(reply).contains(" turbines=2 mwh=20000.0 ")
  })
}

test "a gap is named though other parcels close its ends" {
  with_server(() => {
    set_up(west_wind, """
      PARCEL a signed 0,0 200,0 200,400 0,400
      PARCEL b signed 202,0 400,0 400,400 202,400
      PARCEL n signed 0,400 400,400 400,500 0,500
      PARCEL s signed 0,-100 400,-100 400,0 0,0
      """)
    reply = send("ann", "PLACE")
    expect_warnings(reply, ["GAP a b at 200,0 200,400 202,0 202,400"])
    expect last_line(reply).contains(" turbines=0 ")
  })
}

test "a parcel that doesn't quite fill a hole is named" {
  with_server(() => {
    set_up(west_wind, """
      PARCEL a signed 0,0 1000,0 1000,1000 0,1000 / 400,400 600,400 600,600 400,600
      PARCEL b unsigned 401,401 599,401 599,599 401,599
      """)
    reply = send("ann", "COMPARE")
    expect_warnings(reply, [
      "GAP a b at 400,400 400,600 401,401 401,599 599,401 599,599 600,400 600,600",
    ])
    expect line_for(reply, "WORTH") == "WORTH b gain=0.0 added=0"
  })
}

test "gaps come in SHOW's order, and a thin parcel between two others doesn't hide theirs" {
  with_server(() => {
    set_up(west_wind, """
      {rectangle("p9", "signed", -100, -10, -10, 9)}
      {rectangle("p10", "unsigned", -9, -10, -7, 9)}
      {rectangle("Q", "signed", -7, -10, 100, 9)}
      """)
    expect_warnings(send("ann", "PLACE -p9"), [
      "GAP Q p9 at -10,-10 -10,9 -7,-10 -7,9",
      "GAP p10 p9 at -10,-10 -10,9 -9,-10 -9,9",
    ])
  })
}

test "a search that's refused, or stopped before it begins, names no gap" {
  (commands, request, reason) = each(
    ("GRID 1", "PLACE", "full"),
    ("WIND 270 0", "COMPARE", "unready"),
    ("SIGN a", "COMPARE a", "bad"),
    ("SIGN a", "PLACE\nSTOP", "stopped"),
  )
  with_server(() => {
    set_up(west_wind, "{strips}\n{commands}")
    expect send("ann", request).starts_with("ERR {reason} ")
  })
}

test "the gaps are those of the study that a search began with, while another client closes them" {
  with_server(() => {
    set_up(west_wind, strips)
    expect send("bo", "OPEN ridge") == "OK revision=7"
    (placed, _) = race("PLACE", "REMOVE b")

    had_gap = last_line(placed).starts_with("OK revision=7 ")
    expect_warnings(placed.trim_suffix(" stale"), if had_gap { [strips_gap] } else { [] })
  })
}

// ## Long setbacks that reach no home

test "a search names the long setbacks whose homes are off the outline or in a hole" {
  with_server(() => {
    set_up(west_wind, """
      CLEARANCES 450 200 520
      {farmstead}
      PARCEL barn unsigned 2000,0 2100,0 2100,100 2000,100 / 2040,40 2060,40 2060,60 2040,60
      HOMES 200,-1 2050,50
      SETBACK farm 600
      SETBACK barn 451
      """)
    for request in ["PLACE", "COMPARE", "CHOOSE 0"] {
      expect_warnings(send("ann", request), ["NOHOME barn farm"])
    }

    expect last_line(send("ann", "PLACE")).contains(" turbines=1 mwh=10000.0 ")
    change("SETBACK barn 450")
    expect_warnings(send("ann", "PLACE"), ["NOHOME farm"])
    change("HOMES 200,0 2050,50")
    expect_warnings(send("ann", "PLACE"), [])
    expect placed("PLACE") == 0.0
  })
}

test "setbacks are named after the gaps, and a search that's refused or stopped names none" {
  with_server(() => {
    set_up(west_wind, "{strips}\nSETBACK b 451")
    expect_warnings(send("ann", "PLACE"), [strips_gap, "NOHOME b"])
    expect send("ann", "PLACE\nSTOP") == "ERR stopped you sent STOP\nOK"
    expect_refused("missing", ["PLACE +z", "COMPARE z", "CHOOSE 0 +z"])
  })
}
