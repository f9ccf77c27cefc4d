// Setbacks that are longer than the home clearance, and the PENDING and WITHHELD lines.
import server/scenarios
import ../main { with_server }
import ./helpers/client { change, expect_choice, is_refused, placed, send, set_up }
import ./helpers/farms { west_wind, westerly_prairie }
import ./helpers/replies { besides_layouts, figure, lands_shown, last_line, line_for }

with scenarios

// The farm's only site is 500 m from the yard's home, and far has room for a turbine of its own.
const wary_neighbor = """
  PARCEL far unsigned 0,3000 400,3000 400,3400 0,3400
  PARCEL farm signed 0,0 400,0 400,400 0,400
  PARCEL yard unsigned 650,150 750,150 750,250 650,250
  HOMES 700,200
  PRICE far 5
  PRICE yard 0
  SETBACK yard 501
  """

// Expects the request to show only the signed land, and then to be refused for this land.
fn expect_withheld(request: Str, land: Str) {
  reply = send("ann", request)
  expect lands_shown(reply) == Set.of(["signed"])
  expect reply.ends_with(
    "\nWITHHELD {land}\nERR withheld a setback over the home clearance makes more land worth less"
  )
}

test "a long setback is kept where its parcel is included, and nowhere else" {
  with_server(() => {
    set_up(west_wind, wary_neighbor)
    expect placed("ESTIMATE 200,200") == 1.0 and is_refused("ESTIMATE +yard 200,200", "illegal")
    expect placed("PLACE") == 1.0 and placed("PLACE +far") == 2.0
    expect placed("SIGN yard\nPLACE") == 0.0 and placed("PLACE +far") == 1.0
    expect placed("ESTIMATE -yard 200,200") == 1.0
    expect placed("UNSIGN yard\nSETBACK yard 500\nPLACE +yard") == 1.0
  })
}

test "land whose layout has to wait is pending, until it's shown or withheld" {
  signed = "LAYOUT signed turbines=1 mwh=10000.0 lost=0.0 gain=0.0 at 200,200"
  added = signed.replace("signed", "+yard")
  with_server(() => {
    set_up(west_wind, """
      CLEARANCES 450 200 520
      PARCEL farm signed 0,0 400,0 400,400 0,400
      PARCEL yard unsigned 650,150 750,150 750,250 650,250
      HOMES 700,200
      SETBACK yard 600
      """)
    expect send("ann", "PLACE +yard")
      .starts_with("{signed}\nPENDING +yard\nWITHHELD +yard\nERR withheld ")
    change("SETBACK yard 500")
    expect send("ann", "PLACE +yard").starts_with("{signed}\nPENDING +yard\n{added}\nOK ")
    change("SETBACK yard 450")
    expect send("ann", "PLACE +yard").starts_with("{signed}\n{added}\nOK ")
  })
}

test "a search is refused if its answer would show more land as worth less" {
  (commands, request, land) = each(
    ("UNSIGN yard", "PLACE +yard", "+yard"),
    ("SIGN yard", "PLACE -yard", "-yard"),
    ("UNSIGN yard", "CHOOSE 0 +yard", "+yard"),
  )
  with_server(() => {
    set_up(west_wind, "{wary_neighbor}\n{commands}")
    expect_withheld(request, land)
  })
}

test "a setback that was short when it was given is long once the home clearance is under it" {
  with_server(() => {
    // The home is on the yard's outline, and just 450 m from the farm's site.
    set_up(west_wind, "{wary_neighbor}\nHOMES 650,200")
    change("CLEARANCES 600 150 520\nSETBACK yard 550")
    change("CLEARANCES 450 150 520")
    expect_withheld("PLACE +yard", "+yard")
  })
}

test "a parcel that would lose energy isn't ranked or chosen, but the others are" {
  with_server(() => {
    set_up(west_wind, wary_neighbor)
    reply = send("ann", "COMPARE")
    expect lands_shown(reply) == Set.of(["signed", "+far"])
    expect besides_layouts(reply) == [
      "PENDING +yard",
      "PENDING +far,+yard",
      "WITHHELD +yard",
      "WITHHELD +far,+yard",
      "WORTH far gain=10000.0 added=1",
    ]
    _ = expect_choice(
      "CHOOSE 5",
      ["PENDING +yard", "WITHHELD +yard", "LEASE far price=5 adds=10000.0"],
      "cost=5 turbines=2 mwh=20000.0 gain=10000.0",
    )
  })
}

test "a loss that's under the margin is still withheld" {
  with_server(() => {
    set_up(westerly_prairie, """
      CLEARANCES 450 150 520
      WIND 270 0
      WIND 0 360 9:4000
      CAP 2
      PARCEL farm signed 0,0 400,0 400,1400 0,1400
      PARCEL yard unsigned 150,1600 250,1600 250,1800 150,1800
      HOMES 200,1700
      SETBACK yard 550
      """)
    expect figure(last_line(send("ann", "ESTIMATE +yard 200,200 200,1100")), "mwh=") == 19_735.2

    reply = send("ann", "COMPARE")
    expect lands_shown(reply) == Set.of(["signed"])
    expect besides_layouts(reply) == ["PENDING +yard", "WITHHELD +yard"]
    expect last_line(reply).starts_with("OK revision=13 signed=19770.7 margin=200.0 ")
  })
}

test "a parcel that adds more than its long setback takes is credited with the difference" {
  with_server(() => {
    set_up(west_wind, wary_neighbor)
    change("""
      REMOVE yard
      PARCEL yard unsigned 650,150 750,150 750,250 650,250 / 0,1000 400,1000 400,2600 0,2600
      PRICE yard 5
      SETBACK yard 501
      """)
    expect last_line(send("ann", "PLACE +yard"))
      .contains(" turbines=3 mwh=30000.0 lost=0.0 gain=20000.0 ")
    expect besides_layouts(send("ann", "COMPARE")) == [
      "PENDING +yard",
      "PENDING +far,+yard",
      "WORTH yard gain=20000.0 added=2",
      "WORTH far gain=10000.0 added=1",
    ]
    _ = expect_choice(
      "CHOOSE 5",
      ["LEASE yard price=5 adds=20000.0"],
      "cost=5 turbines=3 mwh=30000.0 gain=20000.0",
    )
  })
}

test "a strip that would lose energy alone is still useful together with another" {
  with_server(() => {
    set_up(west_wind, """
      PARCEL farm signed 0,0 400,0 400,400 0,400
      PARCEL a unsigned 650,150 750,150 750,250 650,250 / 0,1000 200,1000 200,2600 0,2600
      PARCEL b unsigned 200,1000 400,1000 400,2600 200,2600
      HOMES 700,200
      PRICE a 1
      PRICE b 1
      SETBACK a 501
      """)
    expect besides_layouts(send("ann", "COMPARE")) == [
      "PENDING +a",
      "PENDING +a,+b",
      "WITHHELD +a",
      "WORTH b gain=0.0 added=0",
      "TOGETHER a b gain=20000.0 added=2 extra=20000.0 only",
    ]
    _ = expect_choice(
      "CHOOSE 2",
      ["WITHHELD +a", "LEASE a price=1 adds=20000.0", "LEASE b price=1 adds=30000.0"],
      "cost=2 turbines=3 mwh=30000.0 gain=20000.0",
    )
  })
}

test "a pair gets no credit for making up what one of its parcels would lose" {
  with_server(() => {
    set_up(west_wind, "{wary_neighbor}\nCAP 1")
    reply = send("ann", "COMPARE")
    expect figure(line_for(reply, "LAYOUT +far,+yard"), "mwh=") == 10_000.0
    expect besides_layouts(reply)
      == ["PENDING +yard", "PENDING +far,+yard", "WITHHELD +yard", "WORTH far gain=0.0 added=0"]
  })
}
