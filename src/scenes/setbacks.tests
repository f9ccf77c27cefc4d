// Setbacks that are shorter than the home clearance, and so make room.
import server/scenarios { kill, start }
import ../main { with_server }
import ./helpers/client { change, expect_choice, is_refused, placed, race, send, set_up }
import ./helpers/farms { neighbors, west_wind }
import ./helpers/replies { besides_layouts, last_line, line_for }

with scenarios

const homestead = """
  PARCEL farm signed 0,0 400,0 400,600 0,600
  HOMES 200,50
  """

test "an estimate keeps a setback in place of the home clearance, where its parcel is included" {
  with_server(() => {
    set_up(west_wind, neighbors)
    expect is_refused("ESTIMATE 200,200", "illegal")
    expect last_line(send("ann", "ESTIMATE +yard 200,200"))
      == "OK revision=10 turbines=1 mwh=10000.0 lost=0.0"

    change("DELETE ridge")
    set_up(west_wind, homestead)
    expect is_refused("ESTIMATE 200,400", "illegal")
    change("SETBACK farm 350\nESTIMATE 200,400")
    expect is_refused("ESTIMATE 200,399", "illegal")
  })
}

test "a setback makes room near the owner's own home" {
  with_server(() => {
    set_up(west_wind, homestead)
    expect placed("PLACE") == 0.0
    expect line_for(send("ann", "SETBACK farm 350\nPLACE"), "LAYOUT")
      == "LAYOUT signed turbines=1 mwh=10000.0 lost=0.0 gain=0.0 at 200,400"
    expect placed("SETBACK farm 351\nPLACE") == 0.0
    expect placed("SETBACK farm 350\nSETBACK farm\nPLACE") == 0.0
  })
}

test "a parcel is worth leasing for its home alone" {
  with_server(() => {
    set_up(west_wind, neighbors)
    expect placed("PLACE") == 0.0
    expect last_line(send("ann", "PLACE +yard"))
      .starts_with("OK revision=10 turbines=1 mwh=10000.0 lost=0.0 gain=10000.0 ")
    expect besides_layouts(send("ann", "COMPARE")) == ["WORTH yard gain=10000.0 added=1"]
    _ = expect_choice(
      "CHOOSE 5",
      ["LEASE yard price=5 adds=10000.0"],
      "cost=5 turbines=1 mwh=10000.0 gain=10000.0",
    )
    _ = expect_choice("CHOOSE 4", [], "cost=0 turbines=0 mwh=0.0 gain=0.0")

    expect besides_layouts(send("ann", "SETBACK yard\nSETBACK farm 300\nCOMPARE"))
      == ["WORTH yard gain=0.0 added=0"]
  })
}

test "two neighbors' homes are useful only together, and a home on no parcel keeps the clearance" {
  with_server(() => {
    set_up(west_wind, """
      {neighbors}
      PARCEL barn unsigned -200,150 -100,150 -100,250 -200,250
      HOMES 550,200 -150,200
      SETBACK barn 300
      """)
    expect besides_layouts(send("ann", "COMPARE")) == [
      "WORTH barn gain=0.0 added=0",
      "WORTH yard gain=0.0 added=0",
      "TOGETHER barn yard gain=10000.0 added=1 extra=10000.0 only",
    ]
    expect placed("HOMES 550,200 -150,200 200,600\nPLACE +barn +yard") == 0.0
  })
}

test "a home on a border needs both parcels' setbacks" {
  with_server(() => {
    set_up(west_wind, """
      PARCEL farm signed 0,0 400,0 400,400 0,400
      PARCEL yard unsigned 500,150 550,150 550,250 500,250
      PARCEL lane unsigned 550,150 600,150 600,250 550,250
      HOMES 550,200
      SETBACK yard 300
      SETBACK lane 300
      """)
    expect placed("PLACE +yard") == 0.0 and placed("PLACE +lane") == 0.0
    expect placed("PLACE +lane +yard") == 1.0
    expect placed("SETBACK lane 400\nPLACE +lane +yard") == 0.0
    expect placed("SETBACK lane\nPLACE +lane +yard") == 0.0
  })
}

test "a search uses the setbacks that were kept" {
  with_server(() => {
    expect not send("earlier", "OPEN ridge\n{west_wind}\n{neighbors}\nSETBACK farm 400")
      .contains("ERR")
    kill()
    start([])
    expect placed("OPEN ridge\nSIGN yard\nPLACE") == 1.0
    expect besides_layouts(send("ann", "UNSIGN yard\nCOMPARE"))
      == ["WORTH yard gain=10000.0 added=1"]
    expect placed("REMOVE yard\n{neighbors.lines()[1]}\nPLACE +yard") == 0.0
  })
}

test "a search keeps to the setbacks that it began with, while another client clears one" {
  with_server(() => {
    set_up(west_wind, neighbors)
    expect send("bo", "OPEN ridge") == "OK revision=10"
    (reply, _) = race("PLACE +yard", "SETBACK yard")

    last = last_line(reply)
    expect last.starts_with("OK revision=10 turbines=1 ")
      or (last.starts_with("OK revision=11 turbines=0 ") and not last.contains("stale"))
  })
}
