// COMPARE, which ranks parcels and names the pairs that are worth more together.
import tasks
import server/scenarios { kill, start }
import ../main { with_server }
import ../samples { rectangle }
import ./helpers/client { change, send, set_up, stream }
import ./helpers/farms { signed_strip, small_farm, westerly_prairie }
import ./helpers/replies { besides_layouts, last_line, up_to_shared }

with scenarios

// The two strips are each too narrow for the clearance. The verge is too, but it widens the signed
// land enough for a turbine to step almost out of a wake. By hand, at 300 m behind the other
// turbine and 100 m aside, w is 0.0429, and it loses 53.6 MWh in place of 555.5.
const neighborhood = """
  {signed_strip}
  {rectangle("verge", "unsigned", 0, 200, 700, 300)}
  {rectangle("far", "unsigned", 0, 1000, 200, 1200)}
  {rectangle("left", "unsigned", 0, 2000, 100, 2200)}
  {rectangle("right", "unsigned", 100, 2000, 200, 2200)}
  """

test "parcels are ranked, and two narrow strips are useful only together" {
  with_server(() => {
    set_up(samples.settings, neighborhood)
    reply = send("ann", "COMPARE")
    expect besides_layouts(reply) == [
      "WORTH far gain=1500.0 added=1",
      "WORTH verge gain=501.9 added=0",
      "WORTH left gain=0.0 added=0",
      "WORTH right gain=0.0 added=0",
      "TOGETHER left right gain=1500.0 added=1 extra=1500.0 only",
    ]
    expect last_line(reply).starts_with("OK revision=11 signed=2444.5 margin=30.0 ")
    expect reply.contains("LAYOUT +left,+right turbines=3 mwh=3944.5 lost=555.5 gain=1500.0 at ")

    expect send("ann", "SIGN left") == "OK revision=12"
    expect besides_layouts(send("ann", "COMPARE right")) == ["WORTH right gain=1500.0 added=1"]
    expect send("ann", "COMPARE left") == "ERR bad left is already signed"
    expect send("ann", "COMPARE nowhere") == "ERR missing there is no parcel named nowhere"
  })
}

test "two parcels that don't touch are useful only together, if each crowds out a signed site" {
  with_server(() => {
    set_up(samples.settings, """
      CLEARANCES 400 10 300
      {rectangle("middle", "signed", -20, -20, 20, 20)}
      {rectangle("north", "unsigned", -20, 180, 20, 220)}
      {rectangle("south", "unsigned", -20, -220, 20, -180)}
      """)
    expect besides_layouts(send("ann", "COMPARE")) == [
      "WORTH north gain=0.0 added=0",
      "WORTH south gain=0.0 added=0",
      "TOGETHER north south gain=1500.0 added=1 extra=1500.0 only",
    ]
  })
}

test "at the cap, a parcel is worth only the wake that it avoids" {
  with_server(() => {
    set_up(samples.settings, "{neighborhood}\nCAP 2")
    expect besides_layouts(send("ann", "COMPARE far")) == ["WORTH far gain=555.5 added=0"]
    expect besides_layouts(send("ann", "CAP 1\nCOMPARE far")) == ["WORTH far gain=0.0 added=0"]
  })
}

test "COMPARE refuses over 100 parcels or one that's named twice, and breaks a tie by name" {
  with_server(() => {
    set_up(westerly_prairie, small_farm)
    for i in 0..101 {
      change(rectangle("p{i}", "unsigned", 20 * i, 1000, 20 * i + 10, 1010))
    }

    expect send("ann", "COMPARE") == "ERR full name up to 100 parcels"
    expect send("ann", "COMPARE p7 p7") == "ERR bad p7 is named twice"
    expect besides_layouts(send("ann", "COMPARE p7 p10"))
      == ["WORTH p10 gain=0.0 added=0", "WORTH p7 gain=0.0 added=0"]
  })
}

test "clients that compare at once get the same answer as one that's alone" {
  with_server(() => {
    set_up(samples.settings, neighborhood)
    for i in 0..3 { expect send("client-{i}", "OPEN ridge") == "OK revision=11" }
    replies =
      simulate(only: [], () => tasks.map_index(3, i => stream("client-{i}", "COMPARE verge far")))

    kill()
    start([])
    expect send("alone", "OPEN ridge") == "OK revision=11"
    alone = up_to_shared(send("alone", "COMPARE verge far"))
    expect alone.contains("WORTH far")
    for reply in replies { expect up_to_shared(reply) == alone }
  })
}
