// ESTIMATE, which checks a client's own layout and works out its energy.
import server/scenarios
import ../main { with_server }
import ../samples { rectangle }
import ./helpers/client { send, set_up }
import ./helpers/farms { small_farm, westerly_prairie }
import ./helpers/replies { figure }

with scenarios

test "an estimate gives each turbine's energy and loss, if the layout keeps the rules" {
  with_server(() => {
    set_up(samples.settings, """
      {rectangle("a", "signed", -600, 0, 0, 200)}
      {rectangle("b", "unsigned", 0, 0, 600, 200)}
      """)
    expect send("ann", "ESTIMATE +b -500,100 500,100") == """
      AT -500,100 mwh=1500.0 lost=0.0
      AT 500,100 mwh=1187.5 lost=312.5
      OK revision=8 turbines=2 mwh=2687.5 lost=312.5
      """
    expect send("ann", "ESTIMATE 500,100") == "ERR illegal 500,100 is not on included land"
    expect send("ann", "ESTIMATE -a +b 0,100") == "ERR illegal 0,100 is too near unleased land"
    expect send("ann", "ESTIMATE +c") == "ERR missing there is no parcel named c"
    expect send("ann", "ESTIMATE +b -b") == "ERR bad b is named twice"
  })
}

test "from any point of the compass, only the turbine that the wind reaches second loses" {
  (direction, upwind) = each(
    (0, "0,400"),
    (45, "300,300"),
    (90, "400,0"),
    (135, "300,-300"),
    (180, "0,-400"),
    (225, "-300,-300"),
    (270, "-400,0"),
    (315, "-300,300"),
  )
  width = each(0, 30)
  with_server(() => {
    set_up(samples.settings, """
      {rectangle("a", "signed", -600, -600, 600, 600)}
      WIND 270 0
      WIND {direction} {width} 10:1000
      """)
    [behind, ahead, _] = send("ann", "ESTIMATE 0,0 {upwind}").lines() else panic("no estimate")
    expect ahead == "AT {upwind} mwh=1500.0 lost=0.0"
    expect behind.starts_with("AT 0,0 ") and figure(behind, "lost=") > 100.0
  })
}

test "nothing is estimated from a study that's incomplete, or whose rotors could touch" {
  with_server(() => {
    expect send("ann", "OPEN ridge\nESTIMATE").ends_with("ERR unready the study has no CLEARANCES")
    set_up(samples.settings, "CLEARANCES 400 100 99")
    expect send("ann", "ESTIMATE").starts_with("ERR unready rotors could touch")
    expect send("ann", "WIND 270 0\nESTIMATE").ends_with("ERR unready the study has no WIND")
  })
}

test "a wake can help, where the power curve falls in high wind" {
  with_server(() => {
    set_up(westerly_prairie, """
      TURBINE 130 3:0:0.8 11:3400:0.6 20:3400:0.3 28:500:0.2
      WIND 270 0 26:1000
      PARCEL farm signed 0,0 1000,0 1000,400 0,400
      """)
    expect send("ann", "ESTIMATE 200,200 800,200") == """
      AT 200,200 mwh=1225.0 lost=0.0
      AT 800,200 mwh=1618.8 lost=-393.8
      OK revision=8 turbines=2 mwh=2843.8 lost=-393.8
      """
  })
}

test "a cap of none allows only an empty layout" {
  with_server(() => {
    set_up(westerly_prairie, "{small_farm}\nCAP 0")
    expect send("ann", "ESTIMATE") == "OK revision=7 turbines=0 mwh=0.0 lost=0.0"
    expect send("ann", "ESTIMATE 200,200") == "ERR illegal the cap is 0 turbines"
  })
}
