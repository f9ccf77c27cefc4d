// PLACE, and what it has in common with the other searches.
import server/scenarios
import ../main { with_server }
import ../samples { rectangle }
import ./helpers/client { race, send, set_up }
import ./helpers/farms { signed_strip, small_farm, westerly_prairie }
import ./helpers/replies { last_line }

with scenarios

test "a trial streams its layouts and its gain, and reuses another client's work" {
  with_server(() => {
    set_up(samples.settings, "{signed_strip}\n{rectangle("far", "unsigned", 0, 1000, 200, 1200)}")
    expect send("ann", "PLACE") == """
      LAYOUT signed turbines=2 mwh=2444.5 lost=555.5 gain=0.0 at 100,100 600,100
      OK revision=8 turbines=2 mwh=2444.5 lost=555.5 gain=0.0 stages=13 shared=0
      """
    expect send("bo", "OPEN ridge\nPLACE +far") == """
      OK revision=8
      LAYOUT signed turbines=2 mwh=2444.5 lost=555.5 gain=0.0 at 100,100 600,100
      LAYOUT +far turbines=3 mwh=3944.5 lost=555.5 gain=1500.0 at 100,100 600,100 100,1100
      OK revision=8 turbines=3 mwh=3944.5 lost=555.5 gain=1500.0 stages=39 shared=13
      """
    expect last_line(send("ann", "PLACE -home +far"))
      .starts_with("OK revision=8 turbines=1 mwh=1500.0 lost=0.0 gain=-944.5 ")
  })
}

test "with nothing to add, a search sends only the signed land's layout" {
  with_server(() => {
    set_up(westerly_prairie, small_farm)
    for request in ["COMPARE", "CHOOSE 0", "PLACE +farm"] {
      [layout, last] = send("ann", request).lines() else panic("there should be two lines")
      expect layout == "LAYOUT signed turbines=1 mwh=10000.0 lost=0.0 gain=0.0 at 200,200"
      expect last.starts_with("OK ")
    }
  })
}

test "STOP ends the search before it, but another command waits its turn" {
  with_server(() => {
    set_up(samples.settings, signed_strip)
    expect send("ann", "PLACE\nSTOP") == "ERR stopped you sent STOP\nOK"
    expect send("ann", "PLACE\nSTUDIES\nSTOP").ends_with("shared=0\nSTUDY ridge\nOK\nOK")
  })
}

test "a search keeps to the study that it began with, while another client removes a parcel" {
  with_server(() => {
    set_up(samples.settings, "{signed_strip}\n{rectangle("far", "signed", 0, 1000, 200, 1200)}")
    expect send("bo", "OPEN ridge") == "OK revision=8"
    (placed, removed) = race("PLACE", "REMOVE far")

    expect removed == "OK revision=9"
    if last_line(placed).starts_with("OK revision=8 ") {
      expect last_line(placed).contains("turbines=3")
    } else {
      expect last_line(placed).starts_with("OK revision=9 turbines=2")
      expect not placed.contains("100,1100") and not placed.contains("stale")
    }
  })
}
