// A change that's confirmed survives a crash, a power loss or a bad disk.
import server/scenarios { power_loss, start }
import ../main { with_server }
import ./helpers/client { everything_saved, lines_shown, send }
import ./helpers/farms { defaults, every_setting }

with scenarios

// Sets or clears a parcel's PRICE or SETBACK, with a crash, a power loss or a disk fault at each
// step.
fn expect_to_outlast_faults(kind: Str) {
  (command, after) = each(("{kind} oak 6", "{kind} oak 6"), ("{kind} oak", ""))
  with_server(() => {
    expect send("writer", "OPEN ridge\nPARCEL oak signed 0,0 90,0 0,90\n{kind} oak 5")
      .ends_with("OK revision=3")
    reply = simulate(() => send("writer", command))

    shown = lines_shown("reader", kind).join("\n")
    expect shown == after or (shown == "{kind} oak 5" and not reply.starts_with("OK"))
  })
}

// This runs with a crash, a power loss or a disk fault at each step of the change.
test "whatever fails, a confirmed parcel is kept" {
  with_server(() => {
    expect send("writer", "OPEN ridge") == "OK revision=1"
    reply = simulate(() => send("writer", "PARCEL oak signed 0,0 90,0 0,90"))

    _ = send("reader", "OPEN ridge")
    shown = send("reader", "SHOW")
    was_saved = shown == "PARCEL oak signed 0,0 90,0 0,90\n{defaults}\nOK revision=2"
    expect was_saved or (shown == "{defaults}\nOK revision=1" and not reply.starts_with("OK"))
  })
}

// This runs each command with a crash, a power loss or a disk fault at each of its steps.
test "whatever fails, what's confirmed to be gone stays gone, and the rest is kept" {
  before = "STUDY marsh\n{defaults}\nSTUDY ridge\n{every_setting}"
  (command, after) = each(
    ("REMOVE oak", before.replace("PARCEL oak signed 0,0 900,0 0,900 / 10,10 10,20 20,10\n", "")),
    ("UNSIGN oak", before.replace("oak signed", "oak unsigned")),
    ("HOMES", before.replace("HOMES -5,70 800,800\n", "")),
    ("WIND 270 30", before.replace("WIND 270 30 6:2000 10:1000\n", "")),
    ("DELETE ridge", "STUDY marsh\n{defaults}"),
  )
  expect after != before

  with_server(() => {
    expect send("writer", "OPEN marsh\nOPEN ridge\n{every_setting}").ends_with("OK revision=11")
    reply = simulate(() => send("writer", command))

    shown = everything_saved("reader")
    expect shown == after or (shown == before and not reply.starts_with("OK"))

    // A later change mustn't be built on bytes that never reached the disk.
    expect send("later", "OPEN vale").starts_with("OK")
    power_loss()
    start([])
    expect everything_saved("last") == "{shown}\nSTUDY vale\n{defaults}"
  })
}

test "whatever fails, a price that's confirmed to be set or cleared stays so" {
  expect_to_outlast_faults("PRICE")
}

test "whatever fails, a setback that's confirmed to be set or cleared stays so" {
  expect_to_outlast_faults("SETBACK")
}
