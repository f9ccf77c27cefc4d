// These tests run the real main on a simulated network, disk and clock.
import server/scenarios { checkpoint, power_loss, send_sigterm, start, write_bytes }

with scenarios

fn with_server(scenario: fn()) {
  scenarios.run(main, settings: ["--listen", "127.0.0.1:8090"], scenario)
}

// Sends a request on the named connection, which stays open. Returns the reply, which is empty if
// there wasn't one.
fn send(connection: Str, request: Str) -> Text {
  write_bytes(connection, "{request}\n", 10s).bytes().utf8_lossy().trim_end()
}

test "studies are opened, listed and deleted, and survive a power failure" {
  with_server(() => {
    expect send("ann", "OPEN ridge") == "OK revision=1"
    expect send("ann", "OPEN marsh") == "OK revision=2"
    expect send("bo", "OPEN ridge") == "OK revision=1"
    expect send("bo", "DELETE ridge") == "OK"
    expect send("bo", "DELETE ridge") == "ERR missing there is no study named ridge"

    power_loss()
    start([])
    expect send("later", "STUDIES") == "STUDY marsh\nOK"
    expect send("later", "OPEN ridge") == "OK revision=3"
  })
}

test "a line that isn't a command closes the connection, but a bad argument doesn't" {
  with_server(() => {
    expect send("ann", "OPEN\n\nSTUDIES") == "ERR bad write OPEN study\nOK"

    reply = write_bytes("ann", "HELLO\nOPEN ridge\n", 1s)
    expect reply.bytes() == "ERR unknown that is not a command\n"
    expect reply.is_closed()
    expect send("bo", "STUDIES") == "OK"
  })
}

test "a shutdown doesn't wait for an idle client" {
  with_server(() => {
    expect send("ann", "STUDIES") == "OK"
    since = checkpoint()
    send_sigterm()
    expect since.exit_codes() == [0]
    expect checkpoint().at - since.at < 1000
  })
}
