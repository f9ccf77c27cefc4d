// A scene runs the real main on a simulated network, disk and clock. Those here are about
// connections and lines, and scenes/ has the rest, by subject.
import server/scenarios { checkpoint, send_sigterm, write_bytes }
import ./scenes/helpers/client { send, set_up }
import ./scenes/helpers/farms { westerly_prairie }

with scenarios

pub fn with_server(scenario: fn()) {
  scenarios.run(main, settings: ["--listen", "127.0.0.1:8090"], scenario)
}

test "a line that isn't a command closes the connection, but a bad argument doesn't" {
  with_server(() => {
    expect send("ann", "OPEN\n\nSTUDIES") == "ERR bad write OPEN study\nOK"

    reply = write_bytes("ann", "HELLO\nOPEN ridge\n", 1s)
    expect reply.bytes() == "ERR unknown that is not a command\n"
    expect reply.is_closed()
    expect send("bo", "STUDIES") == "OK"
  })
}

test "a shutdown doesn't wait for an idle client" {
  with_server(() => {
    expect send("ann", "STUDIES") == "OK"
    since = checkpoint()
    send_sigterm()
    expect since.exit_codes() == [0]
    expect checkpoint().at - since.at < 1000
  })
}

test "lines from a Windows file are understood, and so is a closed ring that runs clockwise" {
  with_server(() => {
    set_up(westerly_prairie, "")
    expect send("ann", "PARCEL farm signed 0,0 0,400 400,400 400,0 0,0\r\nSHOW\r")
      .starts_with("OK revision=6\nPARCEL farm signed 0,0 400,0 400,400 0,400\n")
  })
}

test "a line can have 256 KiB, and a longer one closes the connection" {
  with_server(() => {
    set_up(westerly_prairie, "")
    expect send("ann", "CAP 7".pad_end(262_144)) == "OK revision=6"

    reply = write_bytes("ann", "{"CAP 8".pad_end(262_145)}\n", 10s)
    expect reply.bytes() == "ERR full a line can have 262144 bytes\n"
    expect reply.is_closed()
    expect send("bo", "OPEN ridge\nSHOW").contains("\nCAP 7\n")
  })
}
