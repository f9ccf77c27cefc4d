// A search whose layouts all have to wait still shows that it's under way, and ends when its client
// has gone. A client that has only closed its sending side gets its whole reply.
import exec
import io
import net
import tasks
import ./helpers/client { Client, confirm, start_server }

const settings = """
  CLEARANCES 450 200 520
  TURBINE 130 3:0:0.8 5:400:0.8 7:1200:0.8 9:2500:0.78 11:3400:0.6 15:3400:0.22 25:3400:0.05
  CAP 100
  WIND 0 360 9:4000
  """

// Eleven by eleven squares, each with a home and a long setback.
fn load(edit manager: Client) {
  manager.open("chessboard", [settings])
  var homes = "HOMES"
  for i in 0..121 {
    (west, south) = (805 * (i % 11), 805 * (i / 11))
    (east, north) = (west + 805, south + 805)
    status = if i % 2 == 0 { "signed" } else { "unsigned" }
    _ = manager.ask(
      "PARCEL p{i} {status} {west},{south} {east},{south} {east},{north} {west},{north}"
    )
    _ = manager.ask("SETBACK p{i} 451")
    homes.add(" {west + 10},{south + 10}")
  }

  _ = manager.ask(homes)
}

fn compare_and_leave(port: net.Port) {
  var manager = Client(port), line = ""
  load(edit manager)
  manager.send("COMPARE")
  began = Clock.monotonic()
  while not line.starts_with("PENDING ") or Clock.monotonic() - began < 10s {
    line = manager.next_line()
    confirm(
      "{line} may come now",
      line.starts_with("LAYOUT signed ") or line.starts_with("PENDING "),
    )
  }
}

// The CPU time that the server has used, in hundredths of a second.
fn ticks_used(server: exec.Child) -> Int {
  figures = io.read("/proc/{Exec.pid(server)}/stat").cut_last(')').1 else panic("no figures")
  figures.words().list()[11..13].sum(word => word.to_int() else panic("not a time"))
}

fn place_after_closing_the_sending_side(port: net.Port) {
  var manager = Client(port)
  manager.open("chessboard")
  manager.send("PLACE +p1")
  Net.shutdown(manager.socket)
  reply = manager.reply()
  confirm("the land is pending", reply.has("PENDING +p1"))
  confirm("its layout follows", reply[reply.size - 2].starts_with("LAYOUT +p1 "))
}

fn main() {
  (server, port) = start_server()
  compare_and_leave(port)
  _ = tasks.sleep(10s)
  before = ticks_used(server)
  _ = tasks.sleep(2s)
  confirm("the server is idle", ticks_used(server) - before < 10)

  place_after_closing_the_sending_side(port)
}
