// Compares as many parcels as COMPARE takes. Each of these searches is tiny, so the time goes on
// keeping track of their 5,050 lands, and that mustn't keep a STOP waiting.
import ./client { Client, confirm, start_server }

const settings = """
  CLEARANCES 450 200 520
  TURBINE 130 3:0:0.8 11:3400:0.6 25:3400:0.05
  WIND 0 0 8:4000
  CAP 100
  GRID 200
  """

fn rectangle(name: Str, status: Str, west: Int, south: Int, width: Int) -> Text {
  (east, north) = (west + width, south + 400)
  "PARCEL {name} {status} {west},{south} {east},{south} {east},{north} {west},{north}"
}

fn main() {
  (_server, port) = start_server()
  var manager = Client(port)
  for line in "OPEN wide\n{settings}".lines() { _ = manager.ask(line) }

  // Ten turbines need all 400 of these strips between them. Each square has room for one more.
  for i in 0..400 { _ = manager.ask(rectangle("s{i}", "signed", 15 * i, 0, 15)) }
  for i in 0..100 {
    _ = manager.ask(rectangle("u{i}", "unsigned", 1_000 * (i % 10), 1_000 * (1 + i / 10), 400))
  }

  manager.send("COMPARE")
  while not manager.next_line().starts_with("LAYOUT +u98,+u99 ") {}
  sent_at = Clock.monotonic()
  manager.send("STOP")
  while manager.next_line() != "OK" {}
  waited = Clock.monotonic() - sent_at
  confirm("STOP is answered within ten seconds, as it took {waited}", waited < 10s)
}
