// The largest study that the size limits allow, for the scripts.
import ./client { Client, confirm, figure }

// A rectangle of 800 by 1,000 m, with ten corners along each side.
fn parcel(column: Int, row: Int) -> Text {
  (x, y) = (800 * column, 1_000 * row)
  corners = List.filled_by(10, i => "{x + 80 * i},{y}")
    + List.filled_by(10, i => "{x + 800},{y + 100 * i}")
    + List.filled_by(10, i => "{x + 800 - 80 * i},{y + 1_000}")
    + List.filled_by(10, i => "{x},{y + 1_000 - 100 * i}")
  status = if (column + row) % 5 == 0 { "unsigned" } else { "signed" }
  "PARCEL p{column}-{row} {status} {corners.join(" ")}"
}

pub fn load(edit client: Client) {
  curve = List.filled_by(200, i => "{3 + i / 10}.{i % 10}:{min(40 * i, 3_400)}:0.8")
  hours = List.filled_by(100, i => "{i / 4}.{i % 4 * 25}:1.2")
  homes = List.filled_by(10_000, i => "{i * 7_919 % 20_000},{i * 2}")
  client.open("largest", [
    "CLEARANCES 30 100 390",
    "CAP 500",
    "HOMES {homes.join(" ")}",
    "TURBINE 130 {curve.join(" ")}",
  ])
  client.give(List.filled_by(72, i => "WIND {5 * i} 5 {hours.join(" ")}"))
  client.give(List.filled_by(500, i => parcel(i % 25, i / 25)))

  client.send(parcel(25, 0))
  _ = client.reply("ERR full")
}

// A whole search of it takes about a minute, so this one is stopped after its first layout.
pub fn search(edit client: Client, setbacks: Int) {
  client.send("COMPARE")
  first = client.next_line()
  confirm("the farm is filled to its cap", first.starts_with("LAYOUT signed turbines=500 "))
  client.send("STOP")
  _ = client.reply("ERR stopped you sent STOP")
  _ = client.reply("OK")

  estimate = client.ask("ESTIMATE {first.cut_text(" at ").1 else panic("no positions")}")
  confirm("an estimate agrees", figure(estimate[500], "mwh=") == figure(first, "mwh="))
  confirm("all of the study is shown", client.ask("SHOW").size == 579 + setbacks)
}
