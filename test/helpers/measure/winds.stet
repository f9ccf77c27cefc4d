// Draws small farms in a prevailing wind, and judges the layout that COMPARE finds for each parcel
// by what PLACE finds once the parcel is signed.
import net
import random
import tasks
import ../client { Client, figure }
import ../drawn

const max_turbines = 30.0
const prevailing_hours = [80, 80, 80, 150, 80, 80, 100, 150, 500, 2200, 500, 150]

pub type Shape = quarters | rectangles
pub type Wind = one_sector | two_sectors | full_rose | one_direction

// Half of the narrow winds blow along the grid's rows, where turbines line up most readily.
fn draw_wind(wind: Wind, edit rng: random.Rng) -> List<Text> {
  from = if rng.chance(0.5) { 270 } else { rng.below(360) }
  match wind {
    :one_sector => ["WIND {from} 30 9:4000"]
    :two_sectors => ["WIND {from} 30 9:2500", "WIND {(from + 180) % 360} 30 9:1500"]
    :full_rose => List.filled_by(12, i => {
      "WIND {30 * i} 30 7:{prevailing_hours[i]} 10:{prevailing_hours[i]}"
    })
    :one_direction => ["WIND {from} 0 9:4000"]
  }
}

// A signed rectangle, with a strip along each of two sides.
fn draw_rectangles(edit rng: random.Rng) -> List<Text> {
  (x, y) = (100 * rng.between(10, 26), 100 * rng.between(10, 26))
  (east, north) = (x + 100 * rng.between(3, 8), y + 100 * rng.between(3, 8))
  [
    "PARCEL farm signed 0,0 {x},0 {x},{y} 0,{y}",
    "PARCEL north unsigned 0,{y} {x},{y} {x},{north} 0,{north}",
    "PARCEL east unsigned {x},0 {east},0 {east},{y} {x},{y}",
  ]
}

fn draw(shape: Shape, wind: Wind, seed: Int) -> List<Text> {
  var rng = random.stream(seed, 200 + Int(wind))
  commands = drawn.draw(3 + seed % 3, seed).filter(line => {
    is_land = line.starts_with("PARCEL") or line.starts_with("HOMES")
    not line.starts_with("WIND") and (shape is :quarters or not is_land)
  })

  commands
    + draw_wind(wind, edit rng)
    + if shape is :quarters { [] } else { draw_rectangles(edit rng) }
}

// The same farm in the same wind, turned half around. It has the same layouts, but the server comes
// to its sites in the opposite order, and so has other luck.
fn turned(command: Str) -> Text {
  var words = command.words().map(word => match word.split(',').filter_map(part => part.to_int()) {
    [x, y] => "{-x},{-y}"
    else => Text(word)
  })

  if words[0] == "WIND" {
    words[1] = "{((words[1].to_int() else panic("no direction")) + 180) % 360}"
  }

  words.join(" ")
}

// A parcel is low if it's over a quarter of a lone turbine's energy below PLACE. It's short if it
// has fewer turbines and less energy than PLACE finds, on the farm as it is or turned.
pub data Tally { parcels: Int = 0, low: Int = 0, short: Int = 0, worst: F64 = 0.0 }

fn Tally.count(edit self, compared: Str, placed: Str, placed_turned: Str) {
  (turbines, energy) = (figure(placed, "turbines="), figure(placed, "mwh="))
  if turbines == 0.0 or turbines > max_turbines { return }
  behind = (energy - figure(compared, "mwh=")) / ((energy + figure(placed, "lost=")) / turbines)
  is_short = [placed, placed_turned].any(other => {
    ["turbines=", "mwh="].all(label => figure(compared, label) < figure(other, label))
  })

  @parcels += 1
  @low += Int(behind > 0.25)
  @short += Int(is_short)
  @worst = max(@worst, behind)
}

fn place_signed(edit server: Client, parcel: Str) -> Text {
  _ = server.ask("SIGN {parcel}")
  last = server.ask_for_ok("PLACE")
  _ = server.ask("UNSIGN {parcel}")
  last
}

// Returns COMPARE's last layout for each parcel, and the last lines of the two PLACEs.
fn search(port: net.Port, name: Str, commands: [Text]) -> List<(Text, Text, Text)> {
  var server = Client(port), other = Client(port)
  server.open(name, commands)
  other.open("{name}-turned", commands.map(command => turned(command)))
  reply = server.ask("COMPARE")
  found = drawn.study_of(commands).parcels.filter(parcel => not parcel.is_signed).map(parcel => {
    compared =
      reply.last_where(line => line.starts_with("LAYOUT +{parcel.name} ")) else panic("no layout")
    (compared, place_signed(edit server, parcel.name), place_signed(edit other, parcel.name))
  })

  for study in [name, "{name}-turned"] { _ = server.ask("DELETE {study}") }
  found
}

pub fn measure(port: net.Port, shape: Shape, wind: Wind, studies: Size) -> Tally {
  found = tasks.map(List.filled_by(studies, seed => seed), max_tasks: 3, seed => {
    search(port, "windy-{seed}", draw(shape, wind, seed))
  })

  var tally = Tally {}
  for (compared, placed, placed_turned) in found.flatten() {
    tally.count(compared, placed, placed_turned)
  }

  Console.print(
    "{shape.name}, {wind.name}: of {tally.parcels} parcels, {tally.short} are short, and {tally.low} low by up to {tally.worst.to_fixed(2)}"
  )
  tally
}
