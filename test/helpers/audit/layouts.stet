// Checks the layouts in a reply, as a client could. More land is never shown as worth less, and
// land gets credit only for a layout that the server refuses without it. The other files here check
// each search's figures against those layouts.
import ../../../src/decimals { Tenths }
import ../client { Client, confirm }
import ../drawn

// The names of the parcels that a trial includes.
type Land = Set<Text>

// The open study's parcels.
pub data Parcels { signed: List<Text>, unsigned: List<Text> }

pub fn open_study(edit server: Client, commands: [Text]) -> Parcels {
  server.open("drawn", commands)
  all = drawn.study_of(commands).parcels
  Parcels {
    signed: all.filter(parcel => parcel.is_signed).map(parcel => parcel.name),
    unsigned: all.filter(parcel => not parcel.is_signed).map(parcel => parcel.name),
  }
}

// Reads land that's written as "signed" or as "+oak,-elm".
fn Parcels.land(self, changes: Str) -> Land {
  var land = Set.of(@signed)
  for change in changes.split(',') {
    if change.strip_prefix("+") is some(name) { land.add(name) }
    if change.strip_prefix("-") is some(name) { land.swap_remove(name) }
  }

  land
}

// Returns a figure in tenths, so that it's exact.
pub fn tenths(line: Str, label: Str) -> Int {
  line.words().filter_map(word => Tenths.read(try word.strip_prefix(label))?.units).first()
    else panic("no {label} in {line}")
}

// Each figure is rounded by itself, so one that's worked out from others can be off by half a tenth
// for each of them, and for itself.
pub fn agrees(shown: Int, terms: [Int]) -> Bool {
  2 * (shown - terms.sum()).abs() <= terms.size + 1
}

// ## Layouts

pub data Sent { energy: Int, count: Int, positions: Text }

// The last layout that a reply gave for each land.
pub type Layouts = Map<Text, Sent>

pub fn last_layouts(reply: [Text]) -> Layouts {
  var layouts = Layouts()
  for line in reply {
    ["LAYOUT", land, ..] = line.words().list() else continue
    positions = line.cut_text(" at").1 else panic("no positions in {line}")
    sent = Sent { energy: tenths(line, "mwh="), count: positions.words().count(), positions }
    confirm("{line} counts its turbines", tenths(line, "turbines=") == 10 * sent.count)
    if layouts.get(land) is some(earlier) {
      confirm("{line} is no worse than the one before", sent.energy >= earlier.energy)
    }

    layouts[land] = sent
  }

  layouts
}

// Returns the energy that the server gives those turbines on that land, or none if it refuses them.
pub fn estimate(edit server: Client, land: Str, sent: Sent) -> Int? {
  server.send("ESTIMATE {land.trim_prefix("signed").replace(",", " ")}{sent.positions}")
  loop {
    line = server.next_line()
    if line.starts_with("OK") { return tenths(line, "mwh=") }
    if line.starts_with("ERR illegal") { return none }
    confirm("{line} is part of an estimate", line.starts_with("AT "))
  }
}

pub fn check_layouts(edit server: Client, parcels: Parcels, layouts: Layouts) {
  for more, larger in layouts {
    confirm("{more} is allowed", estimate(edit server, more, larger) == larger.energy)
    for less, smaller in layouts {
      if not parcels.land(more).has_all(parcels.land(less)) { continue }
      confirm("{more} is worth as much as {less}", larger.energy >= smaller.energy)
      if larger.energy > smaller.energy {
        confirm("{more} needs more than {less}", estimate(edit server, less, larger) is none)
      }
    }
  }
}

pub fn sent_for(layouts: Layouts, land: Str) -> Sent { layouts.get(land) else panic("no {land}") }
