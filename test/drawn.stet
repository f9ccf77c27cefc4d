// Draws studies of parcels that are about 805 m square, with about half of them signed and a cap
// that's out of reach. It counts the lands on which the server places fewer turbines than fit.
import random
import ../src/protocol
import ../src/region { Region, RegionInputs }
import ../src/study { Choice, Name, Study }
import ../src/survey { Survey }
import ./client { Client, figure }
import ./rival { Rival }

const prairie: Str = embed "prairie.txt"
const side = 805

// The commands for a study with this many parcels along each side.
pub fn draw(across: Int, seed: Int) -> List<Text> {
  var rng = random.stream(seed, across)
  corners = List.filled_by(across + 1, row => {
    List.filled_by(across + 1, column => {
      "{side * column + rng.between(-16, 16)},{side * row + rng.between(-16, 16)}"
    })
  })

  var commands = prairie.lines().map(line => Text(line))
  for row in 0..across {
    (south, north) = (corners[row], corners[row + 1])
    for i in 0..across {
      status = if rng.chance(0.55) { "signed" } else { "unsigned" }
      commands.push("PARCEL p{row}{i} {status} {south[i]} {south[i + 1]} {north[i + 1]} {north[i]}")
    }
  }

  homes = List.filled_by(rng.between(3, across * across / 3), _ => {
    "{rng.below(side * across)},{rng.below(side * across)}"
  })

  commands + ["HOMES {homes.join(" ")}"]
}

// Gives half of the study's parcels a setback, which is from 250 m to the longest.
pub fn draw_setbacks(commands: [Text], longest: Int, seed: Int) -> List<Text> {
  var rng = random.stream(seed, longest)
  names = study_of(commands).parcels.map(parcel => parcel.name)
  rng.sample(names, names.size / 2).map(name => "SETBACK {name} {rng.between(250, longest)}")
}

pub fn study_of(commands: [Text]) -> Study {
  var made = Study {}
  for line in commands {
    :change(change) = protocol.parse(line) else panic("that isn't a change")
    _ = made.apply(change)
  }

  made
}

// The parcels to add for the signed land, for each unsigned parcel and for each pair.
fn additions(given: Study) -> List<List<Name>> {
  names = given.parcels.filter(parcel => not parcel.is_signed).map(parcel => parcel.name)
  var all: List<List<Name>> = [[]]
  for i, first in names {
    all.push([first])
    for second in names[i + 1..] { all.push([first, second]) }
  }

  all
}

fn turbines_on(reply: [Text], added: [Name]) -> F64 {
  land = if added.is_empty() { "signed" } else { added.map(name => "+{name}").join(",") }
  line = reply.last_where(each => each.starts_with("LAYOUT {land} ")) else panic("no {land}")
  figure(line, "turbines=")
}

// A land is short if COMPARE or PLACE ends with fewer turbines than the rival search fits. It's
// ahead if both end with more, which shows how far the rival can be trusted.
pub data Tally { lands: Int = 0, short: Int = 0, ahead: Int = 0 }

pub fn measure(edit server: Client, across: Int, studies: Int) -> Tally {
  var tally = Tally {}
  for seed in 0..studies {
    commands = draw(across, seed)
    for command in ["OPEN drawn"] + commands { _ = server.ask(command) }
    compared = server.ask("COMPARE")

    given = study_of(commands)
    ground = Survey(Region(RegionInputs.of(given)), given.pitch)
    var other = Rival { spacing: ground.area.clearances.turbine }
    for added in additions(given) {
      land = given.land_with(added.map(name => Choice { name, is_included: true }))
      fitted =
        other.fullest(ground.sites.filter(site => site.is_open(land)).map(site => site.point))
      choices = added.map(name => " +{name}").join("")

      // This panics unless the server approves the rival's layout.
      _ = server.ask("ESTIMATE{choices}{fitted.map(tower => " {tower}").join("")}")

      found = min(turbines_on(compared, added), turbines_on(server.ask("PLACE{choices}"), added))
      tally.lands += 1
      if found < F64(fitted.size) { tally.short += 1 }
      if found > F64(fitted.size) { tally.ahead += 1 }
    }

    _ = server.ask("DELETE drawn")
  }

  Console.print(
    "{across * across} parcels: {tally.short} of {tally.lands} lands are short, and {tally.ahead} ahead"
  )
  tally
}
