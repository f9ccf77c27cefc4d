// Counts the lands of drawn studies on which the server places fewer turbines than fit.
import ../../../src/region { Region, RegionInputs }
import ../../../src/study { Choice, Name, Study }
import ../../../src/survey { Survey }
import ../client { Client, figure }
import ../drawn { draw, study_of }
import ./rival { Rival }

// The parcels to add for the signed land, for each unsigned parcel and for each pair.
fn additions(given: Study) -> List<List<Name>> {
  names = given.parcels.filter(parcel => not parcel.is_signed).map(parcel => parcel.name)
  var all: List<List<Name>> = [[]]
  for i, first in names {
    all.push([first])
    for second in names[i + 1..] { all.push([first, second]) }
  }

  all
}

fn turbines_on(reply: [Text], added: [Name]) -> F64 {
  land = if added.is_empty() { "signed" } else { added.map(name => "+{name}").join(",") }
  line = reply.last_where(each => each.starts_with("LAYOUT {land} ")) else panic("no {land}")
  figure(line, "turbines=")
}

// A land is short if COMPARE or PLACE ends with fewer turbines than the rival search fits. It's
// ahead if both end with more, which shows how far the rival can be trusted.
pub data Tally { lands: Int = 0, short: Int = 0, ahead: Int = 0 }

pub fn measure(edit server: Client, across: Int, studies: Int) -> Tally {
  var tally = Tally {}
  for seed in 0..studies {
    commands = draw(across, seed)
    server.open("drawn", commands)
    compared = server.ask("COMPARE")

    given = study_of(commands)
    ground = Survey(Region(RegionInputs.of(given)), given.pitch)
    var other = Rival { spacing: ground.area.clearances.turbine }
    for added in additions(given) {
      land = given.land_with(added.map(name => Choice { name, is_included: true }))
      fitted =
        other.fullest(ground.sites.filter(site => site.is_open(land)).map(site => site.point))
      choices = added.map(name => " +{name}").join("")

      // This panics unless the server approves the rival's layout.
      _ = server.ask("ESTIMATE{choices}{fitted.map(tower => " {tower}").join("")}")

      found = min(turbines_on(compared, added), turbines_on(server.ask("PLACE{choices}"), added))
      tally.lands += 1
      if found < F64(fitted.size) { tally.short += 1 }
      if found > F64(fitted.size) { tally.ahead += 1 }
    }

    _ = server.ask("DELETE drawn")
  }

  Console.print(
    "{across * across} parcels: {tally.short} of {tally.lands} lands are short, and {tally.ahead} ahead"
  )
  tally
}
