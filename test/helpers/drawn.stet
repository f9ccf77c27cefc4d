// Draws studies of parcels that are about 805 m square, with about half of them signed and a cap
// that's out of reach. They have the broad rose, and the other settings in prairie.txt.
import random
import ../../src/protocol
import ../../src/study { Study }

const prairie: Str = embed "prairie.txt"
const side = 805

// The commands for a study with this many parcels along each side.
pub fn draw(across: Int, seed: Int) -> List<Text> {
  var rng = random.stream(seed, across)
  corners = List.filled_by(across + 1, row => {
    List.filled_by(across + 1, column => {
      "{side * column + rng.between(-16, 16)},{side * row + rng.between(-16, 16)}"
    })
  })

  var commands = prairie.lines().map(line => Text(line))
  for row in 0..across {
    (south, north) = (corners[row], corners[row + 1])
    for i in 0..across {
      status = if rng.chance(0.55) { "signed" } else { "unsigned" }
      commands.push("PARCEL p{row}{i} {status} {south[i]} {south[i + 1]} {north[i + 1]} {north[i]}")
    }
  }

  homes = List.filled_by(rng.between(3, across * across / 3), _ => {
    "{rng.below(side * across)},{rng.below(side * across)}"
  })

  commands + ["HOMES {homes.join(" ")}"]
}

// Gives half of the study's parcels a setback, which is from 250 m to the longest.
pub fn draw_setbacks(commands: [Text], longest: Int, seed: Int) -> List<Text> {
  var rng = random.stream(seed, longest)
  names = study_of(commands).parcels.map(parcel => parcel.name)
  rng.sample(names, names.size / 2).map(name => "SETBACK {name} {rng.between(250, longest)}")
}

pub fn study_of(commands: [Text]) -> Study {
  var made = Study {}
  for line in commands {
    :change(change) = protocol.parse(line) else panic("that isn't a change")
    _ = made.apply(change)
  }

  made
}
