// A complete study, made ready for judging layouts. It doesn't say which parcels are signed, so one
// Region serves every trial, and signing a parcel doesn't change it.
import bytes { Bytes }
import ./geometry { Point, Segment }
import ./outline { Outline }
import ./refusal { Refusal }
import ./study { Cap, Clearances, Study }
import ./turbine { Turbine }
import ./wakes { Decay, Wakes }
import ./wind { Rose }

// All that a Region is made from.
pub data Terms {
  outlines: List<Outline>,
  homes: List<Point>,
  clearances: Clearances,
  cap: Cap,
  turbine: Turbine,
  rose: Rose,
  decay: Decay,
}

pub Terms is Bytes

pub fn Terms.of(given: Study) -> Terms {
  clearances = given.clearances else fail lacks("CLEARANCES")
  model = given.turbine else fail lacks("TURBINE")
  if given.rose.sectors.is_empty() { fail lacks("WIND") }
  cap = given.cap else fail lacks("CAP")
  if clearances.turbine < model.diameter {
    fail Refusal(:unready, "rotors could touch, as the turbine clearance is under their diameter")
  }

  outlines = given.parcels.map(parcel => parcel.outline)
  Terms {
    outlines,
    homes: given.homes,
    clearances,
    cap,
    turbine: model,
    rose: given.rose,
    decay: given.decay,
  }
}

fn lacks(command: Str) -> Refusal { Refusal(:unready, "the study has no {command}") }

// A parcel's ground. Its frontier is the parts of its outline that have no parcel across them, so
// that what's there is unleased in every trial.
pub data Tract { outline: Outline, frontier: List<Segment> }

// The tracts are in the order of the study's parcels.
pub data Region {
  tracts: List<Tract>,
  homes: List<Point>,
  clearances: Clearances,
  cap: Cap,
  wakes: Wakes,
}

pub fn Region.new(terms: Terms) -> Region {
  Region {
    tracts: find_frontiers(terms.outlines),
    homes: terms.homes,
    clearances: terms.clearances,
    cap: terms.cap,
    wakes: Wakes(terms.turbine, terms.rose, terms.decay),
  }
}

pub fn Region.approximate_bytes(self) -> Int {
  segments = @tracts.sum(tract => tract.outline.edges.size + tract.frontier.size)
  32 * segments + 16 * @homes.size + @wakes.approximate_bytes()
}

// Once each edge is cut at its neighbors' corners, a shared border is the same piece in both
// parcels, going opposite ways.
fn find_frontiers(outlines: [Outline]) -> List<Tract> {
  pieces = outlines.map(shape => {
    corners = outlines.flat_map(other => {
      if other.bounds.meets(shape.bounds) { other.corners() } else { [] }
    })

    shape.edges.flat_map(edge => edge.cut_at(corners))
  })

  all_pieces = Set.of(pieces.flatten())
  List.filled_by(outlines.size, i => Tract {
    outline: outlines[i],
    frontier: pieces[i].filter(piece => not all_pieces.has(piece.reversed())),
  })
}
