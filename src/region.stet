// A complete study, made ready for judging layouts. It doesn't say which parcels are signed, so one
// Region serves every trial, and signing a parcel doesn't change it.
import bytes { Bytes }
import ./geometry { Distance, Point, Segment, Spot, are_pieces_of, is_part_of, lies_on, runs_with }
import ./homes { Buffer, are_exact, buffers_around, is_far_enough }
import ./outline { Outline }
import ./refusal { Refusal }
import ./study { Cap, Clearances, Study }
import ./turbine { Turbine }
import ./wakes { Decay, Wakes }
import ./wind { Rose }

part proofs/region

// All that a Region is made from.
pub data RegionInputs {
  outlines: List<Outline>,
  homes: List<Point>,
  clearances: Clearances,
  cap: Cap,
  turbine: Turbine,
  rose: Rose,
  decay: Decay,
  setbacks: List<Distance> = [],  // for each parcel, and the home clearance if it has none
}

pub RegionInputs is Bytes

pub fn RegionInputs.of(given: Study) -> RegionInputs {
  claim if succeeds {
    result.outlines == given.parcels.map(parcel => parcel.outline)
      and (result.homes == given.homes
        and given.clearances == result.clearances
        and given.cap == result.cap)
      and result.rose == given.rose
      and result.setbacks == given.parcels.map(parcel => parcel.setback else result.clearances.home)
  }

  clearances = given.clearances else fail lacks("CLEARANCES")
  model = given.turbine else fail lacks("TURBINE")
  if given.rose.sectors.is_empty() { fail lacks("WIND") }
  cap = given.cap else fail lacks("CAP")
  if clearances.turbine < model.diameter {
    fail Refusal(:unready, "rotors could touch, as the turbine clearance is under their diameter")
  }

  outlines = given.parcels.map(parcel => parcel.outline)
  RegionInputs {
    outlines,
    homes: given.homes,
    clearances,
    cap,
    turbine: model,
    rose: given.rose,
    decay: given.decay,
    setbacks: given.parcels.map(parcel => parcel.setback else clearances.home),
  }
}

fn lacks(command: Str) -> Refusal { Refusal(:unready, "the study has no {command}") }

// A parcel's ground. Its frontier is the parts of its outline that have no parcel across them, so
// that what's there is unleased in every trial.
pub data Tract { outline: Outline, frontier: List<Segment> }

// The tracts are in the order of the study's parcels.
pub type Region {
  pub readonly tracts: List<Tract>,
  pub readonly homes: List<Point>,
  pub readonly setbacks: List<Distance>,
  pub readonly buffers: List<Buffer>,
  pub readonly clearances: Clearances,
  pub readonly cap: Cap,
  pub readonly wakes: Wakes,
}
  claim every tract in @tracts { has_whole_frontier(tract, @tracts) }
  claim are_exact(@buffers, @homes, @clearances.home, outlines_of(@tracts), @setbacks)

pub fn Region.new(inputs: RegionInputs) -> Region {
  claim result.tracts.map(tract => tract.outline) == inputs.outlines
  claim result.homes == inputs.homes
    and result.setbacks == inputs.setbacks
    and result.clearances == inputs.clearances
    and result.cap == inputs.cap
  claim result.wakes.headings() == inputs.rose.sectors.flat_map(sector => sector.headings())

  Region {
    tracts: find_frontiers(inputs.outlines),
    homes: inputs.homes,
    setbacks: inputs.setbacks,
    buffers: buffers_around(inputs.homes, inputs.clearances.home, inputs.outlines, inputs.setbacks),
    clearances: inputs.clearances,
    cap: inputs.cap,
    wakes: Wakes(inputs.turbine, inputs.rose, inputs.decay),
  }
}

// Whether including the parcel can push turbines farther from a home.
pub fn Region.has_long_setback(self, parcel: Size) -> Bool { @setbacks[parcel] > @clearances.home }

pub fn Region.approximate_bytes(self) -> Int {
  segments = @tracts.sum(tract => tract.outline.edges.size + tract.frontier.size)
  points = @homes.size + @buffers.sum(buffer => buffer.homes.size)
  32 * segments + 16 * points + @wakes.approximate_bytes()
}

// Once each edge is cut at its neighbors' corners, a shared border is the same piece in both
// parcels, going opposite ways.
fn find_frontiers(outlines: [Outline]) -> List<Tract> {
  claim result.map(tract => tract.outline) == outlines
  claim every tract in result { has_whole_frontier(tract, result) }

  pieces = outlines.map(shape => cut_at_neighbors(shape, outlines))
  all_pieces = Set.of(pieces.flatten())
  tracts = List.filled_by(outlines.size, i => Tract {
    outline: outlines[i],
    frontier: pieces[i].filter(piece => not all_pieces.has(piece.reversed())),
  })

  prove every i, tract in tracts { has_whole_frontier(tract, tracts) } by {
    unmatched_pieces_are_frontier(tracts, pieces, i)
  }

  tracts
}

fn cut_at_neighbors(shape: Outline, outlines: [Outline]) -> List<Segment> {
  claim make_up(result, shape.edges)

  corners = outlines.flat_map(other => {
    if other.bounds.meets(shape.bounds) { other.corners() } else { [] }
  })

  shape.edges.flat_map(edge => edge.cut_at(corners))
}

// ## What the claims mean by keeping away from homes

pub spec fn Region.is_clear_of_homes(self, land: [Bool], tower: Point) -> Bool {
  outlines = outlines_of(@tracts)
  every home in @homes {
    is_far_enough(tower, home, land, @clearances.home, outlines, @setbacks)
  }
}

spec fn outlines_of(tracts: [Tract]) -> [Outline] { tracts.map(tract => tract.outline) }

// The larger land has all of the smaller, and none of its other parcels has a long setback.
pub spec fn Region.only_loosens(self, less: [Bool], more: [Bool]) -> Bool {
  less.size == more.size and every i in 0..less.size {
    less[i] == more[i] or (more[i] and (@setbacks.get(i) else 0) <= @clearances.home)
  }
}

// ## What the claims mean by a frontier

// The frontier is made of parts of the outline. Every spot on the outline is on the frontier, or
// has a parcel across it.
pub spec fn has_whole_frontier(tract: Tract, tracts: [Tract]) -> Bool {
  (every piece in tract.frontier {
    any edge in tract.outline.edges { is_part_of(piece, edge) }
  })
    and every edge in tract.outline.edges {
      every spot: Spot {
        if lies_on(spot, edge) {
          (any piece in tract.frontier { lies_on(spot, piece) })
            or any other in tracts { is_across(other.outline, edge, spot) }
        }
      }
    }
}

// A parcel is on the left of its edges, so one that's across an edge has an edge going the other
// way.
pub spec fn is_across(neighbor: Outline, edge: Segment, spot: Spot) -> Bool {
  any theirs in neighbor.edges { lies_on(spot, theirs) and runs_with(edge, theirs.reversed()) }
}
