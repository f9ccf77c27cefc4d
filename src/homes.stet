// How far turbines keep from each home. That depends on the land, since an included parcel's
// setback takes the place of the home clearance for the homes that are on it.
import ./geometry { Distance, Point, are_apart }
import ./outline { Outline, encloses }
import ./study { Land, Study }

part proofs/homes

// The land on which a buffer applies, by a parcel's index.
pub type Condition = always | included(Size) | left_out(Size)

// A distance to keep from some homes. A home that's on several parcels can be in several buffers,
// so the largest that applies is the one that counts.
pub data Buffer { homes: List<Point>, distance: Distance, condition: Condition }

pub fn Buffer.applies_on(self, land: Land) -> Bool {
  claim result == is_met(@condition, land)

  match @condition {
    :always => true
    :included(parcel) => land[parcel]
    :left_out(parcel) => not land[parcel]
  }
}

pub fn Buffer.is_clear_of(self, point: Point) -> Bool {
  claim result == is_outside(self, point)

  @homes.all(home => point.is_clear_of(home, @distance))
}

// There's a setback for each outline. A parcel that has none of its own is given the clearance.
pub fn buffers_around(
  homes: [Point],
  clearance: Distance,
  outlines: [Outline],
  setbacks: [Distance],
) -> List<Buffer> {
  require setbacks.size == outlines.size

  claim are_exact(result, homes, clearance, outlines, setbacks)

  // Copies of a home where many parcels meet would otherwise be multiplied by those parcels.
  distinct = Set.of(homes).keys()
  parcels = List.filled_by(outlines.size, i => Size(i))
  special = parcels.filter(i => setbacks[i] != clearance)
  usual = distinct.filter(home => {
    not special.any(i => outlines[i].covers(home))
      or parcels.any(i => setbacks[i] == clearance and outlines[i].covers(home))
  })

  prove every home: Point { distinct.has(home) == homes.has(home) }
  prove every i: Size { parcels.has(i) == (i < outlines.size) }
  prove every i: Size {
    special.has(i) == (i < outlines.size and setbacks[i] != clearance)
  }

  prove every home in usual { is_usual(home, clearance, outlines, setbacks) }
  prove every home in distinct {
    if is_usual(home, clearance, outlines, setbacks) { usual.has(home) }
  }

  var buffers: List<Buffer> = [Buffer { homes: usual, distance: clearance, condition: :always }]
  for done, i in special {
    invariant every buffer in buffers {
      is_called_for(buffer, homes, clearance, outlines, setbacks)
    }

    invariant every home in homes {
      if is_usual(home, clearance, outlines, setbacks) { guards(buffers, home, clearance, :always) }
    }

    invariant every k in special[..done] {
      every home in homes {
        if is_on(outlines, k, home) {
          guards(buffers, home, setbacks[k], :included(k))
            and guards(buffers, home, clearance, :left_out(k))
        }
      }
    }

    own = distinct.filter(home => outlines[i].covers(home))
    buffers.push(Buffer { homes: own, distance: setbacks[i], condition: :included(i) })
    buffers.push(Buffer { homes: own, distance: clearance, condition: :left_out(i) })
  }

  prove every land: Land {
    every tower: Point {
      keeps_out_of(buffers, land, tower) == every home in homes {
        is_far_enough(tower, home, land, clearance, outlines, setbacks)
      }
    }
  } by {
    buffers_are_exact(buffers, homes, clearance, outlines, setbacks, land, tower)
  }

  buffers
}

// The parcels whose setbacks are over the home clearance, but which have no home on them.
pub fn find_homeless(given: Study, clearance: Distance) -> List<Size> {
  claim every i: Size {
    result.has(i)
      == (i < given.parcels.size
        and (given.parcels[i].setback is some(meters) and meters > clearance)
        and every home in given.homes { not encloses(given.parcels[i].outline.edges, home) })
  }

  List.filled_by(given.parcels.size, i => Size(i)).filter(i => {
    parcel = given.parcels[i]
    (parcel.setback else clearance) > clearance
      and not given.homes.any(home => parcel.outline.covers(home))
  })
}

// ## What the claims mean by keeping away from a home

// The tower keeps the distance that each parcel gives a home that's on it, and so the largest of
// them. It keeps the clearance from a home that's on no parcel.
pub spec fn is_far_enough(
  tower: Point,
  home: Point,
  land: [Bool],
  clearance: Int,
  outlines: [Outline],
  setbacks: [Distance],
) -> Bool {
  (every i, shape in outlines {
    if encloses(shape.edges, home) {
      are_apart(
        tower,
        home,
        if land.get(i) == true { setbacks.get(i) else clearance } else { clearance },
      )
    }
  })
    and (are_apart(tower, home, clearance) or any shape in outlines { encloses(shape.edges, home) })
}

// On any land, the buffers rule out just the spots that are too near a home.
pub spec fn are_exact(
  buffers: [Buffer],
  homes: [Point],
  clearance: Int,
  outlines: [Outline],
  setbacks: [Distance],
) -> Bool {
  opaque

  every land: Land {
    every tower: Point {
      keeps_out_of(buffers, land, tower) == every home in homes {
        is_far_enough(tower, home, land, clearance, outlines, setbacks)
      }
    }
  }
}

pub spec fn keeps_out_of(buffers: [Buffer], land: [Bool], tower: Point) -> Bool {
  every buffer in buffers {
    if is_met(buffer.condition, land) { is_outside(buffer, tower) }
  }
}

pub spec fn is_outside(buffer: Buffer, tower: Point) -> Bool {
  every home in buffer.homes { are_apart(tower, home, buffer.distance) }
}

pub spec fn is_met(condition: Condition, land: [Bool]) -> Bool {
  match condition {
    :always => true
    :included(parcel) => land.get(parcel) == true
    :left_out(parcel) => land.get(parcel) != true
  }
}
