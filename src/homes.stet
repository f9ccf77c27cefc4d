// How far turbines keep from each home. That depends on the land, since an included parcel's
// setback takes the place of the home clearance for the homes that are on it.
import ./geometry { Distance, Point }
import ./outline { Outline }
import ./study { Land }

// The land on which a buffer applies, by a parcel's index.
pub type Condition = always | included(Size) | left_out(Size)

// A distance to keep from some homes. A home that's on several parcels can be in several buffers,
// so the largest that applies is the one that counts.
pub data Buffer { homes: List<Point>, distance: Distance, condition: Condition }

pub fn Buffer.applies_on(self, land: Land) -> Bool {
  match @condition {
    :always => true
    :included(parcel) => land[parcel]
    :left_out(parcel) => not land[parcel]
  }
}

pub fn Buffer.is_clear_of(self, point: Point) -> Bool {
  @homes.all(home => point.is_clear_of(home, @distance))
}

// There's a setback for each outline. A parcel that has none of its own is given the clearance.
pub fn buffers_around(
  homes: [Point],
  clearance: Distance,
  outlines: [Outline],
  setbacks: [Distance],
) -> List<Buffer> {
  require setbacks.size == outlines.size

  // Copies of a home where many parcels meet would otherwise be multiplied by those parcels.
  distinct = Set.of(homes).keys()
  parcels = List.filled_by(outlines.size, i => Size(i))
  special = parcels.filter(i => setbacks[i] != clearance)
  usual = distinct.filter(home => {
    not special.any(i => outlines[i].covers(home))
      or parcels.any(i => setbacks[i] == clearance and outlines[i].covers(home))
  })

  var buffers: List<Buffer> = [Buffer { homes: usual, distance: clearance, condition: :always }]
  for i in special {
    own = distinct.filter(home => outlines[i].covers(home))
    buffers.push(Buffer { homes: own, distance: setbacks[i], condition: :included(i) })
    buffers.push(Buffer { homes: own, distance: clearance, condition: :left_out(i) })
  }

  buffers
}
