// Why keeping out of the buffers is the same as keeping the right distance from each home.
part of homes

// Whether the home gets the clearance on any land.
spec fn is_usual(home: Point, clearance: Int, outlines: [Outline], setbacks: [Distance]) -> Bool {
  (every shape in outlines { not encloses(shape.edges, home) })
    or any i, shape in outlines { setbacks.get(i) == clearance and encloses(shape.edges, home) }
}

// The buffer asks no more than its homes' parcels do.
spec fn is_called_for(
  buffer: Buffer,
  homes: [Point],
  clearance: Int,
  outlines: [Outline],
  setbacks: [Distance],
) -> Bool {
  every home in buffer.homes {
    homes.has(home) and match buffer.condition {
      :always => buffer.distance == clearance and is_usual(home, clearance, outlines, setbacks)
      :included(i) => setbacks.get(i) == buffer.distance and is_on(outlines, i, home)
      :left_out(i) => buffer.distance == clearance and is_on(outlines, i, home)
    }
  }
}

spec fn is_on(outlines: [Outline], parcel: Int, home: Point) -> Bool {
  0 <= parcel < outlines.size and encloses(outlines[parcel].edges, home)
}

spec fn guards(buffers: [Buffer], home: Point, distance: Int, condition: Condition) -> Bool {
  any buffer in buffers {
    buffer.condition == condition and buffer.distance == distance and buffer.homes.has(home)
  }
}

proof fn buffers_are_exact(
  buffers: [Buffer],
  homes: [Point],
  clearance: Distance,
  outlines: [Outline],
  setbacks: [Distance],
  land: [Bool],
  tower: Point,
) {
  require setbacks.size == outlines.size
  require every buffer in buffers { is_called_for(buffer, homes, clearance, outlines, setbacks) }
  require every home in homes {
    if is_usual(home, clearance, outlines, setbacks) { guards(buffers, home, clearance, :always) }
  }

  require every i: Size {
    every home in homes {
      if is_on(outlines, i, home) and setbacks[i] != clearance {
        guards(buffers, home, setbacks[i], :included(i))
          and guards(buffers, home, clearance, :left_out(i))
      }
    }
  }

  require outlines.size <= 1 << 48

  claim keeps_out_of(buffers, land, tower) == every home in homes {
    is_far_enough(tower, home, land, clearance, outlines, setbacks)
  }

  prove every home in homes {
    if keeps_out_of(buffers, land, tower) {
      is_far_enough(tower, home, land, clearance, outlines, setbacks)
    }
  }
}
