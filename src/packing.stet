// Fits as many turbines as it can on a set of points, by their spacing alone. It's a beam search:
// it adds one turbine at a time, and keeps the partial layouts that leave the most points free. If
// the beam never fills up, no more can be fitted.
import bitset { BitSet }
import ./geometry { Distance, Point }

// How many partial layouts are kept. Each costs more where a turbine crowds many points, as on a
// fine grid, so there the width is `crowd_budget` over their number.
const max_width = 500
const crowd_budget = 30_000

// Returns the indexes of points that are all clear of one another.
pub fn pack(points: [Point], clearance: Distance) -> List<Size> {
  order = filling_order(crowds_of(points, clearance))
  crowds = crowds_of(order.map(i => points[i]), clearance)
  largest = crowds.map(crowd => crowd.count()).max() else return []
  width = min(crowd_budget.ceil_div(largest), max_width)

  var beam: List<Partial> = [Partial { taken: [], free: BitSet().complement(points.size) }]
  loop {
    next = add_turbine(beam, crowds, width)
    if next.is_empty() { return beam[0].taken.map(i => order[i]) }
    beam = next
  }
}

// For each point, those that a turbine there would rule out, which include itself.
fn crowds_of(points: [Point], clearance: Distance) -> List<BitSet> {
  points.map(point => {
    var crowd = BitSet()
    for i, other in points {
      if not point.is_clear_of(other, clearance) { crowd.add(i) }
    }

    crowd
  })
}

// Works inward from a corner, always to the most hemmed-in point that's next to those before it.
// That keeps the edge of the filled part short, so few partial layouts differ in what they leave.
fn filling_order(crowds: [BitSet]) -> List<Size> {
  var order = List<Size>(), left = BitSet().complement(crowds.size), edge = BitSet()
  var rivals = crowds.map(crowd => Int(crowd.count()))
  loop {
    choices = if edge.is_empty() { left.list() } else { edge.list() }
    next = choices.min_by(i => rivals[i]) else return order
    order.push(next)
    left.remove(next)
    edge.add_all(crowds[next])
    edge.retain_all(left)
    for i in crowds[next].iter() { rivals[i] -= 1 }
  }
}

data Partial { taken: List<Size>, free: BitSet }

// A turbine for the partial layout at `from` in the beam.
data Step { from: Size, point: Size, still_free: Int }

// Returns the best partial layouts that have one more turbine.
fn add_turbine(beam: [Partial], crowds: [BitSet], width: Int) -> List<Partial> {
  // A full layout has a turbine on the first free point, or one that crowds it.
  var steps = List<Step>()
  for from, partial in beam {
    first = partial.free.first_from(0) else continue
    count = partial.free.count()
    for point in crowds[first].iter() {
      if not partial.free.has(point) { continue }
      steps.push(Step { from, point, still_free: count - partial.free.count_shared(crowds[point]) })
    }
  }

  steps.sort_by_int(step => -step.still_free)
  var kept = List<Partial>()
  for step in steps {
    var free = copy beam[step.from].free
    free.remove_all(crowds[step.point])

    // Whatever would still fit in this one also fits in one that leaves the same points and more.
    if kept.any(other => other.free.has_all(free)) { continue }
    kept.push(Partial { taken: beam[step.from].taken + [step.point], free })
    if kept.size == width { break }
  }

  kept
}
