// Fits as many turbines as it can on a set of points, by their spacing alone. It's a beam search:
// it adds one turbine at a time, and keeps the partial layouts that leave the most room. If the
// beam never fills up, no more can be fitted.
import bitset { BitSet }
import ./geometry { Distance, Point }

// The beam narrows where there are many points, or they're very crowded. Its width is at most this
// over the total size of their crowds.
const width_budget = 15_000_000

// Returns the indexes of points that are all clear of one another. It keeps up to `max_width`
// partial layouts.
pub fn pack(points: [Point], clearance: Distance, max_width: Size) -> List<Size> {
  var all_crowds = crowds_of(points, clearance)
  useful = drop_needless(edit all_crowds)
  order = filling_order(all_crowds, useful)
  if order.is_empty() { return [] }

  crowds = crowds_of(order.map(i => points[i]), clearance).map(set => Crowd(set))
  width = min(width_budget.ceil_div(crowds.sum(crowd => Int(crowd.members.size))), max_width)
  var beam: List<Partial> = [Partial { taken: [], free: BitSet().complement(order.size), lost: 0 }]
  loop {
    next = add_turbine(beam, crowds, width)
    if next.is_empty() { return beam[0].taken.map(i => order[i]) }
    beam = next
  }
}

// For each point, those that a turbine there would rule out, which include itself.
fn crowds_of(points: [Point], clearance: Distance) -> List<BitSet> {
  points.map(point => {
    var crowd = BitSet()
    for i, other in points {
      if not point.is_clear_of(other, clearance) { crowd.add(i) }
    }

    crowd
  })
}

// A point is needless if it crowds all that one of its neighbors does, since a turbine there could
// always move to the neighbor. This takes those out of the crowds, and returns the points left.
fn drop_needless(edit crowds: [BitSet]) -> BitSet {
  var useful = BitSet().complement(crowds.size), unchecked = copy useful
  while unchecked.first_from(0) is some(point) {
    unchecked.remove(point)
    for other in crowds[point].list() {
      if other == point or not crowds[other].has_all(crowds[point]) { continue }
      for neighbor in crowds[other].list() { crowds[neighbor].remove(other) }
      unchecked.add_all(crowds[other])
      unchecked.remove(other)
      useful.remove(other)
    }
  }

  useful
}

// Works inward from a corner, always to the point on the edge that brings the fewest others onto
// it. That keeps the edge short, so few partial layouts differ in what they leave.
fn filling_order(crowds: [BitSet], take left: BitSet) -> List<Size> {
  var order = List<Size>(), edge = BitSet(), beyond = copy left
  loop {
    choices = if edge.is_empty() { left.list() } else { edge.list() }
    next = choices.min_by(i => crowds[i].count_shared(beyond)) else return order
    order.push(next)
    left.remove(next)
    beyond.remove_all(crowds[next])
    edge.add_all(crowds[next])
    edge.retain_all(left)
  }
}

// A point is worth a share of a turbine, in millionths, since it splits one with its crowd.
data Crowd { set: BitSet, members: List<Size>, share: Int }

fn Crowd.new(take set: BitSet) -> Crowd {
  Crowd { members: set.list(), share: 1_000_000 / set.count(), set }
}

// `lost` adds up the shares of the points that are no longer free.
data Partial { taken: List<Size>, free: BitSet, lost: Int }

// A turbine for the partial layout at `from` in the beam.
data Step { from: Size, point: Size, lost: Int }

// Returns the best partial layouts that have one more turbine.
fn add_turbine(beam: [Partial], crowds: [Crowd], width: Int) -> List<Partial> {
  // A full layout has a turbine on the first free point, or one that crowds it.
  var steps = List<Step>()
  for from, partial in beam {
    first = partial.free.first_from(0) else continue
    for point in crowds[first].members {
      if not partial.free.has(point) { continue }
      var lost = partial.lost
      for other in crowds[point].members {
        if partial.free.has(other) { lost += crowds[other].share }
      }

      steps.push(Step { from, point, lost })
    }
  }

  steps.sort_by_int(step => step.lost)
  var kept = List<Partial>()
  for step in steps {
    var free = copy beam[step.from].free
    free.remove_all(crowds[step.point].set)

    // Whatever would still fit in this one also fits in one that leaves the same points and more.
    if kept.any(other => other.free.has_all(free)) { continue }
    kept.push(Partial { taken: beam[step.from].taken + [step.point], free, lost: step.lost })
    if kept.size == width { break }
  }

  kept
}
