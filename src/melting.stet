// Lays a stretch of land out afresh, many times over. A full farm is jammed, so annealing keeps the
// rows that it first settles into, and in a prevailing wind other rows can make far more. In a
// melt, turbines may clash, at a cost that rises as it cools, so that rows can pass through one
// another. Wakes are taken a pair at a time, which is rough, but weighs a move in a few steps.
import random
import ./geometry { Point }
import ./survey { Survey, turbine_worth }

// A phase accepts a move that loses about `temperature`, and multiplies each clash by `hardness`.
data Phase { temperature: F64, hardness: F64 }

// Temperatures and costs are given as shares of one turbine's energy. They were tuned on drawn
// farms of 10 to 35 turbines, where many short melts did better than a few long ones.
const phases = [
  Phase { temperature: 0.09, hardness: 0.83 },
  Phase { temperature: 0.071, hardness: 1.0 },
  Phase { temperature: 0.057, hardness: 1.18 },
  Phase { temperature: 0.045, hardness: 1.4 },
  Phase { temperature: 0.015, hardness: 2.0 },
]

const moves_per_site = 10  // in each phase

// A clash costs the first, and up to the second more as the turbines near one spot.
const touching_cost = 0.3
const overlapping_cost = 2.2

// A turbine is added if it costs less than its value, and removed if it costs this much more.
const usual_value = 1.05
const goal_value = 1.45
const removal_gap = 0.15

const max_slide = 0.44  // in turbine clearances

// The melts can go over this many sites between them, for each unit of effort.
const sites_per_effort = 3_500

// Returns layouts on the sites that keep the turbine clearance, and that keep the cap along with
// the `fixed` turbines. Those mustn't crowd any of the sites. Given a `goal`, it tries for just
// that many turbines, even if the last of them seems to add little.
pub fn melt(
  ground: Survey,
  sites: [Size],
  fixed: [Size],
  effort: Int,
  goal: Size?,
) -> List<List<Size>> {
  var stretch = Stretch(ground, sites, fixed, goal), rng = random.new(0)

  // More room takes more melts. A site counts for less if it crowds many others.
  by_room = stretch.clashes.sum(crowd => 1_000 * effort / crowd.size).ceil_div(1_000)
  var layouts = List.filled(min(by_room, sites_per_effort * effort / sites.size), List<Size>())
  for phase in phases {
    stretch.harden(phase.hardness)
    tolerances = List.filled_by(256, i => units(-phase.temperature * ((F64(i) + 0.5) / 256.0).ln()))
    for edit layout in layouts { stretch.stir(edit layout, tolerances, edit rng) }
  }

  layouts.map(layout => without_clashes(ground, layout.map(spot => sites[spot])))
}

fn units(share: F64) -> F32 { F32(share * F64(turbine_worth)) }

fn without_clashes(ground: Survey, turbines: [Size]) -> List<Size> {
  var kept = List<Size>()
  for site in turbines {
    if not kept.any(other => ground.crowds(other, site)) { kept.push(site) }
  }

  kept
}

// A spot is a site's place in the lists here.
type Stretch {
  points: List<Point>,
  clearance: F64,
  max_turbines: Int,
  value: F32,
  clashes: List<List<u16>>,     // for each spot, those that it crowds
  slides: List<List<u16>>,      // and the nearest of those
  pair_costs: List<List<i16>>,  // of turbines on two spots, from their wakes or their clash
  fixed_costs: List<F32>,       // of a turbine on each spot, from the fixed ones
}

fn Stretch.new(ground: Survey, sites: [Size], fixed: [Size], goal: Size?) -> Stretch {
  points = sites.map(site => ground.sites[site].point)
  cells = sites.map(site => ground.sites[site].cell)
  clearance = F64(ground.area.clearances.turbine)
  spots = List.filled_by(sites.size, i => u16(i))
  clashes = points.map(point => {
    spots.filter(other => not point.is_clear_of(points[Int(other)], ground.area.clearances.turbine))
  })

  slides = List.filled_by(sites.size, spot => {
    clashes[spot].filter(
      other => 0.0 < points[spot].distance(points[Int(other)]) < max_slide * clearance
    )
  })

  Stretch {
    clearance,
    max_turbines: min(ground.area.cap - fixed.size, goal else ground.area.cap),
    value: units(if goal is none { usual_value } else { goal_value }),
    pair_costs: cells.map(cell => cells.map(other => ground.pair_loss(cell, other))),
    fixed_costs: cells.map(cell => {
      F32(fixed.sum(other => Int(ground.pair_loss(cell, ground.sites[other].cell))))
    }),
    points,
    clashes,
    slides,
  }
}

fn Stretch.harden(edit self, hardness: F64) {
  for spot, others in @clashes {
    for other in others {
      overlap = 1.0 - @points[spot].distance(@points[Int(other)]) / @clearance
      cost = hardness * (touching_cost + overlapping_cost * overlap) * F64(turbine_worth)
      @pair_costs[spot][Int(other)] = i16(cost.to_int() else panic("it's a few turbines' worth"))
    }
  }
}

// Each move draws a spot and a turbine. It makes the first of these that it can afford: adding a
// turbine on the spot, removing the one that it drew, moving that to the spot, and sliding it.
fn Stretch.stir(self, edit turbines: List<Size>, tolerances: [F32], edit rng: random.Rng) {
  var costs = copy @fixed_costs  // of one more turbine on each spot
  for spot in turbines { add_row(edit costs, @pair_costs[spot], 1.0) }

  for _ in 0..moves_per_site * costs.size {
    luck = rng.next()
    (spot, tolerance) = (pick(luck, 0, costs.size), tolerances[pick(luck, 1, tolerances.size)])
    if turbines.size < @max_turbines and costs[spot] < @value + tolerance {
      turbines.push(spot)
      add_row(edit costs, @pair_costs[spot], 1.0)
      continue
    }

    if turbines.is_empty() { continue }
    slot = pick(luck, 2, turbines.size)
    from = turbines[slot]
    own = @pair_costs[from]
    affordable = costs[from] - F32(own[from]) + tolerance
    if affordable > @value + units(removal_gap) {
      _ = turbines.swap_remove(slot)
      add_row(edit costs, own, -1.0)
      continue
    }

    var to = spot
    if costs[to] - F32(own[to]) >= affordable {
      if @slides[from].is_empty() { continue }
      to = Int(@slides[from][pick(luck, 3, @slides[from].size)])
      if costs[to] - F32(own[to]) >= affordable { continue }
    }

    turbines[slot] = to
    add_row(edit costs, own, -1.0)
    add_row(edit costs, @pair_costs[to], 1.0)
  }
}

// Draws a number below the limit from one quarter of the bits, which is quicker than a new draw.
inline fn pick(luck: u64, quarter: Int, limit: Size) -> Size {
  (Int((luck >> (16 * quarter)) & 0xffff) * limit) >> 16
}

// The costs are whole numbers, so they're added and taken away exactly.
simd fn add_row(edit costs: [F32], row: [i16], sign: F32) {
  require row.size == costs.size

  for i in 0..costs.size { costs[i] += sign * F32(row[i]) }
}
