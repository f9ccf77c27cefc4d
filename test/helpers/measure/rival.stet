// A separate search for the most turbines that fit on some sites, to judge the server's by. Keep it
// unlike src/packing.stet. It sets down one turbine too many, and moves those that clash until none
// do. Each clash weighs more the longer it lasts, which drives the search out of dead ends.
import bitset { BitSet }
import random
import ../../../src/geometry { Point }

const restarts = 4
const moves_per_site = 200

// Most lands of a study have stretches in common, so it remembers each one's layout.
pub data Rival { spacing: Int, known: Map<List<Point>, List<Point>> = Map() }

pub fn Rival.fullest(edit self, sites: [Point]) -> List<Point> {
  var turbines = List<Point>()
  for stretch in @stretches(sites) {
    if not @known.has(stretch) { @known[stretch] = @search(stretch) }
    turbines.extend(@known.get(stretch) else panic("it was just added"))
  }

  turbines
}

// For each site, those that clash with it, and itself.
fn Rival.clashes(self, sites: [Point]) -> List<List<Size>> {
  sites.map(a => {
    List.filled_by(sites.size, i => Size(i)).filter(i => {
      (a.x - sites[i].x).pow(2) + (a.y - sites[i].y).pow(2) < @spacing.pow(2)
    })
  })
}

// Drops each site that has a neighbor which clashes with nothing more than it does, as a turbine
// could always move there. Then it splits the rest into groups that can't affect one another.
fn Rival.stretches(self, sites: [Point]) -> List<List<Point>> {
  var near = @clashes(sites).map(others => BitSet.of(others))
  var left = BitSet().complement(sites.size), before = -1
  while left.count() != before {
    before = left.count()
    for site in left.list() {
      if not near[site].iter().any(other => other != site and near[site].has_all(near[other])) {
        continue
      }

      left.remove(site)
      for other in near[site].list() { near[other].remove(site) }
    }
  }

  var groups = List<List<Point>>()
  while left.first_from(0) is some(first) {
    var group = BitSet.of([first])
    while group.iter().first_where(site => left.has(site)) is some(site) {
      left.remove(site)
      group.add_all(near[site])
    }

    groups.push(group.list().map(site => sites[site]))
  }

  groups
}

fn Rival.search(self, sites: [Point]) -> List<Point> {
  var best: List<Size> = [0]
  for seed in 0..restarts {
    var board = Board {
      clashes: @clashes(sites),
      weights: List.filled(sites.size, List.filled(sites.size, 1)),
      costs: List.filled(sites.size, 0),
      left_at: List.filled(sites.size, 0),
      rng: random.new(seed),
    }

    for move in 1..=moves_per_site * sites.size {
      if board.clashing.is_empty() and board.placed.size > best.size { best = board.placed }
      board.make_move(move)
    }
  }

  best.map(site => sites[site])
}

type Board {
  clashes: List<List<Size>>,
  weights: List<List<Int>>,  // of the clash between two sites
  costs: List<Int>,          // for each site, the weight of its clashes with what's placed
  left_at: List<Int>,        // the move at which a turbine last left each site
  placed: List<Size> = [],
  clashing: List<(Size, Size)> = [],
  rng: random.Rng,
}

fn Board.make_move(edit self, move: Int) {
  if @rng.choice(@clashing) is some((a, b)) {
    site = if (@costs[a] > @costs[b]) != @rng.chance(0.05) { a } else { b }
    @placed.retain(other => other != site)
    @clashing.retain(pair => pair.0 != site and pair.1 != site)
    for other in @clashes[site] { @costs[other] -= @weights[site][other] }
    @left_at[site] = move
  }

  taken = BitSet.of(@placed)
  var choice: Size? = none
  for site, cost in @costs {
    if choice is some(best) and (cost, @left_at[site]) >= (@costs[best], @left_at[best]) {
      continue
    }

    if @left_at[site] != move and not taken.has(site) { choice = site }
  }

  site = choice else return
  @placed.push(site)
  for other in @clashes[site] {
    @costs[other] += @weights[site][other]
    if taken.has(other) { @clashing.push((site, other)) }
  }

  for (a, b) in @clashing {
    @weights[a][b] += 1
    @weights[b][a] += 1
    @costs[a] += 1
    @costs[b] += 1
  }
}
