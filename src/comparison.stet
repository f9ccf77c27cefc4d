// Ranks unsigned parcels by what each adds, and finds the pairs that add more together than apart.
import server/listener { Connection }
import ./refusal { Refusal }
import ./report
import ./run { Run }
import ./sharing
import ./streaming
import ./study { Land, Name, Study, with_parcel }
import ./trials { Trial, max_restarts }
import ./wakes { WattHours }

const max_candidates = 100  // Every pair is tried, so this is 4,950 trials.

// A parcel, and the signed land with it added.
data Candidate { name: Name, index: Size, land: Land }

data Pair { first: Candidate, second: Candidate, land: Land }

pub type Comparison { candidates: List<Candidate>, pairs: List<Pair> }

// With no names, it compares every unsigned parcel.
pub fn Comparison.of(given: Study, names: [Name]) -> Comparison {
  candidates = candidates_in(given, names)
  Comparison { pairs: pairs_of(candidates), candidates }
}

fn candidates_in(given: Study, names: [Name]) -> List<Candidate> {
  wanted = given.land_with(names.map(name => study.Choice { name, is_included: true }))
  var found = List<Candidate>()
  for index, parcel in given.parcels {
    if parcel.is_signed and names.has(parcel.name) {
      fail Refusal(:bad, "{parcel.name} is already signed")
    }

    if not parcel.is_signed and (names.is_empty() or wanted[index]) {
      found.push(Candidate {
        name: parcel.name,
        index,
        land: with_parcel(given.signed_land(), index),
      })
    }
  }

  if found.size > max_candidates { fail Refusal(:full, "name up to {max_candidates} parcels") }
  found
}

fn pairs_of(candidates: [Candidate]) -> List<Pair> {
  var pairs = List<Pair>()
  for i, first in candidates {
    for second in candidates[i + 1..] {
      pairs.push(Pair { first, second, land: with_parcel(first.land, second.index) })
    }
  }

  pairs
}

// ## The trials

// Streams the trials' layouts. The run has tried the signed land.
pub fn Comparison.try_all(self, edit run: Run, edit client: Connection) {
  singles = @candidates.map(candidate => candidate.land)
  for _ in 0..=max_restarts {
    trials.try_lands(edit run, edit client, singles, :at_end)
    try_pairs(edit run, edit client, @pairs)
    trials.challenge(edit run, edit client, singles)
    if not run.should_restart() { break }
  }

  streaming.send_improved(edit run, edit client)
}

// Each pair starts from the better of its two parcels. One that seems to add something extra is
// challenged by taking each parcel away again, in case the other can do as well alone.
fn try_pairs(edit run: Run, edit client: Connection, pairs: [Pair]) {
  together = pairs.map(pair => {
    is_second_better = run.energy(pair.second.land) > run.energy(pair.first.land)
    better = if is_second_better { pair.second } else { pair.first }
    Trial { land: pair.land, kind: :from(better.land) }
  })

  trials.try_all(edit run, edit client, together, :at_end)

  apart = find_partners(run, pairs).flat_map(pair => {
    [pair.first.land, pair.second.land].map(land => Trial { land, kind: :challenge(pair.land) })
  })

  trials.try_all(edit run, edit client, apart, :silent)
}

// ## The ranking

// Ranks the parcels that weren't withheld, and then the pairs that are worth more together.
pub fn Comparison.ranking_lines(self, run: Run, withheld: Set<Land>) -> List<Text> {
  worths = @candidates
    .filter(candidate => not withheld.has(candidate.land))
    .sorted_by(candidate => -run.gain(candidate.land))
    .map(candidate => report.worth_line(run, candidate.name, candidate.land))
  worths + find_partners(run, @pairs).map(pair => {
    names = (pair.first.name, pair.second.name)
    report.together_line(run, names, pair.land, extra(run, pair), is_useless_apart(run, pair))
  })
}

// What the pair adds, beyond the sum of what its parcels add alone. One that loses energy alone
// adds nothing, or the pair would get credit just for making up that loss.
fn extra(run: Run, pair: Pair) -> WattHours {
  run.gain(pair.land) - max(run.gain(pair.first.land), 0) - max(run.gain(pair.second.land), 0)
}

fn is_useless_apart(run: Run, pair: Pair) -> Bool {
  max(run.gain(pair.first.land), run.gain(pair.second.land)) <= run.margin()
}

// Returns the pairs that are worth more together, with the largest extra first.
fn find_partners(run: Run, pairs: [Pair]) -> List<Pair> {
  margin = run.margin()
  extras = sharing.compute(() => pairs.map(pair => extra(run, pair)))
  List
    .filled_by(pairs.size, i => i)
    .filter(i => extras[i] > margin)
    .sorted_by(i => -extras[i])
    .map(i => pairs[i])
}
