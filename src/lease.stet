// The rules of a CHOOSE: which sets of parcels qualify, and which of them is chosen. A set is given
// as land, so it includes the signed parcels.
import bytes { Bytes }
import ./decimals { Tenths }
import ./refusal { Refusal }
import ./study { Amount, Choice, Land, Parcel, Study, added, includes }

const max_candidates = 100

// What the land manager can lease, and what she can spend.
pub data Shortlist {
  budget: Amount,
  least: Land,           // the signed land, with the parcels that she insists on
  most: Land,            // the signed land, with every candidate
  prices: List<Amount>,  // for each parcel, and 0 if it's signed or unpriced
}

pub Shortlist is Bytes

pub fn Shortlist.of(given: Study, budget: Amount, choices: [Choice]) -> Shortlist {
  claim if succeeds {
    every land: Land {
      result.allows(land) == meets_wishes(given.parcels, budget, choices, land)
    }
  }

  _ = given.land_with(choices)  // This refuses a parcel that's unknown or named twice.
  for parcel in given.parcels {
    if parcel.is_signed and choices.any(choice => choice.name == parcel.name) {
      fail Refusal(:bad, "{parcel.name} is already signed")
    }

    if parcel.price is none and is_named(choices, parcel, true) {
      fail Refusal(:bad, "{parcel.name} has no PRICE")
    }
  }

  made = Shortlist {
    budget,
    least: given.parcels.map(parcel => parcel.is_signed or is_named(choices, parcel, true)),
    most: given.parcels.map(parcel => {
      parcel.is_signed or (parcel.price is not none and not is_named(choices, parcel, false))
    }),
    prices: given.parcels.map(parcel => if parcel.is_signed { 0 } else { parcel.price else 0 }),
  }

  if made.cost(made.least) > budget { fail Refusal(:bad, "what you insist on is over the budget") }
  if added(made.most, given.signed_land()).size > max_candidates {
    fail Refusal(:full, "there can be {max_candidates} candidates, so rule some out")
  }

  made
}

fn is_named(choices: [Choice], parcel: Parcel, is_included: Bool) -> Bool {
  choices.has(Choice { name: parcel.name, is_included })
}

pub fn Shortlist.cost(self, land: Land) -> Int {
  claim result == total(@prices, land, @prices.size)

  var sum = 0
  for i, price in @prices {
    if land[i] { sum += price }
  }

  sum
}

pub fn Shortlist.qualifies(self, land: Land) -> Bool {
  claim result == @allows(land)

  includes(land, @least) and includes(@most, land) and @cost(land) <= @budget
}

// ## The choice

// A land that was tried, and its megawatt-hours, rounded as they are in a LAYOUT.
pub data Option { land: Land, energy: Tenths }

// Returns the cheapest qualifying option that's within the margin of the best, or none if no option
// qualifies.
pub fn Shortlist.choose(self, options: [Option], margin: Tenths) -> Option? {
  require margin >= 0

  claim (result is none) == every option in options { not @allows(option.land) }
  claim if result is some(chosen) { @is_choice(options, margin, chosen) }

  qualifying = options.filter(option => @qualifies(option.land))
  best = try qualifying.max_by(option => option.energy)
  qualifying.filter(option => best.energy - option.energy <= margin).min_by(option => {
    (@cost(option.land), option.land.count(has => has), -option.energy, added(option.land, @least))
  })
}

// She never pays for parcels if land without them was shown to make as much.
pub proof fn nothing_is_spare(
  wanted: Shortlist,
  options: [Option],
  margin: Tenths,
  chosen: Option,
  rival: Option,
) {
  require wanted.is_choice(options, margin, chosen), options.has(rival)
  require wanted.can_cut(chosen.land, rival.land)

  claim rival.energy < chosen.energy

  prove total(wanted.prices, rival.land, wanted.prices.size)
    <= total(wanted.prices, chosen.land, wanted.prices.size)
}

// The smaller land lacks some of the other's parcels, but none that's signed or insisted on.
pub spec fn Shortlist.can_cut(self, land: [Bool], smaller: [Bool]) -> Bool {
  smaller.size == land.size and smaller != land and every i, has in smaller {
    if has { land[i] } else { @least.get(i) == false }
  }
}

pub spec fn Shortlist.is_choice(self, options: [Option], margin: Tenths, chosen: Option) -> Bool {
  options.has(chosen) and @is_contender(options, margin, chosen) and every rival in options {
    if @is_contender(options, margin, rival) { not @is_preferred(rival, chosen) }
  }
}

spec fn Shortlist.is_contender(self, options: [Option], margin: Tenths, option: Option) -> Bool {
  @allows(option.land) and every other in options {
    if @allows(other.land) { other.energy.units - option.energy.units <= margin.units }
  }
}

// The cheaper is preferred, then the one with fewer parcels, and then the one with more energy.
spec fn Shortlist.is_preferred(self, a: Option, b: Option) -> Bool {
  (cost_a, cost_b) = (total(@prices, a.land, @prices.size), total(@prices, b.land, @prices.size))
  (size_a, size_b) = (a.land.count(has => has), b.land.count(has => has))
  cost_a < cost_b
    or (cost_a == cost_b and (size_a < size_b or (size_a == size_b and a.energy > b.energy)))
}

// ## What the claims mean by qualifying

// The land has every signed parcel and all that she insists on, has nothing that's unpriced or
// ruled out, and is within her budget.
pub spec fn meets_wishes(parcels: [Parcel], budget: Int, choices: [Choice], land: [Bool]) -> Bool {
  land.size == parcels.size and bill(parcels, land) <= budget and every i, parcel in parcels {
    if parcel.is_signed {
      land[i]
    } else if land[i] {
      parcel.price is not none and not choices.has(Choice { name: parcel.name, is_included: false })
    } else {
      not choices.has(Choice { name: parcel.name, is_included: true })
    }
  }
}

spec fn bill(parcels: [Parcel], land: [Bool]) -> Int {
  range_list(0, parcels.size).sum(i => {
    if land.get(i) == true and parcels.get(i) is some(parcel) and not parcel.is_signed {
      parcel.price else 0
    } else {
      0
    }
  })
}

pub spec fn Shortlist.allows(self, land: [Bool]) -> Bool {
  land.size == @least.size
    and land.size == @most.size
    and total(@prices, land, @prices.size) <= @budget
    and every i, has in land {
      if has { @most[i] } else { not @least[i] }
    }
}

// What the land's parcels cost, among the first `count`.
spec fn total(prices: [Amount], land: [Bool], count: Int) -> Int {
  range_list(0, count).sum(i => if land.get(i) == true { prices.get(i) else 0 } else { 0 })
}
