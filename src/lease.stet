// The rules of a CHOOSE: which sets of parcels qualify, and which of them is chosen. A set is given
// as land, so it includes the signed parcels.
import bytes { Bytes }
import ./decimals { Tenths }
import ./refusal { Refusal }
import ./study { Amount, Choice, Land, Study }

const max_candidates = 100

// What the land manager can lease, and what she can spend.
pub data Shortlist {
  budget: Amount,
  least: Land,           // the signed land, with the parcels that she insists on
  most: Land,            // the signed land, with every candidate
  prices: List<Amount>,  // for each parcel, and 0 for one that's signed
}

pub Shortlist is Bytes

pub fn Shortlist.of(given: Study, budget: Amount, choices: [Choice]) -> Shortlist {
  least = given.land_with(choices)
  var most = Land(), prices = List<Amount>(), candidates = 0
  for parcel in given.parcels {
    is_insisted = choices.has(Choice { name: parcel.name, is_included: true })
    is_ruled_out = choices.has(Choice { name: parcel.name, is_included: false })
    if parcel.is_signed and (is_insisted or is_ruled_out) {
      fail Refusal(:bad, "{parcel.name} is already signed")
    }

    if is_insisted and parcel.price is none { fail Refusal(:bad, "{parcel.name} has no PRICE") }
    is_candidate = not parcel.is_signed and not is_ruled_out and parcel.price is not none
    if is_candidate { candidates += 1 }
    most.push(parcel.is_signed or is_candidate)
    prices.push(if is_candidate and parcel.price is some(price) { price } else { 0 })
  }

  made = Shortlist { budget, least, most, prices }
  if made.cost(least) > budget { fail Refusal(:bad, "what you insist on is over the budget") }
  if candidates > max_candidates {
    fail Refusal(:full, "there can be {max_candidates} candidates, so rule some out")
  }

  made
}

pub fn Shortlist.cost(self, land: Land) -> Int {
  var total = 0
  for i, price in @prices {
    if land[i] { total += price }
  }

  total
}

pub fn Shortlist.qualifies(self, land: Land) -> Bool {
  includes(land, @least) and includes(@most, land) and @cost(land) <= @budget
}

pub fn includes(more: Land, less: Land) -> Bool {
  more.size == less.size and every i, is_included in less { more[i] or not is_included }
}

// The indexes of the parcels that one land has and the other lacks.
pub fn added(more: Land, less: Land) -> List<Size> {
  List.filled_by(more.size, i => Size(i)).filter(i => more[i] and not less[i])
}

// ## The choice

// A land, and the megawatt-hours that its last LAYOUT gave.
pub data Option { land: Land, energy: Tenths }

// Returns the cheapest qualifying option that's within the margin of the best, or none if no option
// qualifies.
pub fn Shortlist.choose(self, options: [Option], margin: Tenths) -> Option? {
  qualifying = options.filter(option => @qualifies(option.land))
  best = try qualifying.max_by(option => option.energy)
  qualifying.filter(option => best.energy - option.energy <= margin).min_by(option => {
    parcels = added(option.land, @least)
    (@cost(option.land), parcels.size, -option.energy, parcels)
  })
}
