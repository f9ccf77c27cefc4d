// A study is all that the land manager has supplied about one wind farm.
import ./geometry { Distance, Point }
import ./outline { Outline }
import ./refusal { Refusal }
import ./turbine { Turbine }
import ./wakes { Decay }
import ./wind { Rose, Sector }

const max_parcels = 500
const max_corners_in_all = 20_000
const max_homes = 10_000
pub const max_turbines = 500
pub const max_amount = 1_000_000_000

pub type Name = Text where is_name(it)

// A name can't begin with a dash, since `-name` leaves a parcel out of a trial.
fn is_name(text: Str) -> Bool {
  1 <= text.size <= 40
    and not text.starts_with("-")
    and text.bytes.all(c => c is 'a'..='z' | 'A'..='Z' | '0'..='9' | '-' | '_')
}

// A price or a budget.
pub type Amount = Int where 0 <= it <= max_amount

pub data Parcel {
  name: Name,
  outline: Outline,
  is_signed: Bool,
  price: Amount? = none,
  setback: Distance? = none,  // Where it's included, its homes get this and not the home clearance.
}

// How far a turbine's tower has to be from each of these.
pub data Clearances { home: Distance, unleased: Distance, turbine: Distance }

pub type Cap = Int where 0 <= it <= max_turbines

pub data Study {
  revision: Int = 0,
  parcels: List<Parcel> = [],  // These are in order of their names, and no two overlap.
  homes: List<Point> = [],
  clearances: Clearances? = none,
  turbine: Turbine? = none,
  rose: Rose = Rose.calm(),
  cap: Cap? = none,
  pitch: Distance = 100,  // of the grid of candidate sites
  decay: Decay = 0.075,   // the usual value on land
}

pub type Change =
  | add_parcel(Parcel)
  | remove_parcel(Name)
  | set_signed(Name, Bool)
  | set_price(Name, Amount?)
  | set_setback(Name, Distance?)
  | set_homes(List<Point>)
  | set_clearances(Clearances)
  | set_turbine(Turbine)
  | set_sector(Sector)
  | set_cap(Cap)
  | set_pitch(Distance)
  | set_decay(Decay)

// Returns the parcel that the change removed, if any.
pub fn Study.apply(edit self, change: Change) -> Parcel? {
  claim if are_separate(old @parcels) { are_separate(@parcels) }

  match change {
    :add_parcel(parcel) => @add_parcel(parcel)
    :remove_parcel(name) => return @parcels.remove(@find_parcel(name))
    :set_signed(name, is_signed) => {
      index = @find_parcel(name)
      @parcels[index].is_signed = is_signed
    }
    :set_price(name, price) => {
      index = @find_parcel(name)
      @parcels[index].price = price
    }
    :set_setback(name, setback) => {
      index = @find_parcel(name)
      @parcels[index].setback = setback
    }
    :set_homes(homes) => {
      if homes.size > max_homes { fail Refusal(:full, "a study can have {max_homes} homes") }
      @homes = homes
    }
    :set_clearances(clearances) => @clearances = clearances
    :set_turbine(model) => @turbine = model
    :set_sector(sector) => @rose = @rose.with_sector(sector)
    :set_cap(cap) => @cap = cap
    :set_pitch(pitch) => @pitch = pitch
    :set_decay(decay) => @decay = decay
  }

  none
}

fn Study.find_parcel(self, name: Name) -> Size {
  @parcels.find_where(parcel => parcel.name == name)
    else fail Refusal(:missing, "there is no parcel named {name}")
}

fn Study.add_parcel(edit self, parcel: Parcel) {
  claim if are_separate(old @parcels) { are_separate(@parcels) }

  if @parcels.any(other => other.name == parcel.name) {
    fail Refusal(:exists, "there is already a parcel named {parcel.name}")
  }

  corners = @parcels.sum(other => other.outline.edges.size) + parcel.outline.edges.size
  if @parcels.size >= max_parcels or corners > max_corners_in_all {
    fail Refusal(:full, "a study can have {max_parcels} parcels and {max_corners_in_all} corners")
  }

  // Ground in two parcels could be both leased and unleased.
  if @parcels.first_where(other => other.outline.overlaps(parcel.outline)) is some(other) {
    fail Refusal(:overlap, "it overlaps {other.name}")
  }

  @parcels.insert(@parcels.partition_point(other => other.name < parcel.name), parcel)
}

pub spec fn are_separate(parcels: [Parcel]) -> Bool {
  every i, first in parcels {
    every j, second in parcels {
      if first.outline.overlaps(second.outline) returns true { i == j }
    }
  }
}

// ## Land for trials

// For each of a study's parcels, whether a trial includes it.
pub type Land = List<Bool>

pub fn with_parcel(take land: Land, index: Size) -> Land {
  land[index] = true
  land
}

pub fn without_parcel(take land: Land, index: Size) -> Land {
  land[index] = false
  land
}

pub fn includes(more: Land, less: Land) -> Bool {
  more.size == less.size and every i, is_included in less { more[i] or not is_included }
}

// The indexes of the parcels that one land has and the other lacks.
pub fn added(more: Land, less: Land) -> List<Size> {
  List.filled_by(more.size, i => Size(i)).filter(i => more[i] and not less[i])
}

// A parcel that a trial includes or leaves out, whether or not it's signed.
pub data Choice { name: Name, is_included: Bool }

pub fn Study.signed_land(self) -> Land { @parcels.map(parcel => parcel.is_signed) }

pub fn Study.land_with(self, choices: [Choice]) -> Land {
  // A parcel is included if it's signed, unless a choice says otherwise.
  claim if succeeds {
    result.size == @parcels.size and every i, parcel in @parcels {
      result[i] == parcel.is_signed
        or choices.has(Choice { name: parcel.name, is_included: result[i] })
    }
  }

  claim if succeeds {
    every choice in choices {
      any i, parcel in @parcels {
        parcel.name == choice.name and result[i] == choice.is_included
      }
    }
  }

  var land = @signed_land(), named = Set<Size>()
  for done, choice in choices {
    invariant every earlier in choices[..done] {
      any i, parcel in @parcels {
        parcel.name == earlier.name and named.has(i) and land[i] == earlier.is_included
      }
    }

    index = @find_parcel(choice.name)
    if not named.add(index) { fail Refusal(:bad, "{choice.name} is named twice") }
    land[index] = choice.is_included
  }

  land
}
