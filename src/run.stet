// What one PLACE, COMPARE or CHOOSE has found so far. It keeps the study as it was when the request
// began. trials.stet adds to it, and streaming.stet tells the client.
import ./layout { Layout }
import ./pool { Pool }
import ./search { Proposal }
import ./sharing { SharedSurvey }
import ./study { Land, Study }
import ./wakes { WattHours }

// What the reply's last line counts: the stages, those of them that were shared, and the GAP lines.
pub data Counts { stages: Int = 0, shared: Int = 0, gaps: Int = 0 }

pub type Run {
  pub readonly given: Study,
  pub readonly signed: Land,
  pub readonly surveyed: SharedSurvey,
  pub readonly layouts: Pool,
  baseline: WattHours = 0,  // what the signed land made when the latest trials started from it

  // Each land that has been tried, in order, and what it made when `mark_tried` was last called.
  // That's the energy in its last LAYOUT, unless a long setback held that back.
  pub readonly tried: Map<Land, WattHours> = Map(),
  pub counts: Counts = Counts {},
}
  claim @layouts.is_for(@surveyed.ground.value)

pub fn Run.new(take given: Study) -> Run {
  signed = given.signed_land()
  Run { layouts: Pool(signed), signed, surveyed: sharing.survey_for(given), given }
}

pub fn Run.add_layout(edit self, found: Proposal) { @layouts.add(@surveyed.ground.value, found) }

pub fn Run.mark_tried(edit self, land: Land) { @tried[land] = @energy(land) }

pub fn Run.energy(self, land: Land) -> WattHours { @layouts.best(land).energy }

// Where the turbines of the land's best layout stand.
pub fn Run.sites(self, land: Land) -> List<Size> { @layouts.best(land).sites }

pub fn Run.gain(self, land: Land) -> WattHours {
  claim if @surveyed.ground.area.only_loosens(@signed, land) { result >= 0 } by {
    pool.more_land_is_never_worth_less(@layouts, @surveyed.ground.value, @signed, land)
  }

  claim if @surveyed.ground.area.only_loosens(land, @signed) { result <= 0 } by {
    // This time it's the signed land that has more.
    pool.more_land_is_never_worth_less(@layouts, @surveyed.ground.value, land, @signed)
  }

  claim if result > 0 {
    not @surveyed.ground.allows(@signed, @layouts.best(land).sites)
  }

  @energy(land) - @energy(@signed)
}

pub fn Run.approve_best(self, land: Land) -> Layout {
  ground = @surveyed.ground
  best = @layouts.best(land)
  turbines = best.sites.map(site => ground.sites[site].point)
  approved = sharing.compute(() => {
    Layout.approve(ground.area, land, turbines) catch _ { panic("a search broke a siting rule") }
  })

  if approved.energy() != best.energy { panic("a search miscounted its energy") }
  approved
}

// ## The margin

// Call this as trials start from the signed land's layout.
pub fn Run.mark_baseline(edit self) { @baseline = @energy(@signed) }

fn Run.noise(self) -> WattHours { search.noise(@surveyed.ground.value) }

// How much better the signed land has got since the trials started from it. Their gains are too low
// by up to that much, and so a pair's extra is too high.
fn Run.drift(self) -> WattHours { @energy(@signed) - @baseline }

pub fn Run.should_restart(self) -> Bool { @drift() > @noise() }

// A gain or an extra that's no more than this tells nothing.
pub fn Run.margin(self) -> WattHours { @noise() + @drift() }
