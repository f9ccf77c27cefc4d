// Runs one request's trials, and streams their layouts to the client. A trial is a search on some
// choice of land. They all use the study as it was when the request began.
import cores
import tasks
import server/listener { Connection }
import ./layout { Layout }
import ./pool { Pool }
import ./report
import ./scout { Findings, Outing }
import ./search { Plan, Proposal }
import ./sharing { Search, SharedSurvey }
import ./stopping { check_still_wanted }
import ./streaming
import ./study { Land, Study }
import ./wakes { WattHours }

// This many trials advance together, a stage at a time. It's fixed, so that the answers don't
// depend on the number of cores.
const batch_size = 16

pub const max_restarts = 3

pub data Trial { land: Land, kind: Kind }

// Where a trial starts, and how hard it looks.
pub type Kind =
  | from_scratch
  | from(Land)       // starts from the best layout for that land
  | challenge(Land)  // does too, but on land that's been tried, so it neither melts nor packs
  | scouted(Land)    // starts from a scout's sketch, and works where that strays from that land's

// When a trial's layouts are sent.
pub type Timing = each_stage | at_end | silent

// What the reply's last line counts: the stages, those of them that were shared, and the GAP lines.
pub data Counts { stages: Int = 0, shared: Int = 0, gaps: Int = 0 }

pub type Run {
  pub readonly given: Study,
  pub readonly signed: Land,
  pub readonly surveyed: SharedSurvey,
  pub readonly layouts: Pool,
  baseline: WattHours = 0,  // what the signed land made when the latest trials started from it

  // Each land that has been tried, in order, and what it made when `mark_tried` was last called.
  // That's the energy in its last LAYOUT, unless a long setback held that back.
  pub readonly tried: Map<Land, WattHours> = Map(),
  pub counts: Counts = Counts {},
}
  claim @layouts.is_for(@surveyed.ground.value)

pub fn Run.new(take given: Study) -> Run {
  signed = given.signed_land()
  Run { layouts: Pool(signed), signed, surveyed: sharing.survey_for(given), given }
}

pub fn Run.energy(self, land: Land) -> WattHours { @layouts.best(land).energy }

// Where the turbines of the land's best layout stand.
pub fn Run.sites(self, land: Land) -> List<Size> { @layouts.best(land).sites }

pub fn Run.mark_tried(edit self, land: Land) { @tried[land] = @energy(land) }

pub fn Run.gain(self, land: Land) -> WattHours {
  claim if @surveyed.ground.area.only_loosens(@signed, land) { result >= 0 } by {
    pool.more_land_is_never_worth_less(@layouts, @surveyed.ground.value, @signed, land)
  }

  claim if @surveyed.ground.area.only_loosens(land, @signed) { result <= 0 } by {
    // This time it's the signed land that has more.
    pool.more_land_is_never_worth_less(@layouts, @surveyed.ground.value, land, @signed)
  }

  claim if result > 0 {
    not @surveyed.ground.allows(@signed, @layouts.best(land).sites)
  }

  @energy(land) - @energy(@signed)
}

fn Run.noise(self) -> WattHours { search.noise(@surveyed.ground.value) }

// How much better the signed land has got since the trials started from it. Their gains are too low
// by up to that much, and so a pair's extra is too high.
fn Run.drift(self) -> WattHours { @energy(@signed) - @baseline }

pub fn Run.should_restart(self) -> Bool { @drift() > @noise() }

// A gain or an extra that's no more than this tells nothing.
pub fn Run.margin(self) -> WattHours { @noise() + @drift() }

pub fn Run.summary(self) -> Text {
  work = "stages={@counts.stages} shared={@counts.shared}"
  if @counts.gaps == 0 { work } else { "{work} gaps={@counts.gaps}" }
}

// ## Trials against the signed land

pub fn Run.try_signed_land(edit self, edit client: Connection) {
  @run(edit client, [Trial { land: @signed, kind: :from_scratch }], :each_stage)
}

// Tries each land, starting from the signed land's layout, and again if that layout gets better.
pub fn Run.try_lands(edit self, edit client: Connection, lands: [Land], timing: Timing) {
  from_signed = lands.map(land => Trial { land, kind: :from(@signed) })
  for _ in 0..=max_restarts {
    @baseline = @energy(@signed)
    @run(edit client, from_signed, timing)
    @challenge(edit client, lands)
    if not @should_restart() { break }
  }

  streaming.send_best(edit self, edit client, lands)
}

// A trial may hit on an arrangement that the signed land allows too, so this takes each one that
// gained back to the signed land.
pub fn Run.challenge(edit self, edit client: Connection, lands: [Land]) {
  gainers = lands.filter(land => @gain(land) > 0)
  @run(edit client, gainers.map(land => Trial { land: @signed, kind: :challenge(land) }), :silent)
  streaming.send_best(edit self, edit client, [@signed])
}

// ## Scouting

// Each outing counts as a stage.
pub fn Run.scout(edit self, edit client: Connection, outings: [Outing]) -> List<Findings> {
  check_still_wanted(edit client)
  results =
    tasks.map(outings, max_tasks: cores.count(), outing => sharing.findings_for(@surveyed, outing))
  @counts.stages += results.size
  @counts.shared += results.count(((_, was_shared)) => was_shared)
  results.map(((findings, _)) => findings)
}

pub fn Run.add_layout(edit self, found: Proposal) { @layouts.add(@surveyed.ground.value, found) }

// ## Running

pub fn Run.run(edit self, edit client: Connection, trials: [Trial], timing: Timing) {
  for batch in trials.chunks(batch_size) {
    plans = sharing.compute(() => batch.map(trial => @plan(trial)))
    var searches = plans.map(plan => Search(@surveyed, plan))
    while not searches.all(each => each.is_done()) {
      check_still_wanted(edit client)
      tasks.each(edit searches, max_tasks: cores.count(), (_, each) => {
        if not each.is_done() { each.advance(@surveyed) }
      })

      is_last = searches.all(each => each.is_done())
      if is_last or timing is :each_stage {
        for each in searches {
          if each.progress is some(progress) { @layouts.add(@surveyed.ground.value, progress.best) }
        }

        if timing is not :silent {
          streaming.send_best(edit self, edit client, batch.map(trial => trial.land))
        }
      }
    }

    @counts.stages += searches.sum(each => each.stages_done)
    @counts.shared += searches.sum(each => each.stages_shared)
  }
}

fn Run.plan(self, trial: Trial) -> Plan {
  ground = @surveyed.ground.value
  land = trial.land
  match trial.kind {
    :from_scratch => Plan.from_scratch(ground, land)
    :from(other) if other == @signed => Plan.from_signed(ground, land, other, @sites(other))
    :from(other) => Plan.from_earlier(ground, land, other, @sites(other))
    :challenge(other) => Plan.challenge(ground, land, other, @sites(other))
    :scouted(other) => Plan.from_sketch(ground, land, @sites(land), other, @sites(other))
  }
}

pub fn Run.approve_best(self, land: Land) -> Layout {
  ground = @surveyed.ground
  best = @layouts.best(land)
  turbines = best.sites.map(site => ground.sites[site].point)
  approved = sharing.compute(() => {
    Layout.approve(ground.area, land, turbines) catch _ { panic("a search broke a siting rule") }
  })

  if approved.energy() != best.energy { panic("a search miscounted its energy") }
  approved
}

pub fn Run.totals(self, approved: Layout) -> Text {
  gain = report.megawatt_hours(approved.energy() - @energy(@signed))
  "{report.totals(approved, @surveyed.ground.area.wakes.energy_alone())} gain={gain}"
}
