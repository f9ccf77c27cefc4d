// Runs a request's trials and scouts. A trial is a search on some choice of land.
import cores
import tasks
import server/listener { Connection }
import ./run { Run }
import ./scout { Findings, Outing }
import ./search { Plan }
import ./sharing { Search }
import ./stopping { check_still_wanted }
import ./streaming
import ./study { Land }

// This many trials advance together, a stage at a time. It's fixed, so that the answers don't
// depend on the number of cores.
const batch_size = 16

pub const max_restarts = 3

pub data Trial { land: Land, kind: Kind }

// Where a trial starts, and how hard it looks.
pub type Kind =
  | from_scratch
  | from(Land)       // starts from the best layout for that land
  | challenge(Land)  // does too, but on land that's been tried, so it neither melts nor packs
  | scouted(Land)    // starts from a scout's sketch, and works where that strays from that land's

// When a trial's layouts are sent.
pub type Timing = each_stage | at_end | silent

// Searches each trial's land, a batch at a time, and adds the best layouts to the run. Unless the
// timing is silent, it also marks those lands as tried, and tells the client of them.
pub fn try_all(edit run: Run, edit client: Connection, trials: [Trial], timing: Timing) {
  for batch in trials.chunks(batch_size) {
    plans = sharing.compute(() => batch.map(trial => plan_for(run, trial)))
    var searches = plans.map(plan => Search(run.surveyed, plan))
    while not searches.all(each => each.is_done()) {
      check_still_wanted(edit client)
      tasks.each(edit searches, max_tasks: cores.count(), (_, each) => {
        if not each.is_done() { each.advance(run.surveyed) }
      })

      is_last = searches.all(each => each.is_done())
      if is_last or timing is :each_stage {
        for each in searches {
          if each.progress is some(progress) { run.add_layout(progress.best) }
        }

        if timing is not :silent {
          streaming.send_best(edit run, edit client, batch.map(trial => trial.land))
        }
      }
    }

    run.counts.stages += searches.sum(each => each.stages_done)
    run.counts.shared += searches.sum(each => each.stages_shared)
  }
}

fn plan_for(run: Run, trial: Trial) -> Plan {
  ground = run.surveyed.ground.value
  land = trial.land
  match trial.kind {
    :from_scratch => Plan.from_scratch(ground, land)
    :from(other) if other == run.signed => Plan.from_signed(ground, land, other, run.sites(other))
    :from(other) => Plan.from_earlier(ground, land, other, run.sites(other))
    :challenge(other) => Plan.challenge(ground, land, other, run.sites(other))
    :scouted(other) => Plan.from_sketch(ground, land, run.sites(land), other, run.sites(other))
  }
}

// ## Trials against the signed land

pub fn try_signed_land(edit run: Run, edit client: Connection) {
  try_all(edit run, edit client, [Trial { land: run.signed, kind: :from_scratch }], :each_stage)
}

// Tries each land, starting from the signed land's layout, and again if that layout gets better.
pub fn try_lands(edit run: Run, edit client: Connection, lands: [Land], timing: Timing) {
  from_signed = lands.map(land => Trial { land, kind: :from(run.signed) })
  for _ in 0..=max_restarts {
    run.mark_baseline()
    try_all(edit run, edit client, from_signed, timing)
    challenge(edit run, edit client, lands)
    if not run.should_restart() { break }
  }

  streaming.send_best(edit run, edit client, lands)
}

// A trial may hit on an arrangement that the signed land allows too, so this takes each one that
// gained back to the signed land.
pub fn challenge(edit run: Run, edit client: Connection, lands: [Land]) {
  gainers = lands.filter(land => run.gain(land) > 0)
  trials = gainers.map(land => Trial { land: run.signed, kind: :challenge(land) })
  try_all(edit run, edit client, trials, :silent)
  streaming.send_best(edit run, edit client, [run.signed])
}

// ## Scouting

// Each outing counts as a stage.
pub fn send_scouts(edit run: Run, edit client: Connection, outings: [Outing]) -> List<Findings> {
  check_still_wanted(edit client)
  results = tasks.map(outings, max_tasks: cores.count(), outing => {
    sharing.findings_for(run.surveyed, outing)
  })

  run.counts.stages += results.size
  run.counts.shared += results.count(((_, was_shared)) => was_shared)
  results.map(((findings, _)) => findings)
}
