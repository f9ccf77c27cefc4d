import ./samples { rectangle, study_of }
import ./search { Proposal }

fn run_search(given: Study) -> Search {
  surveyed = survey_for(given)
  var running = Search(surveyed, Plan.from_scratch(surveyed.ground.value, [true]))
  while not running.is_done() { running.advance(surveyed) }
  running
}

fn strip(commands: [Text]) -> Study {
  study_of([rectangle("a", "signed", 0, 0, 800, 200)] + commands)
}

test "searches that run together do each stage once" with Results = Cache(1 << 20) {
  searches = simulate(only: [], () => tasks.map_index(3, _ => run_search(strip([]))))
  expect searches.all(each => each.progress == searches[0].progress)
  expect searches.sum(each => each.stages_done - each.stages_shared) == searches[0].stages_done
}

test "a changed study gets the answer that it would with no cache" {
  changed = strip([
    each(
      "CAP 1",
      "GRID 50",
      "DECAY 0.1",
      "HOMES 0,0",
      "WIND 90 0 9:500",
      "CLEARANCES 400 100 400",
      "TURBINE 80 4:0:0.75 12:900:0.75",
      "REMOVE a\nPARCEL a signed 0,0 700,0 700,200 0,200",
    ),
  ])
  uncached = with Results = Cache(0) { run_search(changed) }
  with Results = Cache(1 << 20) {
    expect run_search(strip([])).progress != uncached.progress
    expect run_search(changed).progress == uncached.progress
  }
}

test "a changed setback gets the answer that it would with no cache" {
  (before, after) = (strip(["HOMES 0,0"]), strip(["HOMES 0,0", "SETBACK a 100"]))
  uncached = with Results = Cache(0) { run_search(after) }
  with Results = Cache(1 << 20) {
    expect run_search(before).progress != uncached.progress
    expect run_search(after).progress == uncached.progress
  }
}

test "signing a parcel keeps the work that was done" with Results = Cache(1 << 20) {
  _ = run_search(strip(["UNSIGN a"]))
  again = run_search(strip([]))
  expect again.stages_shared == again.stages_done
}

test "work that fails is taken over by a task that was waiting for it"
    with Results = Cache(1 << 20) {
  key = fingerprint("work")
  done = Work.stage(Progress { current: [], best: Proposal { sites: [], energy: 7 } })
  (_, (result, was_shared)) = tasks.all(
    () => {
      _turn = Results.take_turn(key)
      _ = tasks.sleep(1s)
    },
    () => once(key, () => done),
  )
  expect result is :stage(progress) and progress.best.energy == 7 and not was_shared
}
