// Shares work among trials and connections. Each piece is named by a hash of all that it depends
// on, so a result can't go stale, and forgetting one only costs the time to work it out again.
import bytes { Bytes }
import cores
import lru { Lru }
import sha256
import tasks
import ./refusal { Refusal }
import ./region { Region, RegionInputs }
import ./scout { Findings, Outing }
import ./search { Plan, Progress }
import ./study { Study }
import ./survey { Survey }

const max_results = 200_000
const turn_ended = tasks.Notify.new()

pub type Fingerprint = [u8; 32]

fn fingerprint<T: Bytes<bytes.Anywhere>>(inputs: T) -> Fingerprint {
  sha256.sha256(bytes.encode(inputs))
}

// Runs `work` on another thread, so that this one goes on serving.
pub fn compute<T: Copy + Owned>(work: pure fn() -> T fails Refusal allowing tasks.Pauses) -> T {
  cores.compute(work) else fail abandoned()
}

fn abandoned() -> Refusal { Refusal(:stopped, "the server gave up this work") }

// ## What's shared

pub fn region_for(given: Study) -> Frozen<Region> {
  inputs = RegionInputs.of(given)
  key = fingerprint(("region", inputs))
  (:region(area), _) =
    once(key, () => :region(Frozen.of(Region(inputs)))) else panic("not a region")
  area
}

pub type SharedSurvey { pub readonly ground: Frozen<Survey>, key: Fingerprint }

pub fn survey_for(given: Study) -> SharedSurvey {
  area = region_for(given)
  pitch = given.pitch
  key = fingerprint(("survey", RegionInputs.of(given), pitch))
  (:survey(ground), _) =
    once(key, () => :survey(Frozen.of(Survey(area.value, pitch)))) else panic("not a survey")
  SharedSurvey { ground, key }
}

// A search that's partway done.
pub type Search {
  plan: Plan,
  key: Fingerprint,
  pub readonly progress: Progress? = none,
  pub readonly stages_done: Size = 0,
  pub readonly stages_shared: Size = 0,  // those that some other search worked out
}

pub fn Search.new(surveyed: SharedSurvey, take plan: Plan) -> Search {
  Search { key: fingerprint((surveyed.key, plan)), plan }
}

pub fn Search.is_done(self) -> Bool { @stages_done == @plan.stage_count(@progress) }

// Runs the next stage. `surveyed` has to be what the search was made with.
pub fn Search.advance(edit self, surveyed: SharedSurvey) {
  key = fingerprint(("stage", @key, @stages_done))
  (:stage(progress), was_shared) = once(key, () => {
    :stage(@plan.run_stage(surveyed.ground.value, @stages_done, @progress))
  }) else panic("not a stage")

  @progress = progress
  @stages_done += 1
  if was_shared { @stages_shared += 1 }
}

// Returns what a scout finds, and whether some other request worked that out.
pub fn findings_for(surveyed: SharedSurvey, outing: Outing) -> (Findings, Bool) {
  key = fingerprint(("outing", surveyed.key, outing))
  (:outing(findings), was_shared) =
    once(key, () => :outing(outing.run(surveyed.ground.value))) else panic("not an outing")
  (findings, was_shared)
}

// ## Doing each piece once

pub type Work = region(Frozen<Region>) | survey(Frozen<Survey>) | stage(Progress) | outing(Findings)

fn Work.approximate_bytes(self) -> Int {
  match self {
    :region(area) => area.approximate_bytes()
    :survey(ground) => ground.approximate_bytes()
    :stage(progress) =>
      256 + 8 * (progress.current.size + progress.best.sites.size + progress.packed.size)
    :outing(findings) => 256
      + 8 * findings.current.size
      + findings.leads.sum(lead => 128 + lead.land.size + 8 * lead.found.sites.size)
  }
}

// Returns the result, and whether it came from someone else. If another task is at work on it, this
// waits, and takes over if that task ends without a result.
fn once(
  key: Fingerprint,
  work: pure fn() -> Work fails Refusal allowing tasks.Pauses,
) -> (Work, Bool) {
  loop {
    if Results.get(key) is some(found) { return (found, true) }
    if Results.take_turn(key) is some(_turn) {
      result = compute(work)
      Results.put(key, result, result.approximate_bytes())
      return (result, false)
    }

    if not turn_ended.wait_until(() => not Results.is_underway(key)) { fail abandoned() }
  }
}

pub shared port Results = Cache { get, put, take_turn, end_turn, is_underway }

pub type Cache { results: Lru<Fingerprint, Work>, underway: Set<Fingerprint> = Set() }

// The turn to work out one result. It ends however its task does, even in a panic.
pub unique type Turn { key: Fingerprint } cleanup Results.end_turn(key)

pub fn Cache.new(max_bytes: Size) -> Cache { Cache { results: Lru.new(max_results, max_bytes) } }

fn Cache.get(edit self, key: Fingerprint) -> Work? { @results.get(key) }

fn Cache.put(edit self, key: Fingerprint, take result: Work, size: Int) {
  _ = @results.put(key, result, size)
}

fn Cache.take_turn(edit self, key: Fingerprint) -> Turn? {
  if @underway.add(key) { Turn { key } } else { none }
}

fn Cache.end_turn(edit self, key: Fingerprint) {
  @underway.swap_remove(key)
  turn_ended.wake_all()
}

fn Cache.is_underway(self, key: Fingerprint) -> Bool { @underway.has(key) }
