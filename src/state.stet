// The saved studies.
import server/rules
import server/saved_state
import server/store
import ./refusal { Refusal }
import ./study { Change, Name, Parcel, Study, are_separate }

const max_studies = 200

pub type State {
  studies: store.Table<Name, Study> = store.Table(max_rows: max_studies),

  // All studies share this count, so one that's deleted and made again never repeats a revision.
  last_revision: Int = 0,
}

pub State is store.Tables

pub State is saved_state.Stored {
  // Testing every pair of parcels would slow each change down, so this is proved and never run.
  fn rules(before: State, after: State, edit _tx: saved_state.Tx) {
    proved require if before.has_no_overlaps() { after.has_no_overlaps() }
  }
}

spec fn State.has_no_overlaps(self) -> Bool {
  every name: Name {
    if @studies.row(name) is some(saved) { are_separate(saved.parcels) }
  }
}

pub proof fn new_state_has_no_overlaps() { claim State {}.has_no_overlaps() }

pub const database = saved_state.Database<State>.new()

pub fn State.names(self) -> List<Name> { @studies.all().keys() }

pub fn State.study(self, name: Name) -> Study {
  @studies.get(name) else fail Refusal(:missing, "there is no study named {name}")
}

pub fn State.revision_of(self, name: Name) -> Int? { @studies.read(name, found => found.revision) }

// Creates the study if it's new, and returns its revision.
pub fn State.open(edit self, name: Name) -> Int {
  if @studies.get(name) is some(found) { return found.revision }
  if @studies.size() >= max_studies { fail Refusal(:full, "there are {max_studies} studies") }
  @last_revision += 1
  @studies.insert(name, Study { revision: @last_revision })
  @last_revision
}

// Returns the study's new revision, and any parcel that was removed.
pub fn State.apply(edit self, name: Name, study_change: Change) -> (Int, Parcel?) {
  var changed = @study(name)
  removed = changed.apply(study_change)
  @last_revision += 1
  changed.revision = @last_revision
  @studies.put(name, changed)
  (@last_revision, removed)
}

pub fn State.delete(edit self, name: Name) {
  _ = @study(name)
  @studies.remove(name)
}

// Runs `apply` on a draft of the State, and waits until its edits are on disk. If it fails, they're
// discarded.
pub fn change<T: Copy + Owned>(apply: pure fn(edit State) -> T fails Refusal uses nothing) -> T {
  database.change(rules.no_caller(), (draft, _) => apply(edit draft))
}
