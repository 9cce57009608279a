// Follows batches through piles and merges, to the releases that hold them. Time here is the order
// of the log, so a point in it is an entry's number.
import ./piles { Arrival }
import ./records { Record }
import ./state { State }

// A batch's time in one windrow: from its own entry or the merge that brought it, until a new pile
// began there.
data Stay { windrow: Text, from: Int, until: Int? }

fn Stay.covers(self, name: Str, at: Int) -> Bool {
  @from < at and not (@until is some(until) and until < at) and @windrow == name
}

// Everywhere that a batch has been.
pub type Trail { entry: Int, batch: Record, stays: List<Stay> }

pub fn Trail.reaches(self, entry: Int, release: Record) -> Bool {
  is_late_for(@entry, @batch, entry, release)
    or @stays.any(stay => stay.covers(release.windrow, entry))
}

// Returns the windrow that has the batch now, if any.
pub fn Trail.now_in(self, state: State) -> Text? {
  stay = @stays.last() else panic("a trail begins at the batch's own windrow")
  if stay.until is none and state.windrow(stay.windrow).available() > 0 {
    stay.windrow
  } else {
    none
  }
}

// Whether the batch was logged after the release, but was in its windrow before.
fn is_late_for(batch_entry: Int, batch: Record, release_entry: Int, release: Record) -> Bool {
  batch_entry > release_entry and batch.day < release.day and batch.windrow == release.windrow
}

// Keeps each windrow's arrivals for its other batches. It borrows the state, so none can go stale.
pub type Tracer { pub readonly state: read State, arrivals: Map<Text, List<Arrival>> }

pub fn Tracer.new(state: State) -> Tracer { Tracer { state, arrivals: Map() } }

pub fn Tracer.trail(edit self, entry: Int, batch: Record) -> Trail {
  var stay = @stay(batch.windrow, entry), stays: List<Stay> = [stay]
  while carried_on(@state, stay) is some((merge_entry, merge)) {
    stay = @stay(merge.windrow, merge_entry)
    stays.push(stay)
  }

  Trail { entry, batch, stays }
}

fn Tracer.stay(edit self, name: Str, from: Int) -> Stay {
  state = @state
  arrivals = @arrivals.get_or_insert_by(name, () => piles.arrivals(state, name))
  next_pile = arrivals.first_where(arrival => arrival.entry > from and arrival.begins_pile)
  Stay { windrow: name, from, until: next_pile?.entry }
}

// Returns the merge that took the batch on from there, and its entry.
fn carried_on(state: State, stay: Stay) -> (Int, Record)? {
  (entry, merge) = try state.merge_of(stay.windrow)
  has_mass = state.windrow(stay.windrow).merged_out() > 0
  if has_mass and stay.covers(stay.windrow, entry) { (entry, merge) } else { none }
}

// All that went into a release. `arrivals` has the entries of its pile's batches and merges, and of
// those that each merge brought.
pub type Load { entry: Int, release: Record, arrivals: Set<Int> }

pub fn Load.new(state: State, entry: Int, release: Record) -> Load {
  var arrivals = Set<Int>(), pending = piles.pile_before(state, release.windrow, entry)
  while pending.pop() is some(arrival) {
    arrivals.add(arrival)
    pending.append(brought_by(state, arrival))
  }

  Load { entry, release, arrivals }
}

pub fn Load.has(self, entry: Int, batch: Record) -> Bool {
  is_late_for(entry, batch, @entry, @release) or @arrivals.has(entry)
}

// Returns the last pile of a merge's source. A batch brings only itself.
fn brought_by(state: State, arrival: Int) -> List<Int> {
  some(:merge(merge)) = state.records.get(arrival)?.fact else return []
  if state.windrow(merge.from).merged_out() == 0 { return [] }
  piles.pile_before(state, merge.from, arrival)
}
