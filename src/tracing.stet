// Follows batches through piles and merges: forward to the releases that hold one, and back from a
// release to all of its own. Both ways are proved against `holds`. Time here is the order of the
// log, so a point in it is an entry's number.
import ./piles { Arrival, arrives, handed_on, lists_arrivals, stays }
import ./records { Record }
import ./state { State }

// Whether that entry is a merge whose source had mass, and had the arrival in its last pile.
spec fn carries(state: State, entry: Int, arrival: Int) -> Bool {
  state.records.row(entry)?.fact is some(:merge(merge))
    and handed_on(state, merge.from) > 0
    and stays(state, arrival, merge.from, entry)
}

// Whether a batch, or what a merge brought, is in that windrow's pile just before `at`.
spec fn is_in(state: State, arrival: Int, name: Str, at: Int) -> Bool {
  claim if result { arrival < at }
  decreases max(at - arrival, 0)

  stays(state, arrival, name, at) or any merge in arrival + 1..at {
    carries(state, merge, arrival) and is_in(state, merge, name, at)
  }
}

spec fn holds(
  state: State,
  release_entry: Int,
  release: Record,
  batch_entry: Int,
  batch: Record,
) -> Bool {
  is_in(state, batch_entry, release.windrow, release_entry)
    or (batch.windrow == release.windrow
      and batch_entry > release_entry
      and batch.day < release.day)
}

// A batch's time in one windrow: from its own entry or the merge that brought it, until a new pile
// began there.
data Stay { windrow: Text, from: Int, until: Int? }

fn Stay.covers(self, name: Str, at: Int) -> Bool {
  @from < at and not (@until is some(until) and until < at) and @windrow == name
}

spec fn Stay.is_true(self, state: State) -> Bool {
  arrives(state, @from, @windrow)
    and (if @until is some(until) { arrives(state, until, @windrow) })
    and every name: Text {
      every at: Int { @covers(name, at) == stays(state, @from, name, at) }
    }
}

// Everywhere that a batch has been, and the windrow that has it now, if any.
pub type Trail { entry: Int, batch: Record, visits: List<Stay>, pub readonly now_in: Text? }

pub fn Trail.reaches(self, entry: Int, release: Record) -> Bool {
  is_late_for(@entry, @batch, entry, release)
    or @visits.any(stay => stay.covers(release.windrow, entry))
}

// Whether the batch was logged after the release, but was in its windrow before.
fn is_late_for(batch_entry: Int, batch: Record, release_entry: Int, release: Record) -> Bool {
  batch_entry > release_entry and batch.day < release.day and batch.windrow == release.windrow
}

// Keeps each windrow's arrivals for its other batches. It borrows the state, so none can go stale.
pub type Tracer { state: read State, arrivals: Map<Text, List<Arrival>> }
  claim every name, found in @arrivals { lists_arrivals(found, @state, name) }

pub fn Tracer.new(state: State) -> Tracer { Tracer { state, arrivals: Map() } }

pub fn Tracer.trail(edit self, entry: Int, batch: Record) -> Trail {
  spec state = old @state
  require @state.records.get(entry) == batch and batch.fact is :batch(_)
  claim every number: Int {
    every release: Record {
      result.reaches(number, release) == holds(state, number, release, entry, batch)
    }
  }

  claim every name: Text {
    every now: Int {
      if is_after_every_record(state, now) {
        (result.now_in == name) == (has_mass(state, name) and is_in(state, entry, name, now))
      }
    }
  }

  var stay = @stay(batch.windrow, entry), visits = List<Stay>()
  while carried_on(@state, stay) is some((merge_entry, merge)) {
    invariant every left in visits { not has_mass(state, left.windrow) }
    invariant every name: Text {
      every at: Int {
        is_in(state, entry, name, at)
          == (visits.any(left => left.covers(name, at)) or is_in(state, stay.from, name, at))
      }
    }

    visits.push(stay)
    stay = @stay(merge.windrow, merge_entry)
  }

  prove every name: Text {
    every at: Int { is_in(state, stay.from, name, at) == stay.covers(name, at) }
  }

  is_there = stay.until is none and @state.windrow(stay.windrow).available() > 0
  visits.push(stay)
  prove every name: Text {
    every at: Int {
      is_in(state, entry, name, at) == visits.any(left => left.covers(name, at))
    }
  }

  Trail { entry, batch, visits, now_in: if is_there { stay.windrow } else { none } }
}

spec fn is_after_every_record(state: State, at: Int) -> Bool {
  every entry: Int { state.records.row(entry) is none or entry < at }
}

spec fn has_mass(state: State, name: Str) -> Bool {
  state.windrows.row(name) is some(windrow)
    and windrow.merged_into is none
    and windrow.mass.remaining() > 0
}

fn Tracer.stay(edit self, name: Str, from: Int) -> Stay {
  proved require arrives(@state, from, name)
  claim identical(@state, old @state) and result.from == from and result.is_true(@state)

  state = @state
  arrivals = @arrivals.get_or_insert_by(name, () => piles.arrivals(state, name))
  prove lists_arrivals(arrivals, state, name)
  next_pile = arrivals.first_where(arrival => arrival.entry > from and arrival.begins_pile)
  Stay { windrow: name, from, until: next_pile?.entry }
}

// Returns the merge that took the batch on from there, and its entry.
fn carried_on(state: State, stay: Stay) -> (Int, Record)? {
  proved require stay.is_true(state)
  claim every entry: Int {
    carries(state, entry, stay.from) == (result is some((found, _)) and found == entry)
  }

  claim if result is some((entry, merge)) {
    arrives(state, entry, merge.windrow) and not has_mass(state, stay.windrow)
  }

  (entry, merge) = try state.merge_of(stay.windrow)
  had_mass = state.windrow(stay.windrow).merged_out() > 0
  if had_mass and stay.covers(stay.windrow, entry) { (entry, merge) } else { none }
}

// All that went into a release. `arrivals` has the entries of its pile's batches and merges, and of
// those that each merge brought.
pub type Load { entry: Int, release: Record, arrivals: Set<Int> }

pub fn Load.new(state: State, entry: Int, release: Record) -> Load {
  claim every number: Int {
    every batch: Record {
      result.has(number, batch) == holds(state, entry, release, number, batch)
    }
  }

  name = release.windrow
  var arrivals = Set<Int>(), pending = piles.pile_before(state, name, entry)
  while pending.pop() is some(arrival) {
    invariant every found: Int {
      if arrivals.has(found) or pending.has(found) { is_in(state, found, name, entry) }
    }

    invariant every own: Int {
      if stays(state, own, name, entry) { arrivals.has(own) or pending.has(own) }
    }

    invariant every merge: Int {
      every brought: Int {
        if arrivals.has(merge) and carries(state, merge, brought) {
          arrivals.has(brought) or pending.has(brought)
        }
      }
    }

    arrivals.add(arrival)
    pending.append(brought_by(state, arrival))
  }

  prove every arrival: Int {
    if is_in(state, arrival, name, entry) { arrivals.has(arrival) }
  } by {
    misses_nothing(arrivals, state, arrival, name, entry)
  }

  Load { entry, release, arrivals }
}

pub fn Load.has(self, entry: Int, batch: Record) -> Bool {
  is_late_for(entry, batch, @entry, @release) or @arrivals.has(entry)
}

// Returns the last pile of a merge's source. A batch brings only itself.
fn brought_by(state: State, arrival: Int) -> List<Int> {
  claim every brought: Int { result.has(brought) == carries(state, arrival, brought) }

  some(:merge(merge)) = state.records.get(arrival)?.fact else return []
  if state.windrow(merge.from).merged_out() == 0 { return [] }
  piles.pile_before(state, merge.from, arrival)
}

proof fn misses_nothing(found: Set<Int>, state: State, arrival: Int, name: Str, at: Int) {
  require every own: Int {
    if stays(state, own, name, at) { found.has(own) }
  }

  require every merge: Int {
    every brought: Int {
      if found.has(merge) and carries(state, merge, brought) { found.has(brought) }
    }
  }

  claim if is_in(state, arrival, name, at) { found.has(arrival) }
  decreases max(at - arrival, 0)

  prove every merge in arrival + 1..at {
    if is_in(state, merge, name, at) { found.has(merge) }
  } by {
    misses_nothing(found, state, merge, name, at)
  }
}

// No merge loses a batch whose pile still had mass, however the batch came to be in that pile. It's
// wherever the merge's own material is afterwards.
pub proof fn merge_loses_nothing(
  state: State,
  entry: Int,
  source: Str,
  batch: Int,
  name: Str,
  at: Int,
) {
  require state.records.row(entry)?.fact is some(:merge(merge)) and merge.from == source
  require handed_on(state, source) > 0 and is_in(state, entry, name, at)
  claim if is_in(state, batch, source, entry) { is_in(state, batch, name, at) }
  decreases max(entry - batch, 0)

  prove every earlier in batch + 1..entry {
    if is_in(state, earlier, source, entry) { is_in(state, earlier, name, at) }
  } by {
    merge_loses_nothing(state, entry, source, earlier, name, at)
  }
}
