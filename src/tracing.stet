// Follows batches through piles and merges: forward to the releases that hold one, and back from a
// release to all of its own. Both ways are proved against `holds`. Time here is the order of the
// log, so a point in it is an entry's number.
import time { Date }
import ./piles { Arrival, arrives, handed_on, lists_arrivals, stays }
import ./records { Record }
import ./state { State }

// Whether that entry is a merge whose source had mass, and had the arrival in its last pile.
spec fn carries(state: State, entry: Int, arrival: Int) -> Bool {
  state.records.row(entry)?.fact is some(:merge(merge))
    and handed_on(state, merge.from) > 0
    and stays(state, arrival, merge.from, entry)
}

// Whether a batch or a merge is that arrival, or came with it through any chain of merges.
spec fn is_part_of(state: State, part: Int, arrival: Int) -> Bool {
  claim if result { part <= arrival }
  decreases max(arrival - part, 0)

  part == arrival or any merge in part + 1..arrival + 1 {
    carries(state, merge, part) and is_part_of(state, merge, arrival)
  }
}

// Whether a batch, or what a merge brought, is in that windrow's pile just before `at`.
spec fn is_in(state: State, part: Int, name: Str, at: Int) -> Bool {
  any arrival: Int {
    is_part_of(state, part, arrival) and stays(state, arrival, name, at)
  }
}

// Whether a batch or a merge was logged after the release, but was in its windrow before.
spec fn is_late_for(state: State, arrival: Int, entry: Int, release: Record) -> Bool {
  arrives(state, arrival, release.windrow)
    and arrival > entry
    and state.records.row(arrival) is some(record)
    and record.day < release.day
}

spec fn holds(state: State, entry: Int, release: Record, batch: Int) -> Bool {
  is_in(state, batch, release.windrow, entry) or any late: Int {
    is_part_of(state, batch, late) and is_late_for(state, late, entry, release)
  }
}

// A batch's time in one windrow: from its own entry or the merge that brought it, which is for
// `day`, until a new pile began there.
data Stay { windrow: Text, from: Int, day: Date, until: Int? }

fn Stay.covers(self, name: Str, at: Int) -> Bool {
  @from < at and not (@until is some(until) and until < at) and @windrow == name
}

fn Stay.began_late_for(self, entry: Int, release: Record) -> Bool {
  @from > entry and @day < release.day and @windrow == release.windrow
}

spec fn Stay.is_true(self, state: State) -> Bool {
  arrives(state, @from, @windrow)
    and state.records.row(@from)?.day == @day
    and (if @until is some(until) { arrives(state, until, @windrow) })
    and every name: Text {
      every at: Int { @covers(name, at) == stays(state, @from, name, at) }
    }
}

// Everywhere that a batch has been, and the windrow that has it now, if any.
pub type Trail { visits: List<Stay>, pub readonly now_in: Text? }

pub fn Trail.reaches(self, entry: Int, release: Record) -> Bool {
  @visits.any(stay => stay.covers(release.windrow, entry) or stay.began_late_for(entry, release))
}

// Keeps each windrow's arrivals for its other batches. It borrows the state, so none can go stale.
pub type Tracer { state: read State, arrivals: Map<Text, List<Arrival>> }
  claim every name, found in @arrivals { lists_arrivals(found, @state, name) }

pub fn Tracer.new(state: State) -> Tracer { Tracer { state, arrivals: Map() } }

pub fn Tracer.trail(edit self, entry: Int, batch: Record) -> Trail {
  spec state = old @state
  require @state.records.get(entry) == batch and batch.fact is :batch(_)
  claim every number: Int {
    every release: Record {
      result.reaches(number, release) == holds(state, number, release, entry)
    }
  }

  claim every name: Text {
    every now: Int {
      if is_after_every_record(state, now) {
        (result.now_in == name) == (has_mass(state, name) and is_in(state, entry, name, now))
      }
    }
  }

  var stay = @stay(entry, batch), visits = List<Stay>()
  while carried_on(@state, stay) is some((merge_entry, merge)) {
    invariant every left in visits { left.is_true(state) and not has_mass(state, left.windrow) }
    invariant every arrival: Int {
      is_part_of(state, entry, arrival)
        == (visits.any(left => left.from == arrival) or is_part_of(state, stay.from, arrival))
    }

    visits.push(stay)
    stay = @stay(merge_entry, merge)
  }

  is_there = stay.until is none and @state.windrow(stay.windrow).available() > 0
  visits.push(stay)
  prove every arrival: Int {
    is_part_of(state, entry, arrival) == visits.any(left => left.from == arrival)
  }

  Trail { visits, now_in: if is_there { stay.windrow } else { none } }
}

spec fn is_after_every_record(state: State, at: Int) -> Bool {
  every entry: Int { state.records.row(entry) is none or entry < at }
}

spec fn has_mass(state: State, name: Str) -> Bool {
  state.windrows.row(name) is some(windrow)
    and windrow.merged_into is none
    and windrow.mass.remaining() > 0
}

fn Tracer.stay(edit self, from: Int, record: Record) -> Stay {
  proved require @state.records.row(from) == record and record.fact is :batch(_) | :merge(_)
  claim identical(@state, old @state) and result.from == from and result.is_true(@state)

  (state, name) = (@state, record.windrow)
  arrivals = @arrivals.get_or_insert_by(name, () => piles.arrivals(state, name))
  prove lists_arrivals(arrivals, state, name)
  next_pile = arrivals.first_where(arrival => arrival.entry > from and arrival.begins_pile)
  Stay { windrow: name, from, day: record.day, until: next_pile?.entry }
}

// Returns the merge that took the batch on from there, and its entry.
fn carried_on(state: State, stay: Stay) -> (Int, Record)? {
  proved require stay.is_true(state)
  claim every entry: Int {
    carries(state, entry, stay.from) == (result is some((found, _)) and found == entry)
  }

  claim if result is some((entry, merge)) {
    state.records.row(entry) == merge
      and merge.fact is :merge(_)
      and not has_mass(state, stay.windrow)
  }

  (entry, merge) = try state.merge_of(stay.windrow)
  had_mass = state.windrow(stay.windrow).merged_out() > 0
  if had_mass and stay.covers(stay.windrow, entry) { (entry, merge) } else { none }
}

// Returns the entries of all that went into a release: its pile's batches and merges, those that
// were logged late, and those that each merge brought.
pub fn load_of(state: State, entry: Int, release: Record) -> Set<Int> {
  claim every batch: Int { result.has(batch) == holds(state, entry, release, batch) }

  own = piles.pile_before(state, release.windrow, entry) + late_arrivals(state, entry, release)
  parts_of(state, own)
}

fn late_arrivals(state: State, entry: Int, release: Record) -> List<Int> {
  claim every arrival: Int {
    result.has(arrival) == is_late_for(state, arrival, entry, release)
  }

  var found = List<Int>()
  for row in state.records.all_with_key(it => it.movement, release.windrow).after(entry) {
    invariant every arrival: Int {
      found.has(arrival)
        == (is_late_for(state, arrival, entry, release) and not _rest.rows_left().has(arrival))
    }

    if row.read(record => record.fact is :batch(_) | :merge(_) and record.day < release.day) {
      found.push(row.key())
    }
  }

  found
}

fn parts_of(state: State, arrivals: [Int]) -> Set<Int> {
  claim every part: Int {
    result.has(part) == any arrival in arrivals { is_part_of(state, part, arrival) }
  }

  var parts = Set<Int>(), pending = copy arrivals
  while pending.pop() is some(part) {
    invariant every found: Int {
      if parts.has(found) or pending.has(found) {
        any arrival in arrivals { is_part_of(state, found, arrival) }
      }
    }

    invariant every arrival in arrivals { parts.has(arrival) or pending.has(arrival) }
    invariant every merge: Int {
      every brought: Int {
        if parts.has(merge) and carries(state, merge, brought) {
          parts.has(brought) or pending.has(brought)
        }
      }
    }

    parts.add(part)
    pending.append(brought_by(state, part))
  }

  prove every part: Int {
    every arrival in arrivals {
      if is_part_of(state, part, arrival) { parts.has(part) }
    }
  } by {
    misses_nothing(parts, state, part, arrival)
  }

  parts
}

// Returns the last pile of a merge's source. A batch brings only itself.
fn brought_by(state: State, arrival: Int) -> List<Int> {
  claim every brought: Int { result.has(brought) == carries(state, arrival, brought) }

  some(:merge(merge)) = state.records.get(arrival)?.fact else return []
  if state.windrow(merge.from).merged_out() == 0 { return [] }
  piles.pile_before(state, merge.from, arrival)
}

proof fn misses_nothing(found: Set<Int>, state: State, part: Int, arrival: Int) {
  require every merge: Int {
    every brought: Int {
      if found.has(merge) and carries(state, merge, brought) { found.has(brought) }
    }
  }

  claim if found.has(arrival) and is_part_of(state, part, arrival) { found.has(part) }
  decreases max(arrival - part, 0)

  prove every merge in part + 1..arrival + 1 {
    if found.has(arrival) and is_part_of(state, merge, arrival) { found.has(merge) }
  } by {
    misses_nothing(found, state, merge, arrival)
  }
}

// No merge loses a batch whose pile still had mass, however the batch came to be in that pile. It's
// wherever the merge's own material is afterwards, and in any release that the merge was late for.
pub proof fn merge_loses_nothing(state: State, entry: Int, source: Str, batch: Int) {
  require state.records.row(entry)?.fact is some(:merge(merge)) and merge.from == source
  require handed_on(state, source) > 0 and is_in(state, batch, source, entry)
  claim every name: Text {
    every at: Int {
      if is_in(state, entry, name, at) { is_in(state, batch, name, at) }
    }
  }

  claim every number: Int {
    every release: Record {
      if holds(state, number, release, entry) { holds(state, number, release, batch) }
    }
  }

  prove every arrival: Int {
    if is_part_of(state, entry, arrival) { is_part_of(state, batch, arrival) }
  } by {
    prove every earlier: Int {
      if is_part_of(state, batch, earlier) and is_part_of(state, earlier, arrival) {
        is_part_of(state, batch, arrival)
      }
    } by {
      parts_nest(state, batch, earlier, arrival)
    }
  }
}

proof fn parts_nest(state: State, part: Int, middle: Int, arrival: Int) {
  claim if is_part_of(state, part, middle) and is_part_of(state, middle, arrival) {
    is_part_of(state, part, arrival)
  }

  decreases max(middle - part, 0)

  prove every merge in part + 1..middle + 1 {
    if is_part_of(state, merge, middle) and is_part_of(state, middle, arrival) {
      is_part_of(state, merge, arrival)
    }
  } by {
    parts_nest(state, merge, middle, arrival)
  }
}
