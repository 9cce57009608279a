// The stored data, and the list of rules that every change to it has to follow.
import time { Date }
import server/saved_state { Tx }
import server/store
import ./access { Role }
import ./mass { Mass }
import ./piles
import ./records { Celsius, Entry, Event, Evidence, Fact, Mark, Policy, Record }
import ./rules

// A windrow that was merged into another keeps its totals, and what remains of them is what it
// handed on.
pub data Windrow { mass: Mass, merged_into: Text? = none }

pub fn Windrow.merged_out(self) -> Int {
  if @merged_into is none { 0 } else { @mass.remaining() }
}

pub fn Windrow.available(self) -> Int {
  claim result >= 0

  if @merged_into is none { @mass.remaining() } else { 0 }
}

pub type Windrows = store.Table<Text, Windrow>  // by name

pub data HistoryIndexes {
  windrow: store.Index<Text>,
  recall: store.Index<Int>,        // by its release's number
  strike: store.Index<Int>,        // by the number of the record that it struck out
  cancellation: store.Index<Int>,  // by its recall's number
}

pub HistoryIndexes is store.Indexes<Int, Entry> {
  fn add_keys(edit self, _number: Int, entry: Entry) {
    claim every release: Int {
      @recall.has(release) == ((old @recall).has(release) or recalls(entry, release))
    }

    claim every record: Int {
      @strike.has(record) == ((old @strike).has(record) or struck_by(entry, record) is not none)
    }

    claim every recall: Int {
      @cancellation.has(recall) == ((old @cancellation).has(recall) or cancels(entry, recall))
    }

    for name in entry.event.windrows() { @windrow.add(name) }
    if entry.event is :recalled(recall) { @recall.add(recall.release) }
    if entry.event is :recall_cancelled(cancellation) { @cancellation.add(cancellation.cancels) }
    if entry.event is :corrected(correction) and correction.now is none {
      @strike.add(correction.corrects)
    }
  }
}

spec fn recalls(entry: Entry, release: Int) -> Bool {
  entry.event is :recalled(recall) and recall.release == release
}

spec fn cancels(entry: Entry, recall: Int) -> Bool {
  entry.event is :recall_cancelled(cancellation) and cancellation.cancels == recall
}

// The record as it was, if the entry strikes out the one with that number.
spec fn struck_by(entry: Entry, number: Int) -> Record? {
  :corrected(correction) = entry.event else return none
  if correction.corrects == number and correction.now is none { correction.was } else { none }
}

// A reading is found by its windrow, its day and its temperature in tenths of a degree. Days are
// numbered here, since a proof can follow the order of those keys.
pub data RecordIndexes {
  windrow: store.Index<Text>,
  reading: store.Index<(Text, Int, Int)>,
  movement: store.Index<Text>,             // a record that moves mass, by its windrow
  movement_day: store.Index<(Text, Int)>,  // the same, by its windrow and its day
  batch: store.Index<Int>,                 // by its own number
  release: store.Index<Int>,               // by its own number
  merge: store.Index<Text>,                // by its source
}

pub RecordIndexes is store.Indexes<Int, Record> {
  fn add_keys(edit self, number: Int, record: Record) {
    day = record.day.day_number()
    @windrow.add(record.windrow)
    if record.fact.moves_mass() {
      @movement.add(record.windrow)
      @movement_day.add((record.windrow, day))
    }

    if record.fact is :batch(_) { @batch.add(number) }
    if record.fact is :release(_) { @release.add(number) }
    if record.fact is :merge(merge) { @merge.add_unique(merge.from) }
    if record.fact is :reading(reading) {
      @reading.add((record.windrow, day, reading.celsius.units))
    }
  }
}

pub type State {
  pub policy: Policy? = none,
  // What has happened to the windrows, as corrected, by the number of the entry that recorded it.
  pub records: store.Table<Int, Record, store.InMemory, RecordIndexes> = store.Table(),
  pub windrows: Windrows = store.Table(),
  // Entries are numbered from 1 with no gaps, so that an auditor can see that none is missing.
  pub history: store.Table<Int, Entry, store.InMemory, HistoryIndexes> = store.Table(),
}

pub State is store.Tables

pub const database = saved_state.Database<State>.new()

// Returns the marks of a windrow's records, in the order that they were logged.
pub fn State.marks_of(self, name: Str) -> List<Mark> {
  // No record is missed, such as a cool reading.
  claim every number: Int {
    if @records.row(number) is some(record) and record.windrow == name { result.has(record.mark()) }
  }

  // None is another windrow's. Each comes once and in order, so an old reading can't count for
  // fresh material.
  claim result == @rows_of(name).map(row => row.1.mark())

  @map_records(name, (_, record) => record.mark())
}

// Returns what `to_item` makes of each of a windrow's records and its entry's number, in order.
pub fn State.map_records<T: Plain + Equal>(
  self,
  name: Str,
  to_item: pure fn(Int, Record) -> T,
) -> List<T> {
  claim result == @rows_of(name).map(row => to_item(row.0, row.1))

  // A proof can follow the order of a loop, but not that of the walk's `values`.
  spec own = @rows_of(name)
  spec var rows: [(Int, Record)] = []
  var found = List<T>()
  for row in @records.all_with_key(it => it.windrow, name) {
    invariant found == rows.map(done => to_item(done.0, done.1))
    invariant rows.strictly_sorted((a, b) => a.0 < b.0)
    invariant every done in rows { @records.row(done.0) == done.1 and done.1.windrow == name }
    invariant every done in rows {
      every number: Int {
        if _rest.rows_left().has(number) { done.0 < number }
      }
    }

    invariant every wanted in own { rows.has(wanted) or _rest.rows_left().has(wanted.0) }

    spec rows = rows + [(row.key(), row.value())]
    found.push(row.read(record => to_item(row.key(), record)))
  }

  // Two lists in the same strict order that have the same members are equal.
  prove own.strictly_sorted((a, b) => a.0 < b.0)
  proof same_members_sorted(rows, own, (a, b) => a.0 < b.0)
  found
}

// A windrow's records with their entries' numbers, lowest first. This doesn't use the index.
pub spec fn State.rows_of(self, name: Str) -> [(Int, Record)] {
  claim result.strictly_sorted((a, b) => a.0 < b.0)
  claim every row in result { @records.row(row.0) == row.1 and row.1.windrow == name }
  claim every number: Int {
    if @records.row(number) is some(record) and record.windrow == name {
      result.has((number, record))
    }
  }

  @records.entries().filter(row => row.1.windrow == name)
}

// Returns the entry of a release's current recall.
pub fn State.recall_of(self, release: Int) -> Int? {
  claim if result is some(number) {
    @is_current_recall(number, release)
  } else {
    every number: Int { not @is_current_recall(number, release) }
  }

  for row in @history.all_with_key(it => it.recall, release).reversed() {
    if @history.count_by(it => it.cancellation, row.key()) == 0 { return row.key() }
  }

  none
}

// Whether that entry recalls the release, and no entry cancels it.
spec fn State.is_current_recall(self, number: Int, release: Int) -> Bool {
  @history.row(number) is some(entry) and recalls(entry, release) and every at: Int {
    not (@history.row(at) is some(other) and cancels(other, number))
  }
}

spec fn State.has_one_recall_at_most(self) -> Bool {
  every release: Int {
    every first: Int {
      every second: Int {
        if @is_current_recall(first, release) and @is_current_recall(second, release) {
          first == second
        }
      }
    }
  }
}

pub proof fn new_state_has_no_second_recall() { claim State {}.has_one_recall_at_most() }

// Returns a record that's struck out at present, as it was at its latest strike.
pub fn State.struck_out(self, number: Int) -> Record? {
  claim (result is none)
    == (@records.has(number) or every at: Int { @strike_at(at, number) is none })
  claim every at: Int {
    if result is not none
        and @strike_at(at, number) is some(was)
        and (every later: Int {
          if later > at { @strike_at(later, number) is none }
        }) {
      result == was
    }
  }

  if @records.has(number) { return none }
  latest = try @history.all_with_key(it => it.strike, number).keys().last()
  some(:corrected(strike)) = @history.get(latest)?.event else panic("a strike is a correction")
  strike.was
}

pub spec fn State.strike_at(self, at: Int, number: Int) -> Record? {
  struck_by(try @history.row(at), number)
}

// Returns the merge that took a windrow away, and its entry's number.
pub fn State.merge_of(self, source: Str) -> (Int, Record)? {
  claim every at: Int {
    @takes_away(at, source) == (result is some((found, _)) and found == at)
  }

  claim if result is some((found, merge)) { @records.row(found) == merge }

  @records.find(it => it.merge, source)
}

pub spec fn State.takes_away(self, at: Int, source: Str) -> Bool {
  @records.row(at)?.fact is some(:merge(merge)) and merge.from == source
}

// Returns a record of the source that would outlast this merge, if it were at `entry`. This reads
// no others, so a windrow that has grown too large to judge can still be merged.
pub fn State.use_since(self, source: Str, entry: Int, merge: Record) -> Int? {
  claim if result is some(found) {
    @records.row(found) is some(record)
      and record.windrow == source
      and record.outlasts(found, merge, entry)
  } else {
    every other: Int {
      if @records.row(other) is some(record) and record.windrow == source {
        not record.outlasts(other, merge, entry)
      }
    }
  }

  for row in @records.all_with_key(it => it.movement, source).after(entry) { return row.key() }
  day = merge.day.day_number()
  @movement_after(source, day) else @reading_after(source, day)
}

// Returns the windrow's latest movement of mass, if that's for a day after `day`.
fn State.movement_after(self, name: Str, day: Int) -> Int? {
  claim if result is some(number) {
    @is_dated_after(number, name, day, fact => fact.moves_mass())
  } else {
    every number: Int {
      not @is_dated_after(number, name, day, fact => fact.moves_mass())
    }
  }

  (number, record) =
    try @records.all_by(it => it.movement_day).under(name).reversed().limit(1).to_list().first()
  if record.day.day_number() > day { number } else { none }
}

// Returns the windrow's latest reading, if that's for a day after `day`.
fn State.reading_after(self, name: Str, day: Int) -> Int? {
  claim if result is some(number) {
    @is_dated_after(number, name, day, fact => fact is :reading(_))
  } else {
    every number: Int {
      not @is_dated_after(number, name, day, fact => fact is :reading(_))
    }
  }

  (number, record) =
    try @records.all_by(it => it.reading).under(name).reversed().limit(1).to_list().first()
  if record.day.day_number() > day { number } else { none }
}

spec fn State.is_dated_after(
  self,
  number: Int,
  name: Str,
  day: Int,
  is_wanted: fn(Fact) -> Bool,
) -> Bool {
  @records.row(number) is some(record)
    and record.windrow == name
    and is_wanted(record.fact)
    and record.day.day_number() > day
}

// Whether the record, if it were at `entry`, would outlast a merge of its windrow.
pub fn State.comes_too_late(self, entry: Int, record: Record) -> Bool {
  @merge_of(record.windrow) is some((merged_at, merge)) and record.outlasts(entry, merge, merged_at)
}

pub fn State.has_reading(self, name: Str, day: Date, celsius: Celsius) -> Bool {
  @records.count_by(it => it.reading, (name, day.day_number(), celsius.units)) > 0
}

// A merge's record keeps the weight that it had at the time, which corrections may have changed.
pub fn State.kg_added(self, fact: Fact) -> Int {
  claim result == piles.weight_of(self, fact)

  if fact is :merge(merge) { @windrow(merge.from).merged_out() } else { fact.movement().net() }
}

pub fn State.windrow(self, name: Str) -> Windrow {
  @windrows.get(name) else panic("a windrow is never removed")
}

pub fn State.next_entry(self) -> Int { @history.size() + 1 }

// Adds a change's entry to the history, and returns its number.
pub fn State.log(edit self, tx: Tx, role: Role, take event: Event) -> Int {
  number = @next_entry()
  @history.insert(number, Entry { at: tx.now, by: tx.user_id, role, event })
  number
}

pub State is saved_state.Stored {
  // If a change breaks several rules, the log names the first.
  fn rules(before: State, after: State, edit tx: Tx) {
    change = rules.Change(before, after)

    // The history, in rules/history.stet.
    rules.history_only_grows(change, edit tx)
    rules.every_change_is_logged(change, edit tx)
    rules.every_entry_took_effect(change, edit tx)
    rules.role_allows_entry(change, edit tx)

    // Mass, in rules/mass.stet.
    rules.totals_add_up(change, edit tx)
    rules.merges_add_up(change, edit tx)
    rules.yard_adds_up(change, edit tx)
    rules.windrows_stay(change, edit tx)
    rules.no_shortfall_grows(change, edit tx)

    // Merges, in rules/merges.stet.
    rules.merged_away_takes_no_records(change, edit tx)
    rules.no_use_after_merge(change, edit tx)
    rules.joining_records_merge(change, edit tx)
    rules.merge_record_is_true(change, edit tx)
    rules.parting_strikes_out_merge(change, edit tx)
    rules.striking_out_merge_parts_piles(change, edit tx)

    // Records, in rules/records.stet.
    rules.restored_as_struck_out(change, edit tx)
    rules.corrections_only_amend(change, edit tx)
    rules.records_are_well_dated(change, edit tx)

    // Releases and recalls, in rules/releases.stet.
    rules.policy_is_hot_enough(change, edit tx)
    rules.releases_are_final(change, edit tx)
    rules.releases_are_sanitized(change, edit tx)
    rules.recall_is_only_current_one(change, edit tx)
    rules.cancellation_is_of_current_recall(change, edit tx)

    // So once a recall is cancelled, no other is left to keep the release off the list to recall.
    // This has to stay here: without a `proved require` of its own, this function would have to
    // prove the rules above itself, where it now leaves them to the routes.
    if not tx.skips_proof {
      proved require if before.has_one_recall_at_most() { after.has_one_recall_at_most() }
    }
  }
}

pub fn available_in(windrow: Windrow) -> Int { windrow.available() }

// How much more a windrow has gained by merges than its sources have handed to it.
pub spec fn unexplained_kg(before: Windrows, after: Windrows, name: Str) -> Int? {
  handed = try after.sum_change(before, source => {
    if source.merged_into == name { source.mass.remaining() } else { 0 }
  })

  (after.row(name)?.mass.merged_in else 0) - (before.row(name)?.mass.merged_in else 0) - handed
}
