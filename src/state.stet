// The stored data, and the rules that every change to it has to follow.
import time { Date }
import server/saved_state { Tx }
import server/store
import ./access { Role }
import ./calendar
import ./mass { Mass }
import ./piles
import ./records { Celsius, Entry, Event, Evidence, Fact, Mark, Policy, Record }
import ./sanitation { Run }
import ./shortfalls

// A windrow that was merged into another keeps its totals, and what remains of them is what it
// handed on.
pub data Windrow { mass: Mass, merged_into: Text? = none }

pub fn Windrow.merged_out(self) -> Int {
  if @merged_into is none { 0 } else { @mass.remaining() }
}

pub fn Windrow.available(self) -> Int {
  claim result >= 0

  if @merged_into is none { @mass.remaining() } else { 0 }
}

pub type Windrows = store.Table<Text, Windrow>  // by name

pub data HistoryIndexes {
  windrow: store.Index<Text>,
  recall: store.Index<Int>,        // by its release's number
  strike: store.Index<Int>,        // by the number of the record that it struck out
  cancellation: store.Index<Int>,  // by its recall's number
}

pub HistoryIndexes is store.Indexes<Int, Entry> {
  fn add_keys(edit self, _number: Int, entry: Entry) {
    claim every release: Int {
      @recall.has(release) == ((old @recall).has(release) or recalls(entry, release))
    }

    claim every record: Int {
      @strike.has(record) == ((old @strike).has(record) or struck_by(entry, record) is not none)
    }

    claim every recall: Int {
      @cancellation.has(recall) == ((old @cancellation).has(recall) or cancels(entry, recall))
    }

    for name in entry.event.windrows() { @windrow.add(name) }
    if entry.event is :recalled(recall) { @recall.add(recall.release) }
    if entry.event is :recall_cancelled(cancellation) { @cancellation.add(cancellation.cancels) }
    if entry.event is :corrected(correction) and correction.now is none {
      @strike.add(correction.corrects)
    }
  }
}

spec fn recalls(entry: Entry, release: Int) -> Bool {
  entry.event is :recalled(recall) and recall.release == release
}

spec fn cancels(entry: Entry, recall: Int) -> Bool {
  entry.event is :recall_cancelled(cancellation) and cancellation.cancels == recall
}

// The record as it was, if the entry strikes out the one with that number.
spec fn struck_by(entry: Entry, number: Int) -> Record? {
  :corrected(correction) = entry.event else return none
  if correction.corrects == number and correction.now is none { correction.was } else { none }
}

// A reading is found by its windrow, its day and its temperature in tenths of a degree. Days are
// numbered here, since a proof can follow the order of those keys.
pub data RecordIndexes {
  windrow: store.Index<Text>,
  reading: store.Index<(Text, Int, Int)>,
  movement: store.Index<Text>,             // a record that moves mass, by its windrow
  movement_day: store.Index<(Text, Int)>,  // the same, by its windrow and its day
  batch: store.Index<Int>,                 // by its own number
  release: store.Index<Int>,               // by its own number
  merge: store.Index<Text>,                // by its source
}

pub RecordIndexes is store.Indexes<Int, Record> {
  fn add_keys(edit self, number: Int, record: Record) {
    day = record.day.day_number()
    @windrow.add(record.windrow)
    if record.fact.moves_mass() {
      @movement.add(record.windrow)
      @movement_day.add((record.windrow, day))
    }

    if record.fact is :batch(_) { @batch.add(number) }
    if record.fact is :release(_) { @release.add(number) }
    if record.fact is :merge(merge) { @merge.add_unique(merge.from) }
    if record.fact is :reading(reading) {
      @reading.add((record.windrow, day, reading.celsius.units))
    }
  }
}

pub type State {
  pub policy: Policy? = none,
  // What has happened to the windrows, as corrected, by the number of the entry that recorded it.
  pub records: store.Table<Int, Record, store.InMemory, RecordIndexes> = store.Table(),
  pub windrows: Windrows = store.Table(),
  // Entries are numbered from 1 with no gaps, so that an auditor can see that none is missing.
  pub history: store.Table<Int, Entry, store.InMemory, HistoryIndexes> = store.Table(),
}

pub State is store.Tables

pub const database = saved_state.Database<State>.new()

// Returns the marks of a windrow's records, in the order that they were logged.
pub fn State.marks_of(self, name: Str) -> List<Mark> {
  // No record is missed, such as a cool reading.
  claim every number: Int {
    if @records.row(number) is some(record) and record.windrow == name { result.has(record.mark()) }
  }

  // None is another windrow's. Each comes once and in order, so an old reading can't count for
  // fresh material.
  claim result == @rows_of(name).map(row => row.1.mark())

  @map_records(name, (_, record) => record.mark())
}

// Returns what `to_item` makes of each of a windrow's records and its entry's number, in order.
pub fn State.map_records<T: Plain + Equal>(
  self,
  name: Str,
  to_item: pure fn(Int, Record) -> T,
) -> List<T> {
  claim result == @rows_of(name).map(row => to_item(row.0, row.1))

  // A proof can follow the order of a loop, but not that of the walk's `values`.
  spec own = @rows_of(name)
  spec var rows: [(Int, Record)] = []
  var found = List<T>()
  for row in @records.all_with_key(it => it.windrow, name) {
    invariant found == rows.map(done => to_item(done.0, done.1))
    invariant rows.strictly_sorted((a, b) => a.0 < b.0)
    invariant every done in rows { @records.row(done.0) == done.1 and done.1.windrow == name }
    invariant every done in rows {
      every number: Int {
        if _rest.rows_left().has(number) { done.0 < number }
      }
    }

    invariant every wanted in own { rows.has(wanted) or _rest.rows_left().has(wanted.0) }

    spec rows = rows + [(row.key(), row.value())]
    found.push(row.read(record => to_item(row.key(), record)))
  }

  // Two lists in the same strict order that have the same members are equal.
  prove own.strictly_sorted((a, b) => a.0 < b.0)
  proof same_members_sorted(rows, own, (a, b) => a.0 < b.0)
  found
}

// A windrow's records with their entries' numbers, lowest first. This doesn't use the index.
pub spec fn State.rows_of(self, name: Str) -> [(Int, Record)] {
  claim result.strictly_sorted((a, b) => a.0 < b.0)
  claim every row in result { @records.row(row.0) == row.1 and row.1.windrow == name }
  claim every number: Int {
    if @records.row(number) is some(record) and record.windrow == name {
      result.has((number, record))
    }
  }

  @records.entries().filter(row => row.1.windrow == name)
}

// Returns the entry of a release's current recall.
pub fn State.recall_of(self, release: Int) -> Int? {
  claim if result is some(number) {
    @is_current_recall(number, release)
  } else {
    every number: Int { not @is_current_recall(number, release) }
  }

  for row in @history.all_with_key(it => it.recall, release).reversed() {
    if @history.count_by(it => it.cancellation, row.key()) == 0 { return row.key() }
  }

  none
}

// Whether that entry recalls the release, and no entry cancels it.
spec fn State.is_current_recall(self, number: Int, release: Int) -> Bool {
  @history.row(number) is some(entry) and recalls(entry, release) and every at: Int {
    not (@history.row(at) is some(other) and cancels(other, number))
  }
}

spec fn State.has_one_recall_at_most(self) -> Bool {
  every release: Int {
    every first: Int {
      every second: Int {
        if @is_current_recall(first, release) and @is_current_recall(second, release) {
          first == second
        }
      }
    }
  }
}

pub proof fn new_state_has_no_second_recall() { claim State {}.has_one_recall_at_most() }

// Returns a record that's struck out at present, as it was at its latest strike.
pub fn State.struck_out(self, number: Int) -> Record? {
  claim (result is none)
    == (@records.has(number) or every at: Int { @strike_at(at, number) is none })
  claim every at: Int {
    if result is not none
        and @strike_at(at, number) is some(was)
        and (every later: Int {
          if later > at { @strike_at(later, number) is none }
        }) {
      result == was
    }
  }

  if @records.has(number) { return none }
  latest = try @history.all_with_key(it => it.strike, number).keys().last()
  some(:corrected(strike)) = @history.get(latest)?.event else panic("a strike is a correction")
  strike.was
}

pub spec fn State.strike_at(self, at: Int, number: Int) -> Record? {
  struck_by(try @history.row(at), number)
}

// Returns the merge that took a windrow away, and its entry's number.
pub fn State.merge_of(self, source: Str) -> (Int, Record)? {
  claim every at: Int {
    @takes_away(at, source) == (result is some((found, _)) and found == at)
  }

  claim if result is some((found, merge)) { @records.row(found) == merge }

  @records.find(it => it.merge, source)
}

pub spec fn State.takes_away(self, at: Int, source: Str) -> Bool {
  @records.row(at)?.fact is some(:merge(merge)) and merge.from == source
}

// Returns a record of the source that would outlast this merge, if it were at `entry`. This reads
// no others, so a windrow that has grown too large to judge can still be merged.
pub fn State.use_since(self, source: Str, entry: Int, merge: Record) -> Int? {
  claim if result is some(found) {
    @records.row(found) is some(record)
      and record.windrow == source
      and record.outlasts(found, merge, entry)
  } else {
    every other: Int {
      if @records.row(other) is some(record) and record.windrow == source {
        not record.outlasts(other, merge, entry)
      }
    }
  }

  for row in @records.all_with_key(it => it.movement, source).after(entry) { return row.key() }
  day = merge.day.day_number()
  @movement_after(source, day) else @reading_after(source, day)
}

// Returns the windrow's latest movement of mass, if that's for a day after `day`.
fn State.movement_after(self, name: Str, day: Int) -> Int? {
  claim if result is some(number) {
    @is_dated_after(number, name, day, fact => fact.moves_mass())
  } else {
    every number: Int {
      not @is_dated_after(number, name, day, fact => fact.moves_mass())
    }
  }

  (number, record) =
    try @records.all_by(it => it.movement_day).under(name).reversed().limit(1).to_list().first()
  if record.day.day_number() > day { number } else { none }
}

// Returns the windrow's latest reading, if that's for a day after `day`.
fn State.reading_after(self, name: Str, day: Int) -> Int? {
  claim if result is some(number) {
    @is_dated_after(number, name, day, fact => fact is :reading(_))
  } else {
    every number: Int {
      not @is_dated_after(number, name, day, fact => fact is :reading(_))
    }
  }

  (number, record) =
    try @records.all_by(it => it.reading).under(name).reversed().limit(1).to_list().first()
  if record.day.day_number() > day { number } else { none }
}

spec fn State.is_dated_after(
  self,
  number: Int,
  name: Str,
  day: Int,
  is_wanted: fn(Fact) -> Bool,
) -> Bool {
  @records.row(number) is some(record)
    and record.windrow == name
    and is_wanted(record.fact)
    and record.day.day_number() > day
}

// Whether the record, if it were at `entry`, would outlast a merge of its windrow.
pub fn State.comes_too_late(self, entry: Int, record: Record) -> Bool {
  @merge_of(record.windrow) is some((merged_at, merge)) and record.outlasts(entry, merge, merged_at)
}

pub fn State.has_reading(self, name: Str, day: Date, celsius: Celsius) -> Bool {
  @records.count_by(it => it.reading, (name, day.day_number(), celsius.units)) > 0
}

// A merge's record keeps the weight that it had at the time, which corrections may have changed.
pub fn State.kg_added(self, fact: Fact) -> Int {
  claim result == piles.weight_of(self, fact)

  if fact is :merge(merge) { @windrow(merge.from).merged_out() } else { fact.movement().net() }
}

pub fn State.windrow(self, name: Str) -> Windrow {
  @windrows.get(name) else panic("a windrow is never removed")
}

pub fn State.next_entry(self) -> Int { @history.size() + 1 }

// Adds a change's entry to the history, and returns its number.
pub fn State.log(edit self, tx: Tx, role: Role, take event: Event) -> Int {
  number = @next_entry()
  @history.insert(number, Entry { at: tx.now, by: tx.user_id, role, event })
  number
}

pub State is saved_state.Stored {
  fn rules(before: State, after: State, edit tx: Tx) {
    State { policy, records, windrows, history } = after
    number = before.history.size() + 1

    only_appended = history.all_changes(before.history, (key, old_entry, entry) => {
      key == number and old_entry is none and entry?.by == tx.user_id and entry?.at == tx.now
    })

    kept_only_appended =
      tx.keeps_rule("the history only grows, by entries in their author's name", only_appended)
    proved require kept_only_appended

    is_logged = windrows.all_changes(before.windrows, (_, _, _) => history.has(number))
      and records.all_changes(before.records, (key, was, now) => match history.get(number)?.event {
        some(:recorded(record)) => key == number and was is none and now == record
        some(:corrected(correction)) =>
          key == correction.corrects and was == correction.was and now == correction.now
        some(:restored(restoration)) => key == restoration.restores
        else => false
      })
      and (policy == before.policy
        or (history.get(number)?.event is some(:set_policy(set)) and policy == set))
    kept_is_logged = tx.keeps_rule("every change is in the history", is_logged)
    proved require kept_is_logged

    // Otherwise a cool reading could be acknowledged and logged, and yet never be judged.
    took_effect = history.all_changes(before.history, (key, _, entry) => match entry?.event {
      some(:set_policy(set)) => policy == set
      some(:opened(opening)) =>
        windrows.has(opening.windrow) and not before.windrows.has(opening.windrow)
      some(:recorded(record)) => records.get(key) == record
      some(:corrected(correction)) => before.records.get(correction.corrects) == correction.was
        and records.get(correction.corrects) == correction.now
      some(:restored(restoration)) => not before.records.has(restoration.restores)
        and records.get(restoration.restores) is some(record)
        and record.windrow == restoration.windrow
        and record.source() == restoration.from
      some(:recalled(_) | :recall_cancelled(_)) | none => true
    })

    kept_took_effect = tx.keeps_rule("every entry in the history took effect", took_effect)
    proved require kept_took_effect

    // A record that's added under an earlier number is a restored one.
    as_struck = records.all_changes(before.records, (key, was, now) => {
      if was is none and key != number { now == before.struck_out(key) } else { true }
    })

    kept_as_struck = tx.keeps_rule("a record is restored as it was last struck out", as_struck)
    proved require kept_as_struck

    is_allowed = history.all_changes(before.history, (_, _, entry) => {
      entry is some(added) and added.role.rank == tx.role and may_log(added.role, added.event)
    })

    kept_is_allowed = tx.keeps_rule("each entry is made in a role that allows it", is_allowed)
    proved require kept_is_allowed

    // This looks only at new entries, so a colder policy that's already saved stays in force.
    is_hot_enough = history.all_changes(before.history, (_, _, entry) => {
      if entry?.event is some(:set_policy(set)) { set.celsius >= 40 } else { true }
    })

    kept_is_hot_enough = tx.keeps_rule("a new policy requires at least 40 degrees", is_hot_enough)
    proved require kept_is_hot_enough

    totals_add_up = is_total(
      before,
      after,
      fact => if fact is :batch(batch) { batch.kg } else { 0 },
      mass => mass.input,
    )
      and is_total(
        before,
        after,
        fact => if fact is :loss(loss) { loss.kg } else { 0 },
        mass => mass.lost,
      )
      and is_total(
        before,
        after,
        fact => if fact is :release(release) { release.kg } else { 0 },
        mass => mass.released,
      )
    kept_totals_add_up =
      tx.keeps_rule("a windrow's totals are the sums of its records", totals_add_up)
    proved require kept_totals_add_up

    merges_add_up = windrows.totals_match(
      before.windrows,
      key: windrow => windrow.merged_into else "",
      amount: windrow => windrow.merged_out(),
      totals: windrows,
      totals_before: before.windrows,
      total: windrow => windrow.mass.merged_in,
    )

    tx.guard_rule("a merge adds just what its source had left", merges_add_up)

    // This proves the same rule. It's restated as a sum, since a proof can follow that along a
    // chain of merges in a correction, and can't follow `totals_match`.
    if not tx.skips_proof {
      proved require every name: Text { unexplained_kg(before.windrows, windrows, name) == 0 }
    }

    // No windrow has less than nothing, so the yard never releases more than its input less losses.
    yard_adds_up = windrows.total_change(before.windrows, available_in)
      == records.total_change(before.records, kg_brought_in)
    kept_yard_adds_up = tx.keeps_rule(
      "the yard has what was weighed in, less what was lost or released",
      yard_adds_up,
    )
    proved require kept_yard_adds_up

    windrows_stay = windrows.all_changes(before.windrows, (_, _, windrow) => windrow is not none)
    kept_windrows_stay = tx.keeps_rule("a windrow is never removed", windrows_stay)
    proved require kept_windrows_stay

    // A batch there would reach the pile that it went into, without restarting that pile's count.
    only_standing = records.all_changes(before.records, (key, was, now) => match (was, now) {
      (none, some(added)) if key == number => after.is_standing(added.windrow)
      else => true
    })

    kept_only_standing =
      tx.keeps_rule("a windrow that was merged away takes no records", only_standing)
    proved require kept_only_standing

    // Otherwise fresh material could reach a pile by a restored batch, or by a merge that's
    // restored or has an earlier day, and not restart its count in time.
    nothing_follows = records.all_changes(before.records, (key, was, now) => match (was, now) {
      (none, some(added)) => (key == number or not before.comes_too_late(key, added))
        and if added.source() is some(source) {
          before.use_since(source, key, added) is none
        } else {
          true
        }
      else => true
    })

    kept_nothing_follows =
      tx.keeps_rule("no windrow is left in use after its merge", nothing_follows)
    proved require kept_nothing_follows

    added_at = if history.get(number)?.event is some(:restored(restoration)) {
      restoration.restores
    } else {
      number
    }

    // This is the harm, in terms that share no code with that rule.
    if not tx.skips_proof and not before.records.has(added_at) {
      proved require every other: Int {
        not after.hides(added_at, other)
          and (added_at == number or not after.hides(other, added_at))
      }
    }

    merges_restart = windrows.all_changes(before.windrows, (name, old_windrow, windrow) => {
      into = windrow?.merged_into else return true
      old_windrow?.merged_into == into
        or (records.get(added_at) is some(record)
          and record.windrow == into
          and record.fact is :merge(merge)
          and merge.from == name)
    })

    kept_merges_restart =
      tx.keeps_rule("a merge is recorded on the pile that it restarts", merges_restart)
    proved require kept_merges_restart

    // A restored merge's record keeps the weight that it had at the time.
    merges_are_true = records.all_changes(before.records, (key, _, record) => {
      if record is some(added) and added.fact is :merge(merge) {
        before.is_standing(merge.from)
          and windrows.get(merge.from)?.merged_into == added.windrow
          and (key != number or before.windrows.get(merge.from)?.available() == merge.kg)
      } else {
        true
      }
    })

    kept_merges_are_true =
      tx.keeps_rule("a merge's record has its source and weight", merges_are_true)
    proved require kept_merges_are_true

    // Otherwise mixed material could go back to a windrow that still has its own finished run.
    stay_merged = windrows.all_changes(before.windrows, (name, old_windrow, windrow) => {
      into = old_windrow?.merged_into else return true
      windrow?.merged_into == into
        or (history.get(number)?.event is some(:corrected(correction))
          and correction.was.fact is :merge(merge)
          and merge.from == name
          and correction.now is none)
    })

    kept_stay_merged =
      tx.keeps_rule("piles are only parted by striking out their merge", stay_merged)
    proved require kept_stay_merged

    restarts_stay = records.all_old_rows(before.records, record => {
      if record.fact is :merge(merge) {
        windrows.get(merge.from)?.merged_into is none
      } else {
        true
      }
    })

    kept_restarts_stay =
      tx.keeps_rule("a merge is only struck out by parting its piles", restarts_stay)
    proved require kept_restarts_stay

    // Otherwise a later batch could stand in for mass that had gone, and pass for a merge's
    // sanitized source or drop out of tracing.
    never_short = records.all_changes(before.records, (key, _, _) => {
      windrows.all_changes(before.windrows, (name, was, now) => {
        was is none or now is none or not goes_short(before, after, name, key)
      })
    })

    tx.guard_rule("no change takes a windrow below nothing, or further below", never_short)

    // This proves the same rule for corrections and restorations, in terms of what they take away.
    if not tx.skips_proof {
      proved require every key: Int {
        if key != number and (before.records.row(key) else records.row(key)) is some(record) {
          shortfalls.can_spare(
            before,
            record.windrow,
            key,
            shortfalls.kg_taken(before, before.records.row(key), records.row(key)),
          )
        }
      }
    }

    releases_stay = records.all_old_rows(before.records, record => record.fact is not :release(_))
    kept_releases_stay = tx.keeps_rule("a release is final", releases_stay)
    proved require kept_releases_stay

    only_amended = records.all_changes(before.records, (_, was, now) => match (was, now) {
      (some(old_record), some(record)) => is_amendment(old_record, record)
      else => true
    })

    kept_only_amended =
      tx.keeps_rule("a correction changes only a weight or a temperature", only_amended)
    proved require kept_only_amended

    is_well_dated = records.all_changes(before.records, (key, was, now) => match (was, now) {
      (none, some(added)) if key == number => may_date(added, calendar.date_at(tx.now), tx.role)
      (none, some(restored)) => restored.day <= calendar.date_at(tx.now)
      else => true
    })

    kept_is_well_dated =
      tx.keeps_rule("a record is for today, unless a supervisor enters it late", is_well_dated)
    proved require kept_is_well_dated

    is_sanitized = records.all_changes(before.records, (_, _, record) => {
      if record is some(added) and added.fact is :release(release) {
        before.bears_out(release.evidence, added.windrow, added.day)
      } else {
        true
      }
    })

    kept_is_sanitized =
      tx.keeps_rule("only a sanitized pile is released, with true evidence", is_sanitized)
    proved require kept_is_sanitized

    recalled_once = history.all_changes(before.history, (_, _, entry) => {
      some(:recalled(recall)) = entry?.event else return true
      before.records.get(recall.release) is some(record)
        and record.fact is :release(_)
        and record.windrow == recall.windrow
        and before.recall_of(recall.release) is none
    })

    kept_recalled_once =
      tx.keeps_rule("a recall is of a release that has no current recall", recalled_once)
    proved require kept_recalled_once

    cancels_current = history.all_changes(before.history, (_, _, entry) => {
      some(:recall_cancelled(cancellation)) = entry?.event else return true
      before.recall_of(cancellation.release) == cancellation.cancels
        and before.records.get(cancellation.release)?.windrow == cancellation.windrow
    })

    kept_cancels_current =
      tx.keeps_rule("a cancellation is of a release's current recall", cancels_current)
    proved require kept_cancels_current

    // So once a recall is cancelled, no other is left to keep the release off the list to recall.
    if not tx.skips_proof {
      proved require if before.has_one_recall_at_most() { after.has_one_recall_at_most() }
    }
  }
}

table may_log(role: Role, event: Event) -> Bool {
  :supervisor | _                          => true
  :worker     | :recorded(Record { fact: :release(_), .. }) => false
  :worker     | :opened(_) or :recorded(_) => true
  _           | _                          => false
}

// A later day would count before it was over, and an earlier one could fill a gap in a run.
fn may_date(record: Record, today: Date, rank: Int) -> Bool {
  record.day == today
    or (record.day < today
      and record.day.year >= 2000
      and rank == Role.supervisor.rank
      and record.fact is not :release(_))
}

// Whether a change to the record at `entry` has taken the windrow's balance below 0 kg, or further
// below, at any point from there on. Both balances are worked back from the end of the log.
fn goes_short(before: State, after: State, name: Str, entry: Int) -> Bool {
  var was = before.windrow(name).mass.remaining(), now = after.windrow(name).mass.remaining()
  for row in after.records.all_with_key(it => it.movement, name).after(entry).reversed() {
    if now < min(was, 0) { return true }
    was -= row.read(record => before.kg_added(record.fact))
    now -= row.read(record => after.kg_added(record.fact))
  }

  now < min(was, 0)
}

fn is_amendment(was: Record, now: Record) -> Bool {
  now.windrow == was.windrow and now.day == was.day and match (was.fact, now.fact) {
    (:batch(old_batch), :batch(batch)) => batch.material == old_batch.material
    (:loss(old_loss), :loss(loss)) => loss.reason == old_loss.reason
    (:reading(_), :reading(_)) => true
    else => false
  }
}

pub fn available_in(windrow: Windrow) -> Int { windrow.available() }

// How much more a windrow has gained by merges than its sources have handed to it.
pub spec fn unexplained_kg(before: Windrows, after: Windrows, name: Str) -> Int? {
  handed = try after.sum_change(before, source => {
    if source.merged_into == name { source.mass.remaining() } else { 0 }
  })

  (after.row(name)?.mass.merged_in else 0) - (before.row(name)?.mass.merged_in else 0) - handed
}

// Whether the record at `entry` is in the source of the merge at `merged_at`, where the merged pile
// would miss its mass or its temperature.
spec fn State.hides(self, merged_at: Int, entry: Int) -> Bool {
  @records.row(merged_at) is some(merging)
    and merging.fact is :merge(merge)
    and @records.row(entry) is some(record)
    and record.windrow == merge.from
    and record.fact is not :turn
    and (record.day.day_number() > merging.day.day_number()
      or (entry > merged_at and record.fact is not :reading(_)))
}

fn State.is_standing(self, name: Str) -> Bool {
  @windrows.get(name) is some(windrow) and windrow.merged_into is none
}

fn kg_brought_in(record: Record) -> Int {
  match record.fact {
    :batch(batch) => batch.kg
    :loss(loss) => -loss.kg
    :release(release) => -release.kg
    :reading(_) | :turn | :merge(_) => 0
  }
}

// Whether each windrow's `total` has moved by as much as the `amount` of its records.
inline fn is_total(
  before: State,
  after: State,
  amount: fn(Fact) -> Int,
  total: fn(Mass) -> Int,
) -> Bool {
  after.records.totals_match(
    before.records,
    key: record => record.windrow,
    amount: record => amount(record.fact),
    totals: after.windrows,
    totals_before: before.windrows,
    total: windrow => total(windrow.mass),
  )
}

// Whether the pile is sanitized, and `evidence` has the policy in force and the run that did it.
fn State.bears_out(self, evidence: Evidence, name: Str, today: Date) -> Bool {
  // An auditor who looks up the days that the evidence names will find that they were enough.
  spec first_day = evidence.first_day.day_number()
  claim if result {
    sanitation.sanitizes(
      evidence.policy,
      @rows_of(name).map(row => row.1.mark()),
      today.day_number(),
      first_day,
      first_day + evidence.days,
    )
  }

  @policy == evidence.policy
    and sanitation.judge(evidence.policy, @marks_of(name), today.day_number()) == :sanitized(Run {
      first_day: evidence.first_day.day_number(),
      days: evidence.days,
      turns: evidence.turns,
    })
}
