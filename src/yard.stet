// The changes that can be made to the yard, and why each may be refused. Each returns the number of
// its entry in the history.
import error
import time { Date }
import server/saved_state { Tx }
import ./access { Role }
import ./evidence
import ./mass { Mass }
import ./records {
  Batch, Cancellation, Celsius, Correction, Fact, Kg, Loss, Merge, NewPolicy, Opening, Policy,
  Reading, Recall, Record, Release, Restoration, WindrowName, Words,
}
import ./shortfalls
import ./state { State, Windrow }
import ./totals { own_part }

pub fn find_windrow(state: State, name: Str) -> Windrow {
  state.windrows.get(name) else fail error.not_found("no windrow has that name")
}

// Refuses a windrow that has been merged into another.
pub fn find_active_windrow(state: State, name: Str) -> Windrow {
  windrow = find_windrow(state, name)
  if windrow.merged_into is not none {
    fail error.conflict("the windrow has been merged into another", code: "merged_away")
  }

  windrow
}

pub fn find_batch(state: State, entry: Int) -> Record {
  if state.records.get(entry) is some(record) and record.fact is :batch(_) { return record }
  fail error.not_found("no batch has that number, or it has been struck out")
}

pub fn find_release(state: State, entry: Int) -> Record {
  if state.records.get(entry) is some(record) and record.fact is :release(_) { return record }
  fail error.not_found("no release has that number")
}

pub fn set_policy(edit state: State, tx: Tx, new: NewPolicy) -> Int {
  role = access.require_role(tx, :supervisor)
  if new.celsius < 40 {
    fail error.with_field(error.bad_request("must be 40 to 120"), "celsius")
  }

  policy = Policy { celsius: Celsius.units(new.celsius.units), days: new.days, turns: new.turns }
  state.policy = policy
  state.log(tx, role, :set_policy(policy))
}

pub fn open_windrow(edit state: State, tx: Tx, name: WindrowName) -> Int {
  role = access.require_role(tx, :worker)
  if state.windrows.has(name) {
    fail error.conflict("a windrow already has that name", code: "name_taken")
  }

  state.windrows.insert(name, Windrow { mass: Mass() })
  state.log(tx, role, :opened(Opening { windrow: name }))
}

// Judging a windrow reads all of its records, so this keeps a runaway probe from stalling releases.
// It only holds back a worker's reading that repeats one of that day's, which can't change the
// verdict or the balance.
const max_records_per_windrow = 100_000

// Merges and releases have checks of their own, below.
pub type Work = Fact where it is not :merge(_) | :release(_)

pub fn record_work(
  edit state: State,
  tx: Tx,
  name: Str,
  day: Date,
  work: Work,
  max_records: Int = max_records_per_windrow,
) -> Int {
  role = access.require_role(tx, :worker)
  _ = find_active_windrow(state, name)
  is_full = state.records.count_by(it => it.windrow, name) >= max_records
  is_repeat = work is :reading(reading) and state.has_reading(name, day, reading.celsius)
  if is_full and is_repeat and role is not :supervisor {
    fail error.conflict(
      "the windrow has {max_records} records, and already has this reading for today",
      code: "windrow_full",
    )
  }

  add_record(edit state, tx, role, Record { windrow: name, day, fact: work })
}

pub fn merge(edit state: State, tx: Tx, from: Str, into: Str, day: Date) -> Int {
  role = access.require_role(tx, :worker)
  if from == into {
    fail error.bad_request("a windrow can't be merged into itself", code: "same_windrow")
  }

  source = find_active_windrow(state, from)
  _ = find_active_windrow(state, into)
  record = Record { windrow: into, day, fact: :merge(Merge { from, kg: source.mass.remaining() }) }
  refuse_use_after_merge(state, from, state.next_entry(), record)
  add_record(edit state, tx, role, record)
}

fn refuse_use_after_merge(state: State, source: Str, entry: Int, record: Record) {
  later = state.find_use_after_merge(source, entry, record) else return
  fail error.conflict(
    "that merge's source has been in use since, as entry {later} shows",
    code: "source_in_use",
  )
}

pub fn release(
  edit state: State,
  tx: Tx,
  name: Str,
  today: Date,
  kg: Kg,
  destination: Words,
) -> Int {
  role = access.require_role(tx, :supervisor)
  _ = find_active_windrow(state, name)
  fact = Fact.release(Release { kg, destination, evidence: evidence.find(state, name, today) })
  add_record(edit state, tx, role, Record { windrow: name, day: today, fact })
}

pub fn recall(edit state: State, tx: Tx, entry: Int, reason: Words) -> Int {
  // No mass comes back, and no record changes.
  claim identical(state.records, old state.records)
    and identical(state.windrows, old state.windrows)

  role = access.require_role(tx, :supervisor)
  released = find_release(state, entry)
  if state.recall_of(entry) is some(earlier) {
    fail error.conflict("entry {earlier} has recalled that release", code: "already_recalled")
  }

  state.log(tx, role, :recalled(Recall { release: entry, windrow: released.windrow, reason }))
}

pub fn cancel_recall(edit state: State, tx: Tx, entry: Int, reason: Words) -> Int {
  // No mass moves, and no record changes.
  claim identical(state.records, old state.records)
    and identical(state.windrows, old state.windrows)

  role = access.require_role(tx, :supervisor)
  released = find_release(state, entry)
  cancels = state.recall_of(entry)
    else fail error.conflict("that release has no current recall", code: "not_recalled")
  state.log(tx, role, :recall_cancelled(Cancellation {
    release: entry,
    cancels,
    windrow: released.windrow,
    reason,
  }))
}

fn add_record(edit state: State, tx: Tx, role: Role, record: Record) -> Int {
  totals.add(edit state.windrows, record)
  number = state.log(tx, role, :recorded(record))
  state.records.insert(number, record)
  number
}

pub type Fix = weight(Kg) | temperature(Celsius) | void

pub fn correct(edit state: State, tx: Tx, entry: Int, fix: Fix, reason: Words) -> Int {
  role = access.require_role(tx, :supervisor)
  if not state.history.has(entry) { fail error.not_found("no entry has that number") }
  was = state.records.get(entry) else fail error.conflict(
    "that entry isn't a windrow's record, or has been struck out",
    code: "not_correctable",
  )

  now = fixed(was.fact, fix).map(fact => Record { ..was, fact })
  kg_kept = if now is some(record) { state.kg_added(record.fact) } else { 0 }
  refuse_shortfall(state, was.windrow, entry, kg_taken: state.kg_added(was.fact) - kg_kept)
  if now is some(record) {
    state.records.put(entry, record)
    totals.amend(edit state.windrows, was, record)
  } else {
    state.records.remove(entry)
    totals.take_back(edit state.windrows, was)
  }

  state.log(tx, role, :corrected(Correction { corrects: entry, reason, was, now }))
}

fn refuse_shortfall(state: State, name: Str, entry: Int, kg_taken: Int) {
  short = shortfalls.find(state, name, entry, kg_taken) else return

  // A windrow's name is safe to log and to show, since it's only letters, digits and hyphens.
  reason = error.any_text("this would leave {short.windrow} short at entry {short.entry}")
  fail error.conflict(reason, code: "not_enough_mass")
}

// Returns none for a fact that's struck out.
fn fixed(fact: Fact, fix: Fix) -> Fact? {
  match (fact, fix) {
    (:release(_), _) => fail error.conflict("a release can't be changed", code: "release_is_final")
    (_, :void) => none
    (:batch(batch), :weight(kg)) => :batch(Batch { ..batch, kg })
    (:loss(loss), :weight(kg)) => :loss(Loss { ..loss, kg })
    (:reading(_), :temperature(celsius)) => :reading(Reading { celsius })
    else => fail error.conflict(
      "kg corrects a batch or a loss, and celsius a reading",
      code: "wrong_field",
    )
  }
}

pub fn restore(edit state: State, tx: Tx, entry: Int, today: Date, reason: Words) -> Int {
  role = access.require_role(tx, :supervisor)
  if not state.history.has(entry) { fail error.not_found("no entry has that number") }
  record = state.struck_out(entry) else fail error.conflict(
    "that entry isn't a windrow's record, or isn't struck out",
    code: "not_struck_out",
  )

  refuse_restoration(state, entry, record, today)
  totals.put_back(edit state.windrows, record)
  state.records.insert(entry, record)
  state.log(tx, role, :restored(Restoration {
    restores: entry,
    windrow: record.windrow,
    from: record.source(),
    reason,
  }))
}

// Every reason that a struck record can't come back, in the order that they're given.
fn refuse_restoration(state: State, entry: Int, record: Record, today: Date) {
  // It was logged while the clock was ahead.
  if record.day > today {
    fail error.conflict("that record is for a day that hasn't come yet", code: "future_day")
  }

  if state.would_be_use_after_merge(entry, record) {
    fail error.conflict(
      "that record comes after a merge that has taken its windrow away",
      code: "merged_away",
    )
  }

  refuse_shortfall(state, record.windrow, entry, kg_taken: -state.kg_added(record.fact))
  source = record.source() else return
  if state.windrow(source).merged_into is not none {
    fail error.conflict("that merge's source has been merged again since", code: "merged_away")
  }

  // This also refuses a pile that has since gone into the source, which would close a circle.
  refuse_use_after_merge(state, source, entry, record)
}

// Nothing calls this. It proves that a restoration undoes the strike just before it.
pub fn strike_and_restore(edit state: State, tx: Tx, entry: Int, today: Date, reason: Words) {
  proved require every number: Int {
    if state.history.has(number) { number <= state.history.size() }
  }

  claim if succeeds {
    every number: Int { state.records.row(number) == (old state).records.row(number) }
  }

  claim if succeeds {
    every name: Text {
      own_part(state.windrows, name) == own_part(old state.windrows, name)
    }
  }

  spec was = state.records.row(entry)
  _strike = correct(edit state, tx, entry, :void, reason)
  prove was is not none and state.strike_at(_strike, entry) == was
  _ = restore(edit state, tx, entry, today, reason)
}
