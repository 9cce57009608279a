// Opens a windrow, and records its batches, readings, turns and losses.
part of yard

pub fn open_windrow(edit state: State, tx: Tx, name: WindrowName) -> Int {
  role = access.require_role(tx, :worker)
  if state.windrows.has(name) {
    fail error.conflict("a windrow already has that name", code: "name_taken")
  }

  state.windrows.insert(name, Windrow { mass: Mass() })
  state.log(tx, role, :opened(Opening { windrow: name }))
}

// Judging a windrow reads all of its records, so this keeps a runaway probe from stalling releases.
// It only holds back a worker's reading that repeats one of that day's, which can't change the
// verdict or the balance.
const max_records_per_windrow = 100_000

// Merges and releases have checks of their own.
pub type Work = Fact where it is not :merge(_) | :release(_)

pub fn record_work(
  edit state: State,
  tx: Tx,
  name: Str,
  day: Date,
  work: Work,
  max_records: Int = max_records_per_windrow,
) -> Int {
  role = access.require_role(tx, :worker)
  _ = find_active_windrow(state, name)
  is_full = state.records.count_by(it => it.windrow, name) >= max_records
  is_repeat = work is :reading(reading) and state.has_reading(name, day, reading.celsius)
  if is_full and is_repeat and role is not :supervisor {
    fail error.conflict(
      "the windrow has {max_records} records, and already has this reading for today",
      code: "windrow_full",
    )
  }

  add_record(edit state, tx, role, Record { windrow: name, day, fact: work })
}
