// Puts back a record that was struck out.
part of yard

pub fn restore(edit state: State, tx: Tx, entry: Int, today: Date, reason: Words) -> Int {
  role = access.require_role(tx, :supervisor)
  if not state.history.has(entry) { fail error.not_found("no entry has that number") }
  record = state.struck_out(entry) else fail error.conflict(
    "that entry isn't a windrow's record, or isn't struck out",
    code: "not_struck_out",
  )

  refuse_restoration(state, entry, record, today)
  totals.put_back(edit state.windrows, record)
  state.records.insert(entry, record)
  state.log(tx, role, :restored(Restoration {
    restores: entry,
    windrow: record.windrow,
    from: record.source(),
    reason,
  }))
}

// Every reason that a struck record can't come back, in the order that they're given.
fn refuse_restoration(state: State, entry: Int, record: Record, today: Date) {
  // It was logged while the clock was ahead.
  if record.day > today {
    fail error.conflict("that record is for a day that hasn't come yet", code: "future_day")
  }

  if state.would_be_use_after_merge(entry, record) {
    fail error.conflict(
      "that record comes after a merge that has taken its windrow away",
      code: "merged_away",
    )
  }

  refuse_shortfall(state, record.windrow, entry, kg_taken: -state.kg_added(record.fact))
  source = record.source() else return
  if state.windrow(source).merged_into is not none {
    fail error.conflict("that merge's source has been merged again since", code: "merged_away")
  }

  // This also refuses a pile that has since gone into the source, which would close a circle.
  refuse_use_after_merge(state, source, entry, record)
}
