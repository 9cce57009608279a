// Approves a release, recalls it, and cancels a recall.
part of yard

pub fn release(
  edit state: State,
  tx: Tx,
  name: Str,
  today: Date,
  kg: Kg,
  destination: Words,
) -> Int {
  role = access.require_role(tx, :supervisor)
  _ = find_active_windrow(state, name)
  fact = Fact.release(Release { kg, destination, evidence: evidence.find(state, name, today) })
  add_record(edit state, tx, role, Record { windrow: name, day: today, fact })
}

pub fn recall(edit state: State, tx: Tx, entry: Int, reason: Words) -> Int {
  // No mass comes back, and no record changes.
  claim identical(state.records, old state.records)
    and identical(state.windrows, old state.windrows)

  role = access.require_role(tx, :supervisor)
  released = find_release(state, entry)
  if state.recall_of(entry) is some(earlier) {
    fail error.conflict("entry {earlier} has recalled that release", code: "already_recalled")
  }

  state.log(tx, role, :recalled(Recall { release: entry, windrow: released.windrow, reason }))
}

pub fn cancel_recall(edit state: State, tx: Tx, entry: Int, reason: Words) -> Int {
  // No mass moves, and no record changes.
  claim identical(state.records, old state.records)
    and identical(state.windrows, old state.windrows)

  role = access.require_role(tx, :supervisor)
  released = find_release(state, entry)
  cancels = state.recall_of(entry)
    else fail error.conflict("that release has no current recall", code: "not_recalled")
  state.log(tx, role, :recall_cancelled(Cancellation {
    release: entry,
    cancels,
    windrow: released.windrow,
    reason,
  }))
}
