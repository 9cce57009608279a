// Merges one windrow into another.
part of yard

pub fn merge(edit state: State, tx: Tx, from: Str, into: Str, day: Date) -> Int {
  role = access.require_role(tx, :worker)
  if from == into {
    fail error.bad_request("a windrow can't be merged into itself", code: "same_windrow")
  }

  source = find_active_windrow(state, from)
  _ = find_active_windrow(state, into)
  record = Record { windrow: into, day, fact: :merge(Merge { from, kg: source.mass.remaining() }) }
  refuse_use_after_merge(state, from, state.next_entry(), record)
  add_record(edit state, tx, role, record)
}

fn refuse_use_after_merge(state: State, source: Str, entry: Int, record: Record) {
  later = state.find_use_after_merge(source, entry, record) else return
  fail error.conflict(
    "that merge's source has been in use since, as entry {later} shows",
    code: "source_in_use",
  )
}
