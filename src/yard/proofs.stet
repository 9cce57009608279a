// Nothing calls what's here. It makes several changes in a row, to prove something about them.
part of yard

// A restoration undoes the strike just before it.
pub fn strike_and_restore(edit state: State, tx: Tx, entry: Int, today: Date, reason: Words) {
  proved require every number: Int {
    if state.history.has(number) { number <= state.history.size() }
  }

  claim if succeeds {
    every number: Int { state.records.row(number) == (old state).records.row(number) }
  }

  claim if succeeds {
    every name: Text {
      totals.own_part(state.windrows, name) == totals.own_part(old state.windrows, name)
    }
  }

  spec was = state.records.row(entry)
  _strike = correct(edit state, tx, entry, :void, reason)
  prove was is not none and state.strike_at(_strike, entry) == was
  _ = restore(edit state, tx, entry, today, reason)
}
