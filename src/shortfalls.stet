// Finds where a correction or a restoration would take a balance below 0 kg. What a windrow has now
// doesn't tell, since it may have been refilled.
import ./state { State }

pub data Shortfall { windrow: Text, entry: Int }

// Returns the first place that would be short if the windrow had `kg` less from `entry` on, there
// or in a pile that it went into.
pub fn find(state: State, name: Str, entry: Int, kg: Int) -> Shortfall? {
  if kg <= 0 { return none }
  var windrow: Text = name, from = entry
  loop {
    if first_below(state, windrow, from, kg) is some(short) {
      return Shortfall { windrow, entry: short }
    }

    (merged_at, merge) = try state.merge_of(windrow)
    windrow = merge.windrow
    from = merged_at
  }
}

// Returns the first entry, from `from` on, after which the windrow had less than `kg`. This works
// back from the end of the log, so a recent record is quick to correct.
fn first_below(state: State, name: Str, from: Int, kg: Int) -> Int? {
  var balance = state.windrow(name).mass.remaining(), first: Int? = none
  for row in state.records.all_with_key(it => it.movement, name).after(from).reversed() {
    if balance < kg { first = row.key() }
    balance -= row.read(record => state.kg_added(record.fact))
  }

  if balance < kg { from } else { first }
}
