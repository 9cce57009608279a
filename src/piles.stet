// Tells apart the piles that a windrow has had, one after another, by its records' weights.
import ./records { Fact }
import ./state { State }

// A batch or a merge. It begins a new pile if it comes when the balance is exactly 0 kg.
pub data Arrival { entry: Int, begins_pile: Bool }

pub fn arrivals(state: State, name: Str) -> List<Arrival> {
  var found = List<Arrival>(), kg = 0
  for row in state.records.all_with_key(it => it.windrow, name) {
    fact = row.value().fact
    if fact is :batch(_) | :merge(_) {
      found.push(Arrival { entry: row.key(), begins_pile: kg == 0 })
    }

    kg += kg_added(state, fact)
  }

  found
}

// Returns the entries of the batches and merges that made up the windrow's pile just before `at`.
pub fn pile_before(state: State, name: Str, at: Int) -> List<Int> {
  earlier = arrivals(state, name).filter(arrival => arrival.entry < at)
  start = earlier.find_last_where(arrival => arrival.begins_pile) else 0
  earlier[start..].map(arrival => arrival.entry)
}

// A merge's record keeps the weight that it had at the time, which corrections may have changed.
fn kg_added(state: State, fact: Fact) -> Int {
  if fact is :merge(merge) { state.windrow(merge.from).merged_out() } else { fact.movement().net() }
}
