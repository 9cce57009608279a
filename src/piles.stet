// Tells apart the piles that a windrow has had, one after another, by its records' weights. The
// spec functions say what that means, and are only for proofs.
import ./records { Fact, Record }
import ./state { State }

// What a windrow that was merged away had left, as now corrected.
pub spec fn handed_on(state: State, name: Str) -> Int {
  if state.windrows.row(name) is some(source) and source.merged_into is not none {
    source.mass.input + source.mass.merged_in - source.mass.lost - source.mass.released
  } else {
    0
  }
}

pub spec fn weight_of(state: State, fact: Fact) -> Int {
  match fact {
    :batch(batch) => batch.kg
    :merge(merge) => handed_on(state, merge.from)
    :loss(loss) => -loss.kg
    :release(release) => -release.kg
    :reading(_) | :turn => 0
  }
}

spec fn balance_before(state: State, name: Str, at: Int) -> Int {
  state.rows_of(name).filter(row => row.0 < at).sum(row => weight_of(state, row.1.fact))
}

pub spec fn arrives(state: State, entry: Int, name: Str) -> Bool {
  state.records.row(entry) is some(record)
    and record.windrow == name
    and record.fact is :batch(_) | :merge(_)
}

pub spec fn begins_pile(state: State, entry: Int, name: Str) -> Bool {
  arrives(state, entry, name) and balance_before(state, name, entry) == 0
}

// Whether that entry's batch or merge came to this windrow, and no new pile began before `at`.
pub spec fn stays(state: State, entry: Int, name: Str, at: Int) -> Bool {
  arrives(state, entry, name) and entry < at and every later: Int {
    if entry < later < at { not begins_pile(state, later, name) }
  }
}

// A batch or a merge, by its entry. It begins a new pile if the balance is then exactly 0 kg.
pub data Arrival { entry: Int, begins_pile: Bool }

pub spec fn lists_arrivals(found: [Arrival], state: State, name: Str) -> Bool {
  found.strictly_sorted((a, b) => a.entry < b.entry)
    and (every arrival in found {
      arrives(state, arrival.entry, name)
        and arrival.begins_pile == begins_pile(state, arrival.entry, name)
    })
    and every entry: Int {
      if arrives(state, entry, name) {
        any arrival in found { arrival.entry == entry }
      }
    }
}

// What one record does to the balance.
data Step { entry: Int, is_arrival: Bool, kg: Int }

pub fn arrivals(state: State, name: Str) -> List<Arrival> {
  claim lists_arrivals(result, state, name)

  steps = state.map_records(name, (entry, record) => Step {
    entry,
    is_arrival: record.fact is :batch(_) | :merge(_),
    kg: state.kg_added(record.fact),
  })

  spec rows = state.rows_of(name)
  prove steps.size == rows.size and every i in 0..rows.size {
    steps[i].entry == rows[i].0 and steps[i].is_arrival == arrives(state, rows[i].0, name)
  }

  prove every i in 0..rows.size { steps[i].kg == weight_of(state, rows[i].1.fact) }
  var found = List<Arrival>(), kg = 0
  for done, step in steps {
    invariant kg == rows[..done].sum(row => weight_of(state, row.1.fact))
    invariant found.strictly_sorted((a, b) => a.entry < b.entry)
    invariant every arrival in found {
      arrives(state, arrival.entry, name)
        and arrival.begins_pile == begins_pile(state, arrival.entry, name)
        and done > 0
        and arrival.entry <= rows[done - 1].0
    }

    invariant every i in 0..done {
      if steps[i].is_arrival {
        any arrival in found { arrival.entry == steps[i].entry }
      }
    }

    proof earlier_rows_come_first(rows, done)
    if step.is_arrival {
      found.push(Arrival { entry: step.entry, begins_pile: kg == 0 })
    }

    kg += step.kg
  }

  found
}

proof fn earlier_rows_come_first(rows: [(Int, Record)], at: Int) {
  require rows.strictly_sorted((a, b) => a.0 < b.0) and 0 <= at < rows.size
  claim identical(rows.filter(row => row.0 < rows[at].0), rows[..at])
}

// Returns the entries of the batches and merges that made up the windrow's pile just before `at`.
pub fn pile_before(state: State, name: Str, at: Int) -> List<Int> {
  claim every entry: Int { result.has(entry) == stays(state, entry, name, at) }

  earlier = arrivals(state, name).filter(arrival => arrival.entry < at)
  start = earlier.find_last_where(arrival => arrival.begins_pile) else 0
  earlier[start..].map(arrival => arrival.entry)
}
