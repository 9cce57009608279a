// Finds where a correction or a restoration would take a balance below 0 kg. What a windrow has now
// doesn't tell, since it may have been refilled. The spec functions are only for proofs.
import ./piles { weight_of }
import ./records { Record }
import ./state { State }

pub data Shortfall { windrow: Text, entry: Int }

// Returns the first place that would be short if the windrow had `kg` less from `entry` on, there
// or in a pile that it went into.
pub fn find(state: State, name: Str, entry: Int, kg: Int) -> Shortfall? {
  claim if result is none { can_spare(state, name, entry, kg) }
  claim if result is some(short) {
    kg > 0 and balance_after(state, short.windrow, short.entry) < kg
  }

  if kg <= 0 { return none }
  spec var passed = 0
  var windrow: Text = name, from = entry
  loop {
    invariant passed >= 0 and every merges: Size {
      if merges < passed or has_kept(state, windrow, from, kg, merges - passed) {
        has_kept(state, name, entry, kg, merges)
      }
    }

    if first_below(state, windrow, from, kg) is some(short) {
      return Shortfall { windrow, entry: short }
    }

    (merged_at, merge) = try state.merge_of(windrow)
    windrow = merge.windrow
    from = merged_at
    spec passed += 1
  }
}

// Returns the first entry, from `from` on, after which the windrow had less than `kg`. This works
// back from the end of the log, so a recent record is quick to correct.
fn first_below(state: State, name: Str, from: Int, kg: Int) -> Int? {
  claim if result is some(entry) { entry >= from and balance_after(state, name, entry) < kg }
  claim every at: Int {
    if at >= from and balance_after(state, name, at) < kg { result is some(entry) and entry <= at }
  }

  spec var done_from: Int? = none
  var balance = state.windrow(name).mass.remaining(), first: Int? = none
  proof nothing_follows(state, name)
  for row in state.records.all_with_key(it => it.movement, name).reversed() {
    invariant every entry: Int {
      _rest.rows_left().has(entry)
        == (moves(state, name, entry) and not (done_from is some(done) and done <= entry))
    }

    invariant every at: Int {
      if is_last_move(state, name, at, done_from) { balance_after(state, name, at) == balance }
    }

    invariant if done_from is some(done) { done > from }
    invariant if first is some(entry) {
      done_from is some(done) and entry >= done and balance_after(state, name, entry) < kg
    }

    invariant every at: Int {
      if done_from is some(done) and at >= done and balance_after(state, name, at) < kg {
        first is some(entry) and entry <= at
      }
    }

    if row.key() <= from { break }
    prove is_last_move(state, name, row.key(), done_from)
    proof one_move_back(state, name, row.key())
    if balance < kg { first = row.key() }
    balance -= row.read(record => state.kg_added(record.fact))
    spec done_from = some(row.key())
  }

  prove is_last_move(state, name, from, done_from)
  if balance < kg { from } else { first }
}

pub spec fn kg_taken(state: State, was: Record?, now: Record?) -> Int {
  (if was is some(record) { weight_of(state, record.fact) } else { 0 })
    - (if now is some(record) { weight_of(state, record.fact) } else { 0 })
}

// Whether taking `kg` away at `entry` would take no balance below 0 kg, or further below.
pub spec fn can_spare(state: State, name: Str, entry: Int, kg: Int) -> Bool {
  kg <= 0 or every merges: Size { has_kept(state, name, entry, kg, merges) }
}

// Whether the windrow has had `kg` at every point from `from` on, and so has each pile that it went
// into since its merge, for that many merges.
spec fn has_kept(state: State, name: Str, from: Int, kg: Int, merges: Int) -> Bool {
  decreases max(merges, 0)

  (every at: Int {
    if at >= from { balance_after(state, name, at) >= kg }
  })
    and every at: Int {
      if merges > 0 and state.takes_away(at, name) and state.records.row(at) is some(merge) {
        has_kept(state, merge.windrow, at, kg, merges - 1)
      }
    }
}

// What the windrow has, less what its later records have added.
spec fn balance_after(state: State, name: Str, at: Int) -> Int {
  (state.windrows.contents().get(name)?.mass.remaining() else 0) - added_after(state, name, at)
}

spec fn added_after(state: State, name: Str, at: Int) -> Int {
  state.rows_of(name).sum(row => if row.0 > at { weight_of(state, row.1.fact) } else { 0 })
}

spec fn moves(state: State, name: Str, entry: Int) -> Bool {
  state.records.row(entry) is some(record) and record.windrow == name and record.fact.moves_mass()
}

// Whether nothing moves after `at`, until `end` if there is one.
spec fn is_last_move(state: State, name: Str, at: Int, end: Int?) -> Bool {
  (if end is some(until) { at < until }) and every entry: Int {
    if entry > at and moves(state, name, entry) { end is some(until) and until <= entry }
  }
}

proof fn nothing_follows(state: State, name: Str) {
  claim every at: Int {
    if is_last_move(state, name, at, none) { added_after(state, name, at) == 0 }
  }
}

proof fn one_move_back(state: State, name: Str, entry: Int) {
  require moves(state, name, entry)
  claim every at: Int {
    if is_last_move(state, name, at, entry) and state.records.row(entry) is some(record) {
      added_after(state, name, at)
        == added_after(state, name, entry) + weight_of(state, record.fact)
    }
  }
}
