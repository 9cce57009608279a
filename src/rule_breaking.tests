// What the tests in rules/ share. They break each rule of `State.rules` on purpose. The routes
// never do, so nothing else would notice if a rule were weakened, or left off that list.
import server/saved_state { Tx }
import ./access { Role }
import ./mass { Movement }
import ./no_server { day, tx_for }
import ./records {
  Batch, Correction, Evidence, Fact, Kg, Loss, Policy, Reading, Record, Release, Restoration,
}
import ./state { State }
import ./yard { NewPolicy }

pub const one_day = Policy { celsius: 55, days: 1, turns: 0 }

// From day 2, "hot" is sanitized and "cold" isn't. Entry 10 merged "old" into "cold", and entry 11
// is a release.
pub fn sample_yard() -> State {
  var state = State {}
  tx = tx_for(:supervisor)
  _ = yard.set_policy(edit state, tx, NewPolicy { celsius: 55, days: 1, turns: 0 })
  for name in ["hot", "cold", "old"] {
    _ = yard.open_windrow(edit state, tx, name)
    _ = yard.record_work(edit state, tx, name, day(0), :batch(Batch { kg: 10, material: "leaves" }))
  }

  for _ in 0..2 {
    _ = yard.record_work(edit state, tx, "hot", day(1), :reading(Reading { celsius: 60 }))
  }

  expect yard.merge(edit state, tx, from: "old", into: "cold", day: day(1)) == 10
  expect yard.release(edit state, tx, "hot", day(2), 1, "farm") == 11
  _ = yard.open_windrow(edit state, tx, "empty")
  _ = yard.record_work(edit state, tx, "hot", day(2), :loss(Loss { kg: 1, reason: "water" }))
  state
}

// Returns the name of the rule that this change to the sample breaks, or "" if it's allowed.
pub fn broken_rule<E>(role: Role, change: fn(edit State, Tx) fails E) -> Text {
  broken_rule_from(sample_yard(), role, change)
}

pub fn broken_rule_from<E>(before: State, role: Role, change: fn(edit State, Tx) fails E) -> Text {
  var after = copy before, tx = tx_for(role)
  change(edit after, tx)
  saved_state.run_rules(before, after, edit tx)
  if tx.broken_rule is some(broken) { "{broken.text()}" } else { "" }
}

pub fn shift(edit state: State, name: Str, movement: Movement) {
  expect state.windrows.update(name, windrow => {
    windrow.mass = windrow.mass.after(movement) else panic("the sample has that much")
  })
}

// The `force` functions log a change and move its mass, but skip the yard's checks.
pub fn force(edit state: State, tx: Tx, role: Role, name: Str, fact: Fact, on: Int = 2) {
  record = Record { windrow: name, day: day(on), fact }
  shift(edit state, name, fact.movement())
  number = state.log(tx, role, :recorded(record))
  state.records.insert(number, record)
}

pub fn force_change(edit state: State, tx: Tx, entry: Int, change: fn(edit Record)) {
  was = state.records.get(entry) else panic("the sample has it")
  var now = copy was
  change(edit now)
  shift(edit state, now.windrow, now.fact.movement())
  shift(edit state, was.windrow, Movement {}.minus(was.fact.movement()))
  state.records.put(entry, now)
  _ = state.log(tx, :supervisor, :corrected(Correction {
    corrects: entry,
    reason: "none",
    was,
    now,
  }))
}

pub fn force_void(edit state: State, tx: Tx, role: Role, entry: Int) {
  was = state.records.get(entry) else panic("the sample has it")
  if was.fact is not :merge(_) {
    shift(edit state, was.windrow, Movement {}.minus(was.fact.movement()))
  }

  state.records.remove(entry)
  _ = state.log(tx, role, :corrected(Correction {
    corrects: entry,
    reason: "none",
    was,
    now: none,
  }))
}

pub fn true_evidence() -> Evidence {
  Evidence { policy: one_day, first_day: day(1), days: 1, turns: 0 }
}

pub fn release_of(kg: Kg, evidence: Evidence = true_evidence()) -> Fact {
  :release(Release { kg, destination: "farm", evidence })
}

pub fn broken_by_correction(entry: Int, change: fn(edit Record)) -> Text {
  broken_rule(:supervisor, (state, tx) => force_change(edit state, tx, entry, change))
}

pub fn force_restore(edit state: State, tx: Tx, role: Role, entry: Int, record: Record) {
  shift(edit state, record.windrow, record.fact.movement())
  if record.source() is some(source) {
    _ = state.windrows.update(source, windrow => { windrow.merged_into = record.windrow })
  }

  state.records.put(entry, record)
  _ = state.log(tx, role, :restored(Restoration {
    restores: entry,
    windrow: record.windrow,
    from: record.source(),
    reason: "none",
  }))
}
