// These tests break each rule in `State.rules` on purpose. The routes never do, so nothing else
// would notice if a rule were weakened or removed.
import settings
import zone { Zone }
import ./mass { Movement }
import ./no_server { day, tx_for }
import ./records {
  Batch, Cancellation, Correction, Kg, Loss, Merge, Opening, Reading, Recall, Release, Restoration,
}
import ./yard { NewPolicy }

const one_day = Policy { celsius: 55, days: 1, turns: 0 }

with settings.Given = settings.give(Zone.new_utc())

// From day 2, "hot" is sanitized and "cold" isn't. Entry 10 merged "old" into "cold", and entry 11
// is a release.
fn sample_yard() -> State {
  var state = State {}
  tx = tx_for(:supervisor)
  _ = yard.set_policy(edit state, tx, NewPolicy { celsius: 55, days: 1, turns: 0 })
  for name in ["hot", "cold", "old"] {
    _ = yard.open_windrow(edit state, tx, name)
    _ = yard.record_work(edit state, tx, name, day(0), :batch(Batch { kg: 10, material: "leaves" }))
  }

  for _ in 0..2 {
    _ = yard.record_work(edit state, tx, "hot", day(1), :reading(Reading { celsius: 60 }))
  }

  expect yard.merge(edit state, tx, from: "old", into: "cold", day: day(1)) == 10
  expect yard.release(edit state, tx, "hot", day(2), 1, "farm") == 11
  _ = yard.open_windrow(edit state, tx, "empty")
  _ = yard.record_work(edit state, tx, "hot", day(2), :loss(Loss { kg: 1, reason: "water" }))
  state
}

// Returns the name of the rule that this change to the sample breaks, or "" if it's allowed.
fn broken_rule<E>(role: Role, change: fn(edit State, Tx) fails E) -> Text {
  broken_rule_from(sample_yard(), role, change)
}

fn broken_rule_from<E>(before: State, role: Role, change: fn(edit State, Tx) fails E) -> Text {
  var after = copy before, tx = tx_for(role)
  change(edit after, tx)
  saved_state.run_rules(before, after, edit tx)
  if tx.broken_rule is some(broken) { "{broken.text()}" } else { "" }
}

fn State.shift(edit self, name: Str, movement: Movement) {
  expect @windrows.update(name, windrow => {
    windrow.mass = windrow.mass.after(movement) else panic("the sample has that much")
  })
}

// These three log a change and move its mass, but skip the yard's checks.
fn State.force(edit self, tx: Tx, role: Role, name: Str, fact: Fact, on: Int = 2) {
  record = Record { windrow: name, day: day(on), fact }
  @shift(name, fact.movement())
  number = @log(tx, role, :recorded(record))
  @records.insert(number, record)
}

fn State.force_change(edit self, tx: Tx, entry: Int, change: fn(edit Record)) {
  was = @records.get(entry) else panic("the sample has it")
  var now = copy was
  change(edit now)
  @shift(now.windrow, now.fact.movement())
  @shift(was.windrow, Movement {}.minus(was.fact.movement()))
  @records.put(entry, now)
  _ = @log(tx, :supervisor, :corrected(Correction { corrects: entry, reason: "none", was, now }))
}

fn State.force_void(edit self, tx: Tx, role: Role, entry: Int) {
  was = @records.get(entry) else panic("the sample has it")
  if was.fact is not :merge(_) { @shift(was.windrow, Movement {}.minus(was.fact.movement())) }
  @records.remove(entry)
  _ = @log(tx, role, :corrected(Correction { corrects: entry, reason: "none", was, now: none }))
}

fn true_evidence() -> Evidence {
  Evidence { policy: one_day, first_day: day(1), days: 1, turns: 0 }
}

fn release_of(kg: Kg, evidence: Evidence = true_evidence()) -> Fact {
  :release(Release { kg, destination: "farm", evidence })
}

// The proof of `marks_of` takes the store's word for its index, so this tries the real one.
test "a windrow's records come once each and in order, and a corrected one keeps its place" {
  var state = sample_yard()
  tx = tx_for(:supervisor)
  _ = yard.correct(edit state, tx, 8, :temperature(70), "misread")
  _ = yard.record_work(edit state, tx, "hot", day(0), :turn)
  expect state.marks_of("hot").map(mark => mark.kind) == [
    :batch,
    :reading(Reading { celsius: 70 }),
    :reading(Reading { celsius: 60 }),
    :release,
    :loss,
    :turn,
  ]
}

test "the history only grows, by entries in their author's name" {
  rule = "the history only grows, by entries in their author's name"
  expect broken_rule(:supervisor, (state, _) => state.history.remove(1)) == rule
  expect broken_rule(:supervisor, (state, _) => {
    _ = state.history.update(1, entry => { entry.by = "someone" })
  }) == rule

  expect broken_rule(
    :supervisor,
    (state, _) => state.force(tx_for(:worker), :supervisor, "hot", :turn),
  ) == rule
}

test "every change is in the history" {
  rule = "every change is in the history"
  expect broken_rule(:supervisor, (state, _) => state.records.remove(8)) == rule
  expect broken_rule(:supervisor, (state, _) => { state.policy = none }) == rule
  expect broken_rule(:supervisor, (state, _) => state.windrows.insert("new", Windrow {
    mass: Mass(),
  })) == rule

  expect broken_rule(:worker, (state, tx) => {
    state.force(tx, :worker, "hot", :turn)
    state.records.remove(8)
  }) == rule
}

test "every entry in the history took effect" {
  cool = Record { windrow: "hot", day: day(1), fact: :reading(Reading { celsius: 20 }) }
  hot = Record { ..cool, fact: :reading(Reading { celsius: 60 }) }
  event = each(
    Event.set_policy(Policy { ..one_day, days: 2 }),
    Event.opened(Opening { windrow: "new" }),
    Event.opened(Opening { windrow: "hot" }),
    Event.recorded(cool),
    Event.corrected(Correction { corrects: 8, reason: "none", was: hot, now: cool }),
    Event.corrected(Correction { corrects: 8, reason: "none", was: hot, now: none }),
    Event.corrected(Correction { corrects: 8, reason: "none", was: cool, now: hot }),
  )

  expect broken_rule(:supervisor, (state, tx) => { _ = state.log(tx, :supervisor, event) })
    == "every entry in the history took effect"
}

test "each entry is made in a role that allows it" {
  rule = "each entry is made in a role that allows it"
  expect broken_rule(:worker, (state, tx) => state.force(tx, :worker, "hot", :turn)) == ""
  expect broken_rule(:auditor, (state, tx) => state.force(tx, :auditor, "hot", :turn)) == rule
  expect broken_rule(:auditor, (state, tx) => state.force(tx, :worker, "hot", :turn)) == rule
  expect broken_rule(:worker, (state, tx) => state.force(tx, :worker, "hot", release_of(1))) == rule
  expect broken_rule(:worker, (state, tx) => state.force_void(tx, :worker, 8)) == rule
  expect broken_rule(:worker, (state, tx) => { _ = state.log(tx, :worker, :set_policy(one_day)) })
    == rule
}

fn State.force_policy(edit self, tx: Tx, celsius: Celsius) {
  policy = Policy { ..one_day, celsius }
  @policy = policy
  _ = @log(tx, :supervisor, :set_policy(policy))
}

test "a new policy requires at least 40 degrees, even if the current one is colder" {
  rule = "a new policy requires at least 40 degrees"
  var before = sample_yard()
  before.force_policy(tx_for(:supervisor), each(55, 5.5))
  expect broken_rule_from(before, :supervisor, (state, tx) => state.force_policy(tx, 5.5)) == rule
  expect broken_rule_from(before, :supervisor, (state, tx) => state.force_policy(tx, 39.9)) == rule
  expect broken_rule_from(before, :supervisor, (state, tx) => state.force_policy(tx, 40)) == ""
  expect broken_rule_from(before, :worker, (state, tx) => state.force(tx, :worker, "hot", :turn))
    == ""
}

// The rule on the whole yard follows from these two, so no change breaks it alone.
test "no mass comes from nowhere" {
  for movement in [Movement { input: 1 }, Movement { lost: 1 }, Movement { released: -1 }] {
    expect broken_rule(:worker, (state, tx) => {
      state.force(tx, :worker, "hot", :turn)
      state.shift("hot", movement)
    }) == "a windrow's totals are the sums of its records"
  }

  expect broken_rule(:worker, (state, tx) => {
    state.force(tx, :worker, "hot", :merge(Merge { from: "cold", kg: 20 }))
  }) == "a merge adds just what its source had left"
}

test "a merge and its restart can't be separated" {
  expect broken_rule(:worker, (state, tx) => {
    state.force(tx, :worker, "hot", :turn)
    state.shift("hot", Movement { merged_in: 20 })
    _ = state.windrows.update("cold", windrow => { windrow.merged_into = "hot" })
  }) == "a merge is recorded on the pile that it restarts"

  expect broken_rule(:supervisor, (state, tx) => state.force_void(tx, :supervisor, 10))
    == "a merge is only struck out by parting its piles"
}

test "a merge's record has its source and weight" {
  rule = "a merge's record has its source and weight"
  expect broken_rule(:worker, (state, tx) => {
    _ = yard.merge(edit state, tx, from: "cold", into: "hot", day: day(2))
  }) == ""

  // The first claims a merge that didn't happen, and the second repeats one.
  for (from, into) in [("cold", "hot"), ("old", "cold")] {
    expect broken_rule(:worker, (state, tx) => {
      state.force(tx, :worker, into, :merge(Merge { from, kg: 0 }))
    }) == rule
  }

  expect broken_rule(:worker, (state, tx) => {
    state.force(tx, :worker, "hot", :merge(Merge { from: "cold", kg: 19 }))
    state.shift("hot", Movement { merged_in: 1 })
    _ = state.windrows.update("cold", windrow => { windrow.merged_into = "hot" })
  }) == rule
}

test "a windrow that was merged away stays so, and takes no records" {
  expect broken_rule(:worker, (state, tx) => {
    state.force(tx, :worker, "old", :batch(Batch { kg: 1, material: "manure" }))
    state.shift("cold", Movement { merged_in: 1 })
  }) == "a windrow that was merged away takes no records"

  expect broken_rule(:supervisor, (state, tx) => {
    state.force_void(tx, :supervisor, 8)
    state.shift("cold", Movement { merged_in: -10 })
    _ = state.windrows.update("old", windrow => { windrow.merged_into = none })
  }) == "piles are only parted by striking out their merge"
}

test "a merge is only struck out while its mass is still there" {
  tx = tx_for(:supervisor)
  for (lost, broken) in [
    (Kg(10), ""),
    (Kg(11), "no change takes a windrow below nothing, or further below"),
  ] {
    var refilled = sample_yard()
    refilled.force(tx, :supervisor, "cold", :loss(Loss { kg: lost, reason: "water" }))
    refilled.force(tx, :supervisor, "cold", :batch(Batch { kg: 10, material: "manure" }))
    expect broken_rule_from(refilled, :supervisor, (state, _) => {
      state.force_void(tx, :supervisor, 10)
      state.shift("cold", Movement { merged_in: -10 })
      _ = state.windrows.update("old", windrow => { windrow.merged_into = none })
    }) == broken
  }
}

test "no change takes a windrow below nothing, or further below" {
  rule = "no change takes a windrow below nothing, or further below"
  tx = tx_for(:supervisor)

  // "cold" has 20 kg, of which entry 7 brought 10 by way of "old". It loses 15, and is refilled.
  var before = sample_yard()
  before.force(tx, :supervisor, "cold", :loss(Loss { kg: 15, reason: "water" }))
  before.force(tx, :supervisor, "cold", :batch(Batch { kg: 50, material: "manure" }))
  for (was, now, broken) in [(Kg(10), Kg(5), ""), (10, 4, rule), (3, 4, ""), (3, 2, rule)] {
    before.reweigh_in_old(tx, was)
    expect broken_rule_from(before, :supervisor, (state, _) => state.reweigh_in_old(tx, now))
      == broken
  }

  expect broken_rule_from(before, :supervisor, (state, _) => state.force_change(tx, 14, record => {
    record.fact = :loss(Loss { kg: 16, reason: "water" })
  })) == rule
}

// Changes the weight of old's batch, and passes the difference on to "cold".
fn State.reweigh_in_old(edit self, tx: Tx, kg: Kg) {
  @shift("cold", Movement { merged_in: kg - @windrow("old").mass.input })
  @force_change(tx, 7, record => { record.fact = :batch(Batch { kg, material: "leaves" }) })
}

test "a windrow is never removed" {
  expect broken_rule(:worker, (state, tx) => {
    state.force(tx, :worker, "hot", :turn)
    state.windrows.remove("empty")
  }) == "a windrow is never removed"
}

test "only a sanitized pile is released, and that's final" {
  expect broken_rule(:supervisor, (state, tx) => state.force(tx, :supervisor, "hot", release_of(1)))
    == ""
  expect broken_rule(
    :supervisor,
    (state, tx) => state.force(tx, :supervisor, "cold", release_of(1)),
  ) == "only a sanitized pile is released, with true evidence"
  expect broken_rule(:supervisor, (state, tx) => state.force_void(tx, :supervisor, 11))
    == "a release is final"
}

test "a release's evidence is the policy in force and the run that was judged" {
  evidence = each(
    Evidence { ..true_evidence(), policy: Policy { ..one_day, celsius: 60 } },
    Evidence { ..true_evidence(), first_day: day(0) },
    Evidence { ..true_evidence(), days: 2 },
    Evidence { ..true_evidence(), turns: 1 },
  )

  expect broken_rule(:supervisor, (state, tx) => {
    state.force(tx, :supervisor, "hot", release_of(1, evidence))
  }) == "only a sanitized pile is released, with true evidence"
}

test "a record is for today, unless a supervisor enters it late" {
  rule = "a record is for today, unless a supervisor enters it late"
  for (role, on, broken) in [
    (Role.worker, 2, ""),
    (Role.worker, 1, rule),
    (Role.worker, 3, rule),
    (:supervisor, 0, ""),
    (Role.supervisor, -1, rule),
    (Role.supervisor, 3, rule),
  ] {
    expect broken_rule(role, (state, tx) => state.force(tx, role, "hot", :turn, on)) == broken
  }

  for on in [1, 3] {
    expect broken_rule(:supervisor, (state, tx) => {
      state.force(tx, :supervisor, "hot", release_of(1), on)
    }) == rule
  }

  for (role, on, broken) in [
    (Role.supervisor, 1, ""),
    (Role.worker, 1, rule),
    (Role.supervisor, 3, rule),
  ] {
    expect broken_rule(role, (state, tx) => {
      _ = yard.merge(edit state, tx, from: "cold", into: "hot", day: day(on))
    }) == broken
  }
}

fn broken_by_correction(entry: Int, change: fn(edit Record)) -> Text {
  broken_rule(:supervisor, (state, tx) => state.force_change(tx, entry, change))
}

test "a corrected weight can't stop at a windrow that was merged away" {
  expect broken_by_correction(7, record => {
    record.fact = :batch(Batch { kg: 9, material: "leaves" })
  }) == "a merge adds just what its source had left"
}

test "a correction changes only a weight or a temperature" {
  rule = "a correction changes only a weight or a temperature"
  (batch, reading, loss) = (3, 8, 13)
  expect broken_by_correction(batch, record => {
    record.fact = :batch(Batch { kg: 9, material: "leaves" })
  }) == ""

  expect broken_by_correction(reading, record => {
    record.fact = :reading(Reading { celsius: 50 })
  }) == ""

  for entry in [batch, reading] {
    expect broken_by_correction(entry, record => { record.day = day(2) }) == rule
  }

  expect broken_by_correction(reading, record => { record.windrow = "cold" }) == rule
  expect broken_by_correction(reading, record => { record.fact = :turn }) == rule
  expect broken_by_correction(batch, record => {
    record.fact = :batch(Batch { kg: 10, material: "manure" })
  }) == rule

  expect broken_by_correction(loss, record => {
    record.fact = :loss(Loss { kg: 2, reason: "water" })
  }) == ""

  expect broken_by_correction(loss, record => {
    record.fact = :loss(Loss { kg: 1, reason: "theft" })
  }) == rule
}

fn State.force_recall(edit self, tx: Tx, role: Role, release: Int, windrow: Str) {
  _ = @log(tx, role, :recalled(Recall { release, windrow, reason: "glass" }))
}

test "a recall is of a release that has no current recall" {
  rule = "a recall is of a release that has no current recall"
  for (entry, name, broken) in [
    (11, "hot", ""),
    (11, "cold", rule),
    (3, "hot", rule),
    (99, "hot", rule),
  ] {
    expect broken_rule(:supervisor, (state, tx) => state.force_recall(tx, :supervisor, entry, name))
      == broken
  }

  var recalled = sample_yard()
  recalled.force_recall(tx_for(:supervisor), :supervisor, 11, "hot")
  expect broken_rule_from(recalled, :supervisor, (state, tx) => {
    state.force_recall(tx, :supervisor, 11, "hot")
  }) == rule
}

test "a cancellation is of a release's current recall" {
  rule = "a cancellation is of a release's current recall"
  var recalled = sample_yard()
  tx = tx_for(:supervisor)
  expect yard.recall(edit recalled, tx, 11, "glass") == 14
  _ = yard.cancel_recall(edit recalled, tx, 11, "wrong number")
  expect yard.recall(edit recalled, tx, 11, "glass") == 16
  (role, release, cancels, windrow, broken) = each(
    (Role.supervisor, 11, 16, "hot", ""),
    (Role.worker, 11, 16, "hot", "each entry is made in a role that allows it"),
    (Role.supervisor, 11, 14, "hot", rule),
    (Role.supervisor, 11, 16, "cold", rule),
    (Role.supervisor, 3, 16, "hot", rule),
  )

  event = Event.recall_cancelled(Cancellation { release, cancels, windrow, reason: "none" })
  expect broken_rule_from(recalled, role, (state, own) => { _ = state.log(own, role, event) })
    == broken
}

test "a recall takes a supervisor, and frees no mass" {
  expect broken_rule(:worker, (state, tx) => state.force_recall(tx, :worker, 11, "hot"))
    == "each entry is made in a role that allows it"
  expect broken_rule(:supervisor, (state, tx) => {
    state.force_recall(tx, :supervisor, 11, "hot")
    state.shift("hot", Movement { released: -1 })
  }) == "a windrow's totals are the sums of its records"
}

fn State.force_restore(edit self, tx: Tx, role: Role, entry: Int, record: Record) {
  @shift(record.windrow, record.fact.movement())
  if record.source() is some(source) {
    _ = @windrows.update(source, windrow => { windrow.merged_into = record.windrow })
  }

  @records.put(entry, record)
  _ = @log(tx, role, :restored(Restoration {
    restores: entry,
    windrow: record.windrow,
    from: record.source(),
    reason: "none",
  }))
}

fn reading_of(celsius: Celsius, on: Int = 1) -> Record {
  Record { windrow: "hot", day: day(on), fact: :reading(Reading { celsius }) }
}

test "a record is restored by a supervisor, as it was last struck out" {
  rule = "a record is restored as it was last struck out"
  var struck = sample_yard()
  tx = tx_for(:supervisor)
  struck.force_void(tx, :supervisor, 8)
  struck.force_restore(tx, :supervisor, 8, reading_of(60))
  _ = yard.correct(edit struck, tx, 8, :temperature(30), "misread")
  struck.force_void(tx, :supervisor, 8)
  for (role, entry, record, broken) in [
    (Role.supervisor, 8, reading_of(30), ""),
    (Role.worker, 8, reading_of(30), "each entry is made in a role that allows it"),
    (Role.supervisor, 8, reading_of(60), rule),
    (Role.supervisor, 8, reading_of(30, on: 0), rule),
    (Role.supervisor, 1, reading_of(30), rule),
    (Role.supervisor, 9, reading_of(30), "every entry in the history took effect"),
  ] {
    expect broken_rule_from(
      struck,
      role,
      (state, own) => state.force_restore(own, role, entry, record),
    ) == broken
  }

  expect broken_rule_from(struck, :supervisor, (state, _) => {
    _ = state.log(tx, :supervisor, :restored(Restoration {
      restores: 8,
      windrow: "hot",
      from: none,
      reason: "none",
    }))
  }) == "every entry in the history took effect"
}

test "a restored record isn't for a later day" {
  var struck = sample_yard()
  tx = tx_for(:supervisor)
  struck.force(tx, :supervisor, "hot", :reading(Reading { celsius: 60 }), on: 3)
  struck.force_void(tx, :supervisor, 14)
  expect broken_rule_from(struck, :supervisor, (state, _) => {
    state.force_restore(tx, :supervisor, 14, reading_of(60, on: 3))
  }) == "a record is for today, unless a supervisor enters it late"
}

test "no restoration leaves a windrow in use after its merge" {
  rule = "no windrow is left in use after its merge"
  (fact, on, broken) = each(
    (Fact.turn, 2, ""),
    (Fact.reading(Reading { celsius: 20 }), 1, ""),
    (Fact.reading(Reading { celsius: 20 }), 2, rule),
    (Fact.batch(Batch { kg: 1, material: "manure" }), 0, rule),
    (Fact.loss(Loss { kg: 1, reason: "water" }), 0, rule),
  )

  var parted = sample_yard()
  tx = tx_for(:supervisor)
  merge = parted.records.get(10) else panic("the sample has it")
  _ = yard.correct(edit parted, tx, 10, :void, "wrong windrow")
  later =
    yard.record_work(edit parted, tx, "old", day(on), yard.Work.of(fact) else panic("that's work"))
  moved = Movement { merged_in: fact.movement().net() }

  // The merge comes back under the record.
  expect broken_rule_from(parted, :supervisor, (state, _) => {
    state.force_restore(tx, :supervisor, 10, merge)
    state.shift("cold", moved)
  }) == broken

  // The record comes back over the merge.
  _ = yard.correct(edit parted, tx, later, :void, "wrong windrow")
  _ = yard.restore(edit parted, tx, 10, day(2), "wrong number")
  expect broken_rule_from(parted, :supervisor, (state, _) => {
    state.force_restore(tx, :supervisor, later, Record { windrow: "old", day: day(on), fact })
    state.shift("cold", moved)
  }) == broken
}

test "no merge is for a day before its source's last use" {
  rule = "no windrow is left in use after its merge"
  (fact, on, broken) = each(
    (Fact.turn, 2, ""),
    (Fact.reading(Reading { celsius: 20 }), 1, ""),
    (Fact.reading(Reading { celsius: 20 }), 2, rule),
    (Fact.batch(Batch { kg: 1, material: "manure" }), 1, ""),
    (Fact.batch(Batch { kg: 1, material: "manure" }), 2, rule),
    (Fact.loss(Loss { kg: 1, reason: "water" }), 2, rule),
    (release_of(1), 2, rule),
  )

  var used = sample_yard()
  tx = tx_for(:supervisor)
  used.force(tx, :supervisor, "cold", fact, on)
  merge = Fact.merge(Merge { from: "cold", kg: used.windrow("cold").available() })
  expect broken_rule_from(used, :supervisor, (state, _) => {
    state.force(tx, :supervisor, "hot", merge, on: 1)
    _ = state.windrows.update("cold", windrow => { windrow.merged_into = "hot" })
  }) == broken

  // The record comes back under the merge.
  var merged = sample_yard()
  merged.force(tx, :supervisor, "cold", fact, on)
  merged.force_void(tx, :supervisor, 14)
  _ = yard.merge(edit merged, tx, from: "cold", into: "hot", day: day(1))
  expect broken_rule_from(merged, :supervisor, (state, _) => {
    state.force_restore(tx, :supervisor, 14, Record { windrow: "cold", day: day(on), fact })
    state.shift("hot", Movement { merged_in: fact.movement().net() })
  }) == broken
}
