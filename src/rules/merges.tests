import settings
import zone { Zone }
import ../mass { Movement }
import ../no_server { day, tx_for }
import ../records { Batch, Loss, Merge, Reading }
import ../rule_breaking {
  broken_rule, broken_rule_from, force, force_restore, force_void, release_of, sample_yard, shift,
}
import ../yard

with settings.Given = settings.give(Zone.new_utc())

test "a merge and its restart can't be separated" {
  expect broken_rule(:worker, (state, tx) => {
    force(edit state, tx, :worker, "hot", :turn)
    shift(edit state, "hot", Movement { merged_in: 20 })
    _ = state.windrows.update("cold", windrow => { windrow.merged_into = "hot" })
  }) == "a merge is recorded on the pile that it restarts"

  expect broken_rule(:supervisor, (state, tx) => force_void(edit state, tx, :supervisor, 10))
    == "a merge is only struck out by parting its piles"
}

test "a merge's record has its source and weight" {
  rule = "a merge's record has its source and weight"
  expect broken_rule(:worker, (state, tx) => {
    _ = yard.merge(edit state, tx, from: "cold", into: "hot", day: day(2))
  }) == ""

  // The first claims a merge that didn't happen, and the second repeats one.
  for (from, into) in [("cold", "hot"), ("old", "cold")] {
    expect broken_rule(:worker, (state, tx) => {
      force(edit state, tx, :worker, into, :merge(Merge { from, kg: 0 }))
    }) == rule
  }

  expect broken_rule(:worker, (state, tx) => {
    force(edit state, tx, :worker, "hot", :merge(Merge { from: "cold", kg: 19 }))
    shift(edit state, "hot", Movement { merged_in: 1 })
    _ = state.windrows.update("cold", windrow => { windrow.merged_into = "hot" })
  }) == rule
}

test "a windrow that was merged away stays so, and takes no records" {
  expect broken_rule(:worker, (state, tx) => {
    force(edit state, tx, :worker, "old", :batch(Batch { kg: 1, material: "manure" }))
    shift(edit state, "cold", Movement { merged_in: 1 })
  }) == "a windrow that was merged away takes no records"

  expect broken_rule(:supervisor, (state, tx) => {
    force_void(edit state, tx, :supervisor, 8)
    shift(edit state, "cold", Movement { merged_in: -10 })
    _ = state.windrows.update("old", windrow => { windrow.merged_into = none })
  }) == "piles are only parted by striking out their merge"
}

test "no restoration leaves a windrow in use after its merge" {
  rule = "no windrow is left in use after its merge"
  (fact, on, broken) = each(
    (Fact.turn, 2, ""),
    (Fact.reading(Reading { celsius: 20 }), 1, ""),
    (Fact.reading(Reading { celsius: 20 }), 2, rule),
    (Fact.batch(Batch { kg: 1, material: "manure" }), 0, rule),
    (Fact.loss(Loss { kg: 1, reason: "water" }), 0, rule),
  )

  var parted = sample_yard()
  tx = tx_for(:supervisor)
  merge = parted.records.get(10) else panic("the sample has it")
  _ = yard.correct(edit parted, tx, 10, :void, "wrong windrow")
  later =
    yard.record_work(edit parted, tx, "old", day(on), yard.Work.of(fact) else panic("that's work"))
  moved = Movement { merged_in: fact.movement().net() }

  // The merge comes back under the record.
  expect broken_rule_from(parted, :supervisor, (state, _) => {
    force_restore(edit state, tx, :supervisor, 10, merge)
    shift(edit state, "cold", moved)
  }) == broken

  // The record comes back over the merge.
  _ = yard.correct(edit parted, tx, later, :void, "wrong windrow")
  _ = yard.restore(edit parted, tx, 10, day(2), "wrong number")
  expect broken_rule_from(parted, :supervisor, (state, _) => {
    force_restore(edit state, tx, :supervisor, later, Record { windrow: "old", day: day(on), fact })
    shift(edit state, "cold", moved)
  }) == broken
}

test "no merge is for a day before its source's last use" {
  rule = "no windrow is left in use after its merge"
  (fact, on, broken) = each(
    (Fact.turn, 2, ""),
    (Fact.reading(Reading { celsius: 20 }), 1, ""),
    (Fact.reading(Reading { celsius: 20 }), 2, rule),
    (Fact.batch(Batch { kg: 1, material: "manure" }), 1, ""),
    (Fact.batch(Batch { kg: 1, material: "manure" }), 2, rule),
    (Fact.loss(Loss { kg: 1, reason: "water" }), 2, rule),
    (release_of(1), 2, rule),
  )

  var used = sample_yard()
  tx = tx_for(:supervisor)
  force(edit used, tx, :supervisor, "cold", fact, on)
  merge = Fact.merge(Merge { from: "cold", kg: used.windrow("cold").available() })
  expect broken_rule_from(used, :supervisor, (state, _) => {
    force(edit state, tx, :supervisor, "hot", merge, on: 1)
    _ = state.windrows.update("cold", windrow => { windrow.merged_into = "hot" })
  }) == broken

  // The record comes back under the merge.
  var merged = sample_yard()
  force(edit merged, tx, :supervisor, "cold", fact, on)
  force_void(edit merged, tx, :supervisor, 14)
  _ = yard.merge(edit merged, tx, from: "cold", into: "hot", day: day(1))
  expect broken_rule_from(merged, :supervisor, (state, _) => {
    force_restore(edit state, tx, :supervisor, 14, Record { windrow: "cold", day: day(on), fact })
    shift(edit state, "hot", Movement { merged_in: fact.movement().net() })
  }) == broken
}
