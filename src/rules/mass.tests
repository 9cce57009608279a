import settings
import zone { Zone }
import ../mass { Movement }
import ../no_server { tx_for }
import ../records { Batch, Kg, Loss, Merge }
import ../rule_breaking {
  broken_by_correction, broken_rule, broken_rule_from, force, force_change, force_void, sample_yard,
  shift,
}

with settings.Given = settings.give(Zone.new_utc())

// The rule on the whole yard follows from these two, so no change breaks it alone.
test "no mass comes from nowhere" {
  for movement in [Movement { input: 1 }, Movement { lost: 1 }, Movement { released: -1 }] {
    expect broken_rule(:worker, (state, tx) => {
      force(edit state, tx, :worker, "hot", :turn)
      shift(edit state, "hot", movement)
    }) == "a windrow's totals are the sums of its records"
  }

  expect broken_rule(:worker, (state, tx) => {
    force(edit state, tx, :worker, "hot", :merge(Merge { from: "cold", kg: 20 }))
  }) == "a merge adds just what its source had left"
}

test "a merge is only struck out while its mass is still there" {
  tx = tx_for(:supervisor)
  for (lost, broken) in [
    (Kg(10), ""),
    (Kg(11), "no change takes a windrow below nothing, or further below"),
  ] {
    var refilled = sample_yard()
    force(edit refilled, tx, :supervisor, "cold", :loss(Loss { kg: lost, reason: "water" }))
    force(edit refilled, tx, :supervisor, "cold", :batch(Batch { kg: 10, material: "manure" }))
    expect broken_rule_from(refilled, :supervisor, (state, _) => {
      force_void(edit state, tx, :supervisor, 10)
      shift(edit state, "cold", Movement { merged_in: -10 })
      _ = state.windrows.update("old", windrow => { windrow.merged_into = none })
    }) == broken
  }
}

test "no change takes a windrow below nothing, or further below" {
  rule = "no change takes a windrow below nothing, or further below"
  tx = tx_for(:supervisor)

  // "cold" has 20 kg, of which entry 7 brought 10 by way of "old". It loses 15, and is refilled.
  var before = sample_yard()
  force(edit before, tx, :supervisor, "cold", :loss(Loss { kg: 15, reason: "water" }))
  force(edit before, tx, :supervisor, "cold", :batch(Batch { kg: 50, material: "manure" }))
  for (was, now, broken) in [(Kg(10), Kg(5), ""), (10, 4, rule), (3, 4, ""), (3, 2, rule)] {
    reweigh_in_old(edit before, tx, was)
    expect broken_rule_from(before, :supervisor, (state, _) => reweigh_in_old(edit state, tx, now))
      == broken
  }

  expect broken_rule_from(
    before,
    :supervisor,
    (state, _) => force_change(edit state, tx, 14, record => {
      record.fact = :loss(Loss { kg: 16, reason: "water" })
    }),
  ) == rule
}

// Changes the weight of old's batch, and passes the difference on to "cold".
fn reweigh_in_old(edit state: State, tx: Tx, kg: Kg) {
  shift(edit state, "cold", Movement { merged_in: kg - state.windrow("old").mass.input })
  force_change(edit state, tx, 7, record => {
    record.fact = :batch(Batch { kg, material: "leaves" })
  })
}

test "a windrow is never removed" {
  expect broken_rule(:worker, (state, tx) => {
    force(edit state, tx, :worker, "hot", :turn)
    state.windrows.remove("empty")
  }) == "a windrow is never removed"
}

test "a corrected weight can't stop at a windrow that was merged away" {
  expect broken_by_correction(7, record => {
    record.fact = :batch(Batch { kg: 9, material: "leaves" })
  }) == "a merge adds just what its source had left"
}
