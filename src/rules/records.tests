import settings
import zone { Zone }
import ../no_server { day, tx_for }
import ../records { Batch, Celsius, Loss, Reading, Restoration }
import ../rule_breaking {
  broken_by_correction, broken_rule, broken_rule_from, force, force_restore, force_void, release_of,
  sample_yard,
}
import ../yard

with settings.Given = settings.give(Zone.new_utc())

test "a record is for today, unless a supervisor enters it late" {
  rule = "a record is for today, unless a supervisor enters it late"
  for (role, on, broken) in [
    (Role.worker, 2, ""),
    (Role.worker, 1, rule),
    (Role.worker, 3, rule),
    (:supervisor, 0, ""),
    (Role.supervisor, -1, rule),
    (Role.supervisor, 3, rule),
  ] {
    expect broken_rule(role, (state, tx) => force(edit state, tx, role, "hot", :turn, on)) == broken
  }

  for on in [1, 3] {
    expect broken_rule(:supervisor, (state, tx) => {
      force(edit state, tx, :supervisor, "hot", release_of(1), on)
    }) == rule
  }

  for (role, on, broken) in [
    (Role.supervisor, 1, ""),
    (Role.worker, 1, rule),
    (Role.supervisor, 3, rule),
  ] {
    expect broken_rule(role, (state, tx) => {
      _ = yard.merge(edit state, tx, from: "cold", into: "hot", day: day(on))
    }) == broken
  }
}

test "a correction changes only a weight or a temperature" {
  rule = "a correction changes only a weight or a temperature"
  (batch, reading, loss) = (3, 8, 13)
  expect broken_by_correction(batch, record => {
    record.fact = :batch(Batch { kg: 9, material: "leaves" })
  }) == ""

  expect broken_by_correction(reading, record => {
    record.fact = :reading(Reading { celsius: 50 })
  }) == ""

  for entry in [batch, reading] {
    expect broken_by_correction(entry, record => { record.day = day(2) }) == rule
  }

  expect broken_by_correction(reading, record => { record.windrow = "cold" }) == rule
  expect broken_by_correction(reading, record => { record.fact = :turn }) == rule
  expect broken_by_correction(batch, record => {
    record.fact = :batch(Batch { kg: 10, material: "manure" })
  }) == rule

  expect broken_by_correction(loss, record => {
    record.fact = :loss(Loss { kg: 2, reason: "water" })
  }) == ""

  expect broken_by_correction(loss, record => {
    record.fact = :loss(Loss { kg: 1, reason: "theft" })
  }) == rule
}

fn reading_of(celsius: Celsius, on: Int = 1) -> Record {
  Record { windrow: "hot", day: day(on), fact: :reading(Reading { celsius }) }
}

test "a record is restored by a supervisor, as it was last struck out" {
  rule = "a record is restored as it was last struck out"
  var struck = sample_yard()
  tx = tx_for(:supervisor)
  force_void(edit struck, tx, :supervisor, 8)
  force_restore(edit struck, tx, :supervisor, 8, reading_of(60))
  _ = yard.correct(edit struck, tx, 8, :temperature(30), "misread")
  force_void(edit struck, tx, :supervisor, 8)
  for (role, entry, record, broken) in [
    (Role.supervisor, 8, reading_of(30), ""),
    (Role.worker, 8, reading_of(30), "each entry is made in a role that allows it"),
    (Role.supervisor, 8, reading_of(60), rule),
    (Role.supervisor, 8, reading_of(30, on: 0), rule),
    (Role.supervisor, 1, reading_of(30), rule),
    (Role.supervisor, 9, reading_of(30), "every entry in the history took effect"),
  ] {
    expect broken_rule_from(
      struck,
      role,
      (state, own) => force_restore(edit state, own, role, entry, record),
    ) == broken
  }

  expect broken_rule_from(struck, :supervisor, (state, _) => {
    _ = state.log(tx, :supervisor, :restored(Restoration {
      restores: 8,
      windrow: "hot",
      from: none,
      reason: "none",
    }))
  }) == "every entry in the history took effect"
}

test "a restored record isn't for a later day" {
  var struck = sample_yard()
  tx = tx_for(:supervisor)
  force(edit struck, tx, :supervisor, "hot", :reading(Reading { celsius: 60 }), on: 3)
  force_void(edit struck, tx, :supervisor, 14)
  expect broken_rule_from(struck, :supervisor, (state, _) => {
    force_restore(edit state, tx, :supervisor, 14, reading_of(60, on: 3))
  }) == "a record is for today, unless a supervisor enters it late"
}
