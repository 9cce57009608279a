import settings
import zone { Zone }
import ../no_server { day, tx_for }
import ../records { Correction, Opening, Policy, Reading }
import ../rule_breaking { broken_rule, force, force_void, one_day, release_of }
import ../state { Windrow }

with settings.Given = settings.give(Zone.new_utc())

test "the history only grows, by entries in their author's name" {
  rule = "the history only grows, by entries in their author's name"
  expect broken_rule(:supervisor, (state, _) => state.history.remove(1)) == rule
  expect broken_rule(:supervisor, (state, _) => {
    _ = state.history.update(1, entry => { entry.by = "someone" })
  }) == rule

  expect broken_rule(
    :supervisor,
    (state, _) => force(edit state, tx_for(:worker), :supervisor, "hot", :turn),
  ) == rule
}

test "every change is in the history" {
  rule = "every change is in the history"
  expect broken_rule(:supervisor, (state, _) => state.records.remove(8)) == rule
  expect broken_rule(:supervisor, (state, _) => { state.policy = none }) == rule
  expect broken_rule(:supervisor, (state, _) => state.windrows.insert("new", Windrow {
    mass: Mass(),
  })) == rule

  expect broken_rule(:worker, (state, tx) => {
    force(edit state, tx, :worker, "hot", :turn)
    state.records.remove(8)
  }) == rule
}

test "every entry in the history took effect" {
  cool = Record { windrow: "hot", day: day(1), fact: :reading(Reading { celsius: 20 }) }
  hot = Record { ..cool, fact: :reading(Reading { celsius: 60 }) }
  event = each(
    Event.set_policy(Policy { ..one_day, days: 2 }),
    Event.opened(Opening { windrow: "new" }),
    Event.opened(Opening { windrow: "hot" }),
    Event.recorded(cool),
    Event.corrected(Correction { corrects: 8, reason: "none", was: hot, now: cool }),
    Event.corrected(Correction { corrects: 8, reason: "none", was: hot, now: none }),
    Event.corrected(Correction { corrects: 8, reason: "none", was: cool, now: hot }),
  )

  expect broken_rule(:supervisor, (state, tx) => { _ = state.log(tx, :supervisor, event) })
    == "every entry in the history took effect"
}

test "each entry is made in a role that allows it" {
  rule = "each entry is made in a role that allows it"
  expect broken_rule(:worker, (state, tx) => force(edit state, tx, :worker, "hot", :turn)) == ""
  expect broken_rule(:auditor, (state, tx) => force(edit state, tx, :auditor, "hot", :turn)) == rule
  expect broken_rule(:auditor, (state, tx) => force(edit state, tx, :worker, "hot", :turn)) == rule
  expect broken_rule(:worker, (state, tx) => force(edit state, tx, :worker, "hot", release_of(1)))
    == rule
  expect broken_rule(:worker, (state, tx) => force_void(edit state, tx, :worker, 8)) == rule
  expect broken_rule(:worker, (state, tx) => { _ = state.log(tx, :worker, :set_policy(one_day)) })
    == rule
}
