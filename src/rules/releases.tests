import settings
import zone { Zone }
import ../mass { Movement }
import ../no_server { day, tx_for }
import ../records { Cancellation, Celsius, Policy, Recall }
import ../rule_breaking {
  broken_rule, broken_rule_from, force, force_void, one_day, release_of, sample_yard, shift,
  true_evidence,
}
import ../yard

with settings.Given = settings.give(Zone.new_utc())

fn force_policy(edit state: State, tx: Tx, celsius: Celsius) {
  policy = Policy { ..one_day, celsius }
  state.policy = policy
  _ = state.log(tx, :supervisor, :set_policy(policy))
}

test "a new policy requires at least 40 degrees, even if the current one is colder" {
  rule = "a new policy requires at least 40 degrees"
  var before = sample_yard()
  force_policy(edit before, tx_for(:supervisor), each(55, 5.5))
  expect broken_rule_from(before, :supervisor, (state, tx) => force_policy(edit state, tx, 5.5))
    == rule
  expect broken_rule_from(before, :supervisor, (state, tx) => force_policy(edit state, tx, 39.9))
    == rule
  expect broken_rule_from(before, :supervisor, (state, tx) => force_policy(edit state, tx, 40))
    == ""
  expect broken_rule_from(
    before,
    :worker,
    (state, tx) => force(edit state, tx, :worker, "hot", :turn),
  ) == ""
}

test "only a sanitized pile is released, and that's final" {
  expect broken_rule(
    :supervisor,
    (state, tx) => force(edit state, tx, :supervisor, "hot", release_of(1)),
  ) == ""
  expect broken_rule(
    :supervisor,
    (state, tx) => force(edit state, tx, :supervisor, "cold", release_of(1)),
  ) == "only a sanitized pile is released, with true evidence"
  expect broken_rule(:supervisor, (state, tx) => force_void(edit state, tx, :supervisor, 11))
    == "a release is final"
}

test "a release's evidence is the policy in force and the run that was judged" {
  evidence = each(
    Evidence { ..true_evidence(), policy: Policy { ..one_day, celsius: 60 } },
    Evidence { ..true_evidence(), first_day: day(0) },
    Evidence { ..true_evidence(), days: 2 },
    Evidence { ..true_evidence(), turns: 1 },
  )

  expect broken_rule(:supervisor, (state, tx) => {
    force(edit state, tx, :supervisor, "hot", release_of(1, evidence))
  }) == "only a sanitized pile is released, with true evidence"
}

fn force_recall(edit state: State, tx: Tx, role: Role, release: Int, windrow: Str) {
  _ = state.log(tx, role, :recalled(Recall { release, windrow, reason: "glass" }))
}

test "a recall is of a release that has no current recall" {
  rule = "a recall is of a release that has no current recall"
  for (entry, name, broken) in [
    (11, "hot", ""),
    (11, "cold", rule),
    (3, "hot", rule),
    (99, "hot", rule),
  ] {
    expect broken_rule(
      :supervisor,
      (state, tx) => force_recall(edit state, tx, :supervisor, entry, name),
    ) == broken
  }

  var recalled = sample_yard()
  force_recall(edit recalled, tx_for(:supervisor), :supervisor, 11, "hot")
  expect broken_rule_from(recalled, :supervisor, (state, tx) => {
    force_recall(edit state, tx, :supervisor, 11, "hot")
  }) == rule
}

test "a cancellation is of a release's current recall" {
  rule = "a cancellation is of a release's current recall"
  var recalled = sample_yard()
  tx = tx_for(:supervisor)
  expect yard.recall(edit recalled, tx, 11, "glass") == 14
  _ = yard.cancel_recall(edit recalled, tx, 11, "wrong number")
  expect yard.recall(edit recalled, tx, 11, "glass") == 16
  (role, release, cancels, windrow, broken) = each(
    (Role.supervisor, 11, 16, "hot", ""),
    (Role.worker, 11, 16, "hot", "each entry is made in a role that allows it"),
    (Role.supervisor, 11, 14, "hot", rule),
    (Role.supervisor, 11, 16, "cold", rule),
    (Role.supervisor, 3, 16, "hot", rule),
  )

  event = Event.recall_cancelled(Cancellation { release, cancels, windrow, reason: "none" })
  expect broken_rule_from(recalled, role, (state, own) => { _ = state.log(own, role, event) })
    == broken
}

test "a recall takes a supervisor, and frees no mass" {
  expect broken_rule(:worker, (state, tx) => force_recall(edit state, tx, :worker, 11, "hot"))
    == "each entry is made in a role that allows it"
  expect broken_rule(:supervisor, (state, tx) => {
    force_recall(edit state, tx, :supervisor, 11, "hot")
    shift(edit state, "hot", Movement { released: -1 })
  }) == "a windrow's totals are the sums of its records"
}
