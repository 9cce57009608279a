// What a release needs, and what may be done about it afterwards.
part of rules

// This looks only at new entries, so a colder policy that's already saved stays in force.
pub fn policy_is_hot_enough(change: Change, edit tx: Tx) {
  holds =
    change.all_events(event => if event is :set_policy(set) { set.celsius >= 40 } else { true })
  kept = tx.keeps_rule("a new policy requires at least 40 degrees", holds)
  proved require kept
}

pub fn releases_are_final(change: Change, edit tx: Tx) {
  Change { before, after, .. } = change
  holds = after.records.all_old_rows(before.records, record => record.fact is not :release(_))
  kept = tx.keeps_rule("a release is final", holds)
  proved require kept
}

pub fn releases_are_sanitized(change: Change, edit tx: Tx) {
  holds = change.after.records.all_changes(change.before.records, (_, _, now) => {
    if now is some(record) and record.fact is :release(release) {
      bears_out(change.before, release.evidence, record.windrow, record.day)
    } else {
      true
    }
  })

  kept = tx.keeps_rule("only a sanitized pile is released, with true evidence", holds)
  proved require kept
}

// Whether the pile is sanitized, and `evidence` has the policy in force and the run that did it.
fn bears_out(state: State, evidence: Evidence, name: Str, today: Date) -> Bool {
  // An auditor who looks up the days that the evidence names will find that they were enough.
  spec first_day = evidence.first_day.day_number()
  claim if result {
    sanitation.sanitizes(
      evidence.policy,
      state.rows_of(name).map(row => row.1.mark()),
      today.day_number(),
      first_day,
      first_day + evidence.days,
    )
  }

  state.policy == evidence.policy
    and sanitation.judge(evidence.policy, state.marks_of(name), today.day_number())
      == :sanitized(Run {
        first_day: evidence.first_day.day_number(),
        days: evidence.days,
        turns: evidence.turns,
      })
}

pub fn recall_is_only_current_one(change: Change, edit tx: Tx) {
  before = change.before
  holds = change.all_events(event => {
    :recalled(recall) = event else return true
    before.records.get(recall.release) is some(record)
      and record.fact is :release(_)
      and record.windrow == recall.windrow
      and before.recall_of(recall.release) is none
  })

  kept = tx.keeps_rule("a recall is of a release that has no current recall", holds)
  proved require kept
}

pub fn cancellation_is_of_current_recall(change: Change, edit tx: Tx) {
  holds = change.all_events(event => {
    :recall_cancelled(cancellation) = event else return true
    change.before.recall_of(cancellation.release) == cancellation.cancels
      and change.before.records.get(cancellation.release)?.windrow == cancellation.windrow
  })

  kept = tx.keeps_rule("a cancellation is of a release's current recall", holds)
  proved require kept
}
