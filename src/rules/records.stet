// What day a record may be for, and how it may be corrected and restored.
part of rules

pub fn restored_as_struck_out(change: Change, edit tx: Tx) {
  holds = change.all_restored((number, record) => change.before.struck_out(number) == record)
  kept = tx.keeps_rule("a record is restored as it was last struck out", holds)
  proved require kept
}

pub fn corrections_only_amend(change: Change, edit tx: Tx) {
  holds = change.after.records.all_changes(
    change.before.records,
    (_, was, now) => match (was, now) {
      (some(old_record), some(record)) => is_amendment(old_record, record)
      else => true
    },
  )

  kept = tx.keeps_rule("a correction changes only a weight or a temperature", holds)
  proved require kept
}

fn is_amendment(was: Record, now: Record) -> Bool {
  now.windrow == was.windrow and now.day == was.day and match (was.fact, now.fact) {
    (:batch(old_batch), :batch(batch)) => batch.material == old_batch.material
    (:loss(old_loss), :loss(loss)) => loss.reason == old_loss.reason
    (:reading(_), :reading(_)) => true
    else => false
  }
}

pub fn records_are_well_dated(change: Change, edit tx: Tx) {
  holds = change.all_added((number, record) => {
    today = calendar.date_at(tx.now)
    if change.is_new(number) { may_date(record, today, tx.role) } else { record.day <= today }
  })

  kept = tx.keeps_rule("a record is for today, unless a supervisor enters it late", holds)
  proved require kept
}

// A later day would count before it was over, and an earlier one could fill a gap in a run.
fn may_date(record: Record, today: Date, rank: Int) -> Bool {
  record.day == today
    or (record.day < today
      and record.day.year >= 2000
      and rank == Role.supervisor.rank
      and record.fact is not :release(_))
}
