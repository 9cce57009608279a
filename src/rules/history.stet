// The history is a whole and true account of who did what.
part of rules

pub fn history_only_grows(change: Change, edit tx: Tx) {
  holds = change.after.history.all_changes(change.before.history, (number, was, now) => {
    number == change.entry and was is none and now?.by == tx.user_id and now?.at == tx.now
  })

  kept = tx.keeps_rule("the history only grows, by entries in their author's name", holds)
  proved require kept
}

pub fn every_change_is_logged(change: Change, edit tx: Tx) {
  Change { before, after, entry } = change
  holds = after.windrows.all_changes(before.windrows, (_, _, _) => after.history.has(entry))
    and after.records.all_changes(before.records, (number, was, now) => match change.event() {
      some(:recorded(record)) => change.is_new(number) and was is none and now == record
      some(:corrected(correction)) =>
        number == correction.corrects and was == correction.was and now == correction.now
      some(:restored(restoration)) => number == restoration.restores
      else => false
    })
    and (after.policy == before.policy
      or (change.event() is some(:set_policy(set)) and after.policy == set))

  kept = tx.keeps_rule("every change is in the history", holds)
  proved require kept
}

// Otherwise a cool reading could be acknowledged and logged, and yet never be judged.
pub fn every_entry_took_effect(change: Change, edit tx: Tx) {
  Change { before, after, .. } = change
  holds = after.history.all_changes(before.history, (number, _, entry) => match entry?.event {
    some(:set_policy(set)) => after.policy == set
    some(:opened(opening)) =>
      after.windrows.has(opening.windrow) and not before.windrows.has(opening.windrow)
    some(:recorded(record)) => after.records.get(number) == record
    some(:corrected(correction)) => before.records.get(correction.corrects) == correction.was
      and after.records.get(correction.corrects) == correction.now
    some(:restored(restoration)) => not before.records.has(restoration.restores)
      and after.records.get(restoration.restores) is some(record)
      and record.windrow == restoration.windrow
      and record.source() == restoration.from
    some(:recalled(_) | :recall_cancelled(_)) | none => true
  })

  kept = tx.keeps_rule("every entry in the history took effect", holds)
  proved require kept
}

pub fn role_allows_entry(change: Change, edit tx: Tx) {
  holds = change.after.history.all_changes(change.before.history, (_, _, entry) => {
    entry is some(logged) and logged.role.rank == tx.role and may_log(logged.role, logged.event)
  })

  kept = tx.keeps_rule("each entry is made in a role that allows it", holds)
  proved require kept
}

table may_log(role: Role, event: Event) -> Bool {
  :supervisor | _                          => true
  :worker     | :recorded(Record { fact: :release(_), .. }) => false
  :worker     | :opened(_) or :recorded(_) => true
  _           | _                          => false
}
