// A merge's record and its windrows agree, and nothing is hidden in its source.
part of rules

// A batch there would reach the pile that it went into, without restarting that pile's count.
pub fn merged_away_takes_no_records(change: Change, edit tx: Tx) {
  holds = change.all_new(record => is_active(change.after, record.windrow))
  kept = tx.keeps_rule("a windrow that was merged away takes no records", holds)
  proved require kept
}

fn is_active(state: State, name: Str) -> Bool {
  state.windrows.get(name) is some(windrow) and windrow.merged_into is none
}

// Otherwise fresh material could reach a pile by a restored batch, or by a merge that's restored or
// has an earlier day, and not restart its count in time.
pub fn no_use_after_merge(change: Change, edit tx: Tx) {
  Change { before, after, .. } = change
  holds = change.all_added((number, record) => {
    if not change.is_new(number) and before.would_be_use_after_merge(number, record) {
      return false
    }

    source = record.source() else return true
    before.find_use_after_merge(source, number, record) is none
  })

  kept = tx.keeps_rule("no windrow is left in use after its merge", holds)
  proved require kept

  // This is the harm, in terms that share no code with that rule.
  added = change.added_at()
  if not tx.skips_proof and not before.records.has(added) {
    proved require every other: Int {
      not hides(after, added, other) and (change.is_new(added) or not hides(after, other, added))
    }
  }
}

// Whether the record at `entry` is in the source of the merge at `merged_at`, where the merged pile
// would miss its mass or its temperature.
spec fn hides(state: State, merged_at: Int, entry: Int) -> Bool {
  state.records.row(merged_at) is some(merging)
    and merging.fact is :merge(merge)
    and state.records.row(entry) is some(record)
    and record.windrow == merge.from
    and record.fact is not :turn
    and (record.day.day_number() > merging.day.day_number()
      or (entry > merged_at and record.fact is not :reading(_)))
}

pub fn joining_records_merge(change: Change, edit tx: Tx) {
  holds = change.after.windrows.all_changes(change.before.windrows, (name, was, now) => {
    into = now?.merged_into else return true
    was?.merged_into == into
      or (change.after.records.get(change.added_at()) is some(record)
        and record.windrow == into
        and record.fact is :merge(merge)
        and merge.from == name)
  })

  kept = tx.keeps_rule("a merge is recorded on the pile that it restarts", holds)
  proved require kept
}

// A restored merge's record keeps the weight that it had at the time.
pub fn merge_record_is_true(change: Change, edit tx: Tx) {
  Change { before, after, .. } = change
  holds = after.records.all_changes(before.records, (number, _, now) => {
    if now is some(record) and record.fact is :merge(merge) {
      is_active(before, merge.from)
        and after.windrows.get(merge.from)?.merged_into == record.windrow
        and (not change.is_new(number) or before.windrows.get(merge.from)?.available() == merge.kg)
    } else {
      true
    }
  })

  kept = tx.keeps_rule("a merge's record has its source and weight", holds)
  proved require kept
}

// Otherwise mixed material could go back to a windrow that still has its own finished run.
pub fn parting_strikes_out_merge(change: Change, edit tx: Tx) {
  holds = change.after.windrows.all_changes(change.before.windrows, (name, was, now) => {
    into = was?.merged_into else return true
    now?.merged_into == into
      or (change.event() is some(:corrected(correction))
        and correction.was.fact is :merge(merge)
        and merge.from == name
        and correction.now is none)
  })

  kept = tx.keeps_rule("piles are only parted by striking out their merge", holds)
  proved require kept
}

pub fn striking_out_merge_parts_piles(change: Change, edit tx: Tx) {
  holds = change.after.records.all_old_rows(change.before.records, record => {
    :merge(merge) = record.fact else return true
    change.after.windrows.get(merge.from)?.merged_into is none
  })

  kept = tx.keeps_rule("a merge is only struck out by parting its piles", holds)
  proved require kept
}
