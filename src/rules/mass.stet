// No mass comes from nowhere, and none is taken that wasn't there.
part of rules

pub fn totals_add_up(change: Change, edit tx: Tx) {
  inputs_add_up =
    change.is_total(fact => if fact is :batch(batch) { batch.kg } else { 0 }, mass => mass.input)

  losses_add_up =
    change.is_total(fact => if fact is :loss(loss) { loss.kg } else { 0 }, mass => mass.lost)

  releases_add_up = change.is_total(
    fact => if fact is :release(release) { release.kg } else { 0 },
    mass => mass.released,
  )

  holds = inputs_add_up and losses_add_up and releases_add_up
  kept = tx.keeps_rule("a windrow's totals are the sums of its records", holds)
  proved require kept
}

// Whether each windrow's `total` has moved by as much as the `amount` of its records.
inline fn Change.is_total(self, amount: fn(Fact) -> Int, total: fn(Mass) -> Int) -> Bool {
  @after.records.totals_match(
    @before.records,
    key: record => record.windrow,
    amount: record => amount(record.fact),
    totals: @after.windrows,
    totals_before: @before.windrows,
    total: windrow => total(windrow.mass),
  )
}

pub fn merges_add_up(change: Change, edit tx: Tx) {
  Change { before, after, .. } = change
  holds = after.windrows.totals_match(
    before.windrows,
    key: windrow => windrow.merged_into else "",
    amount: windrow => windrow.merged_out(),
    totals: after.windrows,
    totals_before: before.windrows,
    total: windrow => windrow.mass.merged_in,
  )

  tx.guard_rule("a merge adds just what its source had left", holds)

  // This proves the same rule. It's restated as a sum, since a proof can follow that along a chain
  // of merges in a correction, and can't follow `totals_match`.
  if not tx.skips_proof {
    proved require every name: Text { unexplained_kg(before.windrows, after.windrows, name) == 0 }
  }
}

// No windrow has less than nothing, so the yard never releases more than its input less losses.
pub fn yard_adds_up(change: Change, edit tx: Tx) {
  Change { before, after, .. } = change
  holds = after.windrows.total_change(before.windrows, available_in)
    == after.records.total_change(before.records, kg_brought_in)

  kept = tx.keeps_rule("the yard has what was weighed in, less what was lost or released", holds)
  proved require kept
}

fn kg_brought_in(record: Record) -> Int {
  match record.fact {
    :batch(batch) => batch.kg
    :loss(loss) => -loss.kg
    :release(release) => -release.kg
    :reading(_) | :turn | :merge(_) => 0
  }
}

pub fn windrows_stay(change: Change, edit tx: Tx) {
  holds = change.after.windrows.all_changes(change.before.windrows, (_, _, now) => now is not none)
  kept = tx.keeps_rule("a windrow is never removed", holds)
  proved require kept
}

// Otherwise a later batch could stand in for mass that had gone, and pass for a merge's sanitized
// source or drop out of tracing.
pub fn no_shortfall_grows(change: Change, edit tx: Tx) {
  Change { before, after, .. } = change
  holds = after.records.all_changes(before.records, (number, _, _) => {
    after.windrows.all_changes(before.windrows, (name, was, now) => {
      was is none or now is none or not goes_short(before, after, name, number)
    })
  })

  tx.guard_rule("no change takes a windrow below nothing, or further below", holds)

  // This proves the same rule for corrections and restorations, in terms of what they take away.
  if not tx.skips_proof {
    proved require every number: Int {
      if not change.is_new(number)
          and (before.records.row(number) else after.records.row(number)) is some(record) {
        shortfalls.can_spare(
          before,
          record.windrow,
          number,
          shortfalls.kg_taken(before, before.records.row(number), after.records.row(number)),
        )
      }
    }
  }
}

// Whether a change to the record at `entry` has taken the windrow's balance below 0 kg, or further
// below, at any point from there on. Both balances are worked back from the end of the log.
fn goes_short(before: State, after: State, name: Str, entry: Int) -> Bool {
  var was = before.windrow(name).mass.remaining(), now = after.windrow(name).mass.remaining()
  for row in after.records.all_with_key(it => it.movement, name).after(entry).reversed() {
    if now < min(was, 0) { return true }
    was -= row.read(record => before.kg_added(record.fact))
    now -= row.read(record => after.kg_added(record.fact))
  }

  now < min(was, 0)
}
