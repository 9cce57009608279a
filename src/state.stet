// The stored data, and the list of rules that every change to it has to follow.
part state/indexes, state/lookups, state/recalls, state/strikes, state/use_after_merge

import time { Date }
import server/saved_state { Tx }
import server/store
import ./access { Role }
import ./mass { Mass }
import ./piles
import ./records { Celsius, Entry, Event, Evidence, Fact, Mark, Policy, Record }
import ./rules

// A windrow is *active* unless it has been merged into another. It then keeps its totals, and what
// remains of them is what it handed on.
pub data Windrow { mass: Mass, merged_into: Text? = none }

pub fn Windrow.merged_out(self) -> Int {
  if @merged_into is none { 0 } else { @mass.remaining() }
}

pub fn Windrow.available(self) -> Int {
  claim result >= 0

  if @merged_into is none { @mass.remaining() } else { 0 }
}

pub fn available_in(windrow: Windrow) -> Int { windrow.available() }

pub type Windrows = store.Table<Text, Windrow>  // by name

// How much more a windrow has gained by merges than its sources have handed to it.
pub spec fn unexplained_kg(before: Windrows, after: Windrows, name: Str) -> Int? {
  handed = try after.sum_change(before, source => {
    if source.merged_into == name { source.mass.remaining() } else { 0 }
  })

  (after.row(name)?.mass.merged_in else 0) - (before.row(name)?.mass.merged_in else 0) - handed
}

pub type State {
  pub policy: Policy? = none,
  // What has happened to the windrows, as corrected, by the number of the entry that recorded it.
  pub records: store.Table<Int, Record, store.InMemory, RecordIndexes> = store.Table(),
  pub windrows: Windrows = store.Table(),
  // Entries are numbered from 1 with no gaps, so that an auditor can see that none is missing.
  pub history: store.Table<Int, Entry, store.InMemory, HistoryIndexes> = store.Table(),
}

pub State is store.Tables

pub const database = saved_state.Database<State>.new()

pub fn State.next_entry(self) -> Int { @history.size() + 1 }

// Adds a change's entry to the history, and returns its number.
pub fn State.log(edit self, tx: Tx, role: Role, take event: Event) -> Int {
  number = @next_entry()
  @history.insert(number, Entry { at: tx.now, by: tx.user_id, role, event })
  number
}

pub State is saved_state.Stored {
  // If a change breaks several rules, the log names the first.
  fn rules(before: State, after: State, edit tx: Tx) {
    change = rules.Change(before, after)

    // The history, in rules/history.stet.
    rules.history_only_grows(change, edit tx)
    rules.every_change_is_logged(change, edit tx)
    rules.every_entry_took_effect(change, edit tx)
    rules.role_allows_entry(change, edit tx)

    // Mass, in rules/mass.stet.
    rules.totals_add_up(change, edit tx)
    rules.merges_add_up(change, edit tx)
    rules.yard_adds_up(change, edit tx)
    rules.windrows_stay(change, edit tx)
    rules.no_shortfall_grows(change, edit tx)

    // Merges, in rules/merges.stet.
    rules.merged_away_takes_no_records(change, edit tx)
    rules.no_use_after_merge(change, edit tx)
    rules.joining_records_merge(change, edit tx)
    rules.merge_record_is_true(change, edit tx)
    rules.parting_strikes_out_merge(change, edit tx)
    rules.striking_out_merge_parts_piles(change, edit tx)

    // Records, in rules/records.stet.
    rules.restored_as_struck_out(change, edit tx)
    rules.corrections_only_amend(change, edit tx)
    rules.records_are_well_dated(change, edit tx)

    // Releases and recalls, in rules/releases.stet.
    rules.policy_is_hot_enough(change, edit tx)
    rules.releases_are_final(change, edit tx)
    rules.releases_are_sanitized(change, edit tx)
    rules.recall_is_only_current_one(change, edit tx)
    rules.cancellation_is_of_current_recall(change, edit tx)

    // So once a recall is cancelled, no other is left to keep the release off the list to recall.
    // This has to stay here: without a `proved require` of its own, this function would have to
    // prove the rules above itself, where it now leaves them to the routes.
    if not tx.skips_proof {
      proved require if before.has_one_recall_at_most() { after.has_one_recall_at_most() }
    }
  }
}
