// The changes that can be made to the yard, and why each may be refused. Each returns the number of
// its entry in the history. Each kind of change has a part, and this file has what they share.
part yard/corrections, yard/merges, yard/policy, yard/releases, yard/restorations, yard/work
part yard/proofs

import error
import json { Json }
import time { Date }
import server/saved_state { Tx }
import ./access { Role }
import ./evidence
import ./mass { Mass }
import ./records {
  Batch, Cancellation, Celsius, Correction, Fact, Kg, Loss, Merge, Opening, Policy, Reading, Recall,
  Record, Release, RequiredDays, RequiredTurns, Restoration, WindrowName, Words,
}
import ./shortfalls
import ./state { State, Windrow }
import ./totals

pub fn find_windrow(state: State, name: Str) -> Windrow {
  state.windrows.get(name) else fail error.not_found("no windrow has that name")
}

// Refuses a windrow that has been merged into another.
pub fn find_active_windrow(state: State, name: Str) -> Windrow {
  windrow = find_windrow(state, name)
  if windrow.merged_into is not none {
    fail error.conflict("the windrow has been merged into another", code: "merged_away")
  }

  windrow
}

pub fn find_batch(state: State, entry: Int) -> Record {
  if state.records.get(entry) is some(record) and record.fact is :batch(_) { return record }
  fail error.not_found("no batch has that number, or it has been struck out")
}

pub fn find_release(state: State, entry: Int) -> Record {
  if state.records.get(entry) is some(record) and record.fact is :release(_) { return record }
  fail error.not_found("no release has that number")
}

fn add_record(edit state: State, tx: Tx, role: Role, record: Record) -> Int {
  totals.add(edit state.windrows, record)
  number = state.log(tx, role, :recorded(record))
  state.records.insert(number, record)
  number
}
