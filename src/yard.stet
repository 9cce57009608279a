// The changes that can be made to the yard, and why each may be refused. Each returns the number of
// its entry in the history.
import error
import time { Date }
import server/saved_state { Tx }
import ./access { Role }
import ./mass { Mass, Movement }
import ./records { Fact, Merge, Opening, Policy, Record, WindrowName }
import ./state { State, Windrow }

pub fn find_windrow(state: State, name: Str) -> Windrow {
  state.windrows.get(name) else fail error.not_found("no windrow has that name")
}

// Refuses a windrow that has been merged into another.
pub fn find_standing_windrow(state: State, name: Str) -> Windrow {
  windrow = find_windrow(state, name)
  if windrow.merged_into is not none {
    fail error.conflict("the windrow has been merged into another", code: "merged_away")
  }

  windrow
}

pub fn set_policy(edit state: State, tx: Tx, policy: Policy) -> Int {
  role = access.require_role(tx, :supervisor)
  state.policy = policy
  state.log(tx, role, :set_policy(policy))
}

pub fn open_windrow(edit state: State, tx: Tx, name: WindrowName) -> Int {
  role = access.require_role(tx, :worker)
  if state.windrows.has(name) {
    fail error.conflict("a windrow already has that name", code: "name_taken")
  }

  state.windrows.insert(name, Windrow { mass: Mass() })
  state.log(tx, role, :opened(Opening { windrow: name }))
}

// Judging a windrow reads all of its records, so this keeps a runaway probe from stalling releases.
// It never holds back a weight, since the balance would then be wrong.
const max_records_per_windrow = 100_000

pub fn add_record(edit state: State, tx: Tx, record: Record) -> Int {
  role = access.require_role(tx, :worker)
  var windrow = find_standing_windrow(state, record.windrow)
  is_full = state.records.count_by(it => it.windrow, record.windrow) >= max_records_per_windrow
  if is_full and record.fact is :reading(_) | :turn {
    fail error.conflict(
      "the windrow has {max_records_per_windrow} records, and takes no more readings or turns",
      code: "windrow_full",
    )
  }

  windrow.mass = mass_after(windrow.mass, record.fact.movement())
  state.windrows.put(record.windrow, windrow)
  number = state.log(tx, role, :recorded(record))
  state.records.insert(number, record)
  number
}

pub fn merge(edit state: State, tx: Tx, from: Str, into: Str, day: Date) -> Int {
  _ = access.require_role(tx, :worker)
  if from == into {
    fail error.bad_request("a windrow can't be merged into itself", code: "same_windrow")
  }

  source = find_standing_windrow(state, from)
  state.windrows.put(from, Windrow { ..source, merged_into: into })
  fact = Fact.merge(Merge { from, kg: source.mass.remaining() })
  add_record(edit state, tx, Record { windrow: into, day, fact })
}

fn mass_after(mass: Mass, movement: Movement) -> Mass {
  mass.after(movement) else fail error.conflict(
    "this takes {-movement.net()} kg from a windrow that has {mass.remaining()} kg",
    code: "not_enough_mass",
  )
}
