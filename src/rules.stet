// The rules that every change to the stored data has to follow. A change that breaks one saves
// nothing, and `stet prove` shows that no route can. Each rule is a function in one of the parts,
// and counts only once `State.rules` calls it.
//
// Keep a rule's own check, such as `goes_short` or `hides`, apart from the code that it checks,
// however alike they look. Otherwise one slip would get past both.
part rules/history, rules/mass, rules/merges, rules/records, rules/releases

import time { Date }
import server/saved_state { Tx }
import ./access { Role }
import ./calendar
import ./mass { Mass }
import ./records { Event, Evidence, Fact, Record }
import ./sanitation { Run }
import ./shortfalls
import ./state { State, available_in, unexplained_kg }

// `entry` is the number that the change's own entry in the history has to have.
pub type Change { before: read State, after: read State, entry: Int }

pub fn Change.new(before: State, after: State) -> Change {
  Change { before, after, entry: before.history.size() + 1 }
}

inline fn Change.event(self) -> Event? { @after.history.get(@entry)?.event }

// A record is added in one of two ways. A new one has the number of the change's own entry, and a
// restored one has the number that it had before.
inline fn Change.is_new(self, number: Int) -> Bool { number == @entry }

// The number of the record that the change adds, if it adds one.
inline fn Change.added_at(self) -> Int {
  if @event() is some(:restored(restoration)) { restoration.restores } else { @entry }
}

// Whether `rule` is true of each record that's new or restored, and its number.
inline fn Change.all_added(self, rule: fn(Int, Record) -> Bool) -> Bool {
  @after.records.all_changes(@before.records, (number, was, now) => match (was, now) {
    (none, some(added)) => rule(number, added)
    else => true
  })
}

inline fn Change.all_new(self, rule: fn(Record) -> Bool) -> Bool {
  @all_added((number, record) => not @is_new(number) or rule(record))
}

inline fn Change.all_restored(self, rule: fn(Int, Record) -> Bool) -> Bool {
  @all_added((number, record) => @is_new(number) or rule(number, record))
}

// Whether `rule` is true of each event that the change puts in the history.
inline fn Change.all_events(self, rule: fn(Event) -> Bool) -> Bool {
  @after.history.all_changes(@before.history, (_, _, entry) => {
    if entry is some(logged) { rule(logged.event) } else { true }
  })
}
