// The yard's days, which run from midnight to midnight in its time zone.
import error
import settings
import time { Date }
import tzdata
import zone { Zone }
import server/saved_state { Tx }
import ./access

pub fn zone_from_env() -> Zone {
  settings.parsed("TIME_ZONE", tzdata.load, "a name such as Europe/Paris") else Zone.new_utc()
}

pub fn date_at(moment: Moment) -> Date { settings.Given<Zone>.get().to_local(moment).date }

const earliest_year = 2000

// Returns the day that a record is for, which is today unless the caller has `stated` another.
// An earlier day could fill a gap in a run, so that takes a supervisor.
pub fn day_for_record(tx: Tx, stated: Date?) -> Date {
  today = date_at(tx.now)
  day = stated else return today
  if day > today or day.year < earliest_year {
    reason = error.bad_request("has to be from {earliest_year} to today", code: "bad_day")
    fail error.with_field(reason, "day")
  }

  if day < today { _ = access.require_role(tx, :supervisor) }
  day
}
