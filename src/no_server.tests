// What the tests share that make changes to a State themselves, with no server. Each of those has
// to give the changes a time zone of UTC.
import time { Date }
import server/saved_state { Tx }
import ./access { Role }

// Days are counted from the first that a record may have.
pub fn day(number: Int) -> Date {
  Date.of(2000, 1, 1)?.plus_days(number) else panic("that's a date")
}

// It's day 2 unless a test says otherwise, which leaves room for a batch and a run of one day.
pub fn tx_for(role: Role, today: Int = 2) -> Tx {
  saved_state.fake_tx(role.name, day(today).start_of_day(), role.rank)
}
