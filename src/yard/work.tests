// Tests of the limit on a windrow's records. They need no server, and so can fill a windrow.
import settings
import zone { Zone }
import ../model { Heat }
import ../no_server { day, tx_for }
import ../sanitation

with settings.Given = settings.give(Zone.new_utc())

fn add_reading(edit state: State, role: Role, today: Int, celsius: Celsius) {
  _ = record_work(edit state, tx_for(role, today), "a", day(today), :reading(Reading { celsius }))
}

test "a probe that fills its windrow can still report that the pile has cooled" {
  set_time_limit(2m)
  var state = State {}
  tx = tx_for(:supervisor, today: 0)
  _ = set_policy(edit state, tx, NewPolicy { celsius: 55, days: 1, turns: 0 })
  _ = open_windrow(edit state, tx, "a")
  _ = record_work(edit state, tx, "a", day(0), :batch(Batch { kg: 1, material: "leaves" }))
  for _ in 1..max_records_per_windrow { add_reading(edit state, :worker, today: 1, celsius: 60) }

  add_reading(edit state, :worker, today: 1, celsius: 30) catch _ {}  // A probe doesn't look.
  expect release(edit state, tx_for(:supervisor, 2), "a", day(2), 1, "farm") fails error.Error {
    status: 409,
    ..,
  }
}

fn celsius_of(heat: Heat) -> Celsius { Celsius.units(heat.celsius.units) }

// The two windrows are there so that one's records can't be taken for the other's.
type Attempt = batch | reading(Heat) | reading_elsewhere(Heat) | turn | end_day
type Attempts = List<Attempt> where it.size <= 30
type FewRecords = Int where 0 <= it <= 5

// Returns the yard after a worker has made each attempt, and the day that it has got to.
fn after_attempts(attempts: [Attempt], max_records: Int) -> (State, Int) {
  var state = State {}, today = 0
  for name in ["a", "b"] {
    _ = open_windrow(edit state, tx_for(:worker, today: 0), name)
  }

  first_attempts: List<Attempt> = [:batch, :end_day]
  for attempt in first_attempts + attempts {
    (name, work) = match attempt {
      :batch => ("a", Fact.batch(Batch { kg: 1, material: "leaves" }))
      :reading(heat) => ("a", Fact.reading(Reading { celsius: celsius_of(heat) }))
      :reading_elsewhere(heat) => ("b", Fact.reading(Reading { celsius: celsius_of(heat) }))
      :turn => ("a", Fact.turn)
      :end_day => {
        today += 1
        continue
      }
    }

    _ = record_work(
      edit state,
      tx_for(:worker, today),
      name,
      day(today),
      work,
      max_records,
    ) catch error.Error { status: 409, .. } {}
  }

  (state, today)
}

test "the limit on records changes no verdict, by any policy" (
  attempts: Attempts,
  limit: FewRecords,
) {
  (limited, last_day) = after_attempts(attempts, limit)
  (unlimited, _) = after_attempts(attempts, max_records: 1000)
  policy = Policy { celsius: celsius_of(each(Heat.all)), days: each(1, 2), turns: each(0..=2) }
  tomorrow = day(last_day + 1).day_number()
  expect sanitation.judge(policy, limited.marks_of("a"), tomorrow)
    == sanitation.judge(policy, unlimited.marks_of("a"), tomorrow)
}
