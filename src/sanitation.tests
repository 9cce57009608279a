import time { Date, DayNumber }
import ./records { Batch, Celsius, Fact, Loss, Reading, Record }

const policy = Policy { celsius: 55, days: 3, turns: 2 }

fn on(day: DayNumber, fact: Fact) -> Mark {
  Record { windrow: "a", day: Date.from_day_number(day), fact }.mark()
}

fn batch(day: DayNumber) -> Mark { on(day, :batch(Batch { kg: 1, material: "leaves" })) }
fn reading(day: DayNumber, celsius: Celsius) -> Mark { on(day, :reading(Reading { celsius })) }
fn hot(day: DayNumber) -> Mark { reading(day, 55) }
fn cool(day: DayNumber) -> Mark { reading(day, 54.9) }
fn turn(day: DayNumber) -> Mark { on(day, :turn) }
fn run(first_day: Int, days: Int, turns: Int) -> Run { Run { first_day, days, turns } }

// This is just enough, from day 4 on.
fn enough() -> List<Mark> { [batch(0), hot(1), turn(1), hot(2), hot(3), turn(3)] }

test "a run counts once its last day is over" {
  expect judge(policy, enough(), 3) == :counting(run(1, 2, 1), :material_added)
  expect judge(policy, enough(), 4) == :sanitized(run(1, 3, 2))
}

test "the day that material arrives doesn't count, and nor do its turns" {
  records = [batch(0), hot(0), turn(0), turn(0), hot(1), hot(2)]
  expect judge(policy, records, 3) == :counting(run(1, 2, 0), :material_added)
}

test "a day is as cool as its lowest reading" {
  expect judge(policy, enough() + [cool(2), reading(2, 70)], 4)
    == :counting(run(3, 1, 1), :cool_day)
}

test "a day without readings breaks the run, even if the pile was turned" {
  records = [batch(0), hot(1), turn(1), hot(2), turn(3), hot(4), hot(5), hot(6)]
  expect judge(policy, records, 7) == :counting(run(4, 3, 0), :no_readings)
}

test "a run goes on until it has its turns" {
  records = [batch(0), hot(1), hot(2), hot(3), turn(3), hot(4), turn(4), hot(5)]
  expect judge(policy, records, 6) == :sanitized(run(1, 4, 2))
}

test "a day's turns count as one" {
  records = [batch(0), hot(1), hot(2), hot(3), hot(4), turn(4), turn(4), hot(5)]
  expect judge(policy, records, 6) == :counting(run(1, 5, 1), :material_added)
}

test "a sanitized pile stays so as it cools and loses weight" {
  records = enough() + [cool(4), on(5, :loss(Loss { kg: 1, reason: "water" }))]
  expect judge(policy, records, 400) == :sanitized(run(1, 3, 2))
}

test "fresh material starts the count over, whatever day it's given" {
  expect judge(policy, enough() + [batch(4)], 4) == :counting(run(5, 0, 0), :material_added)
  expect judge(policy, enough() + [batch(0)], 4) == :counting(run(4, 0, 0), :readings_discarded)
  expect judge(policy, [batch(3)] + enough(), 4) == :counting(run(4, 0, 0), :material_added)
}

test "a batch that's entered late doesn't hide a cool reading" {
  expect judge(policy, [cool(2)] + enough(), 4) == :counting(run(3, 1, 1), :cool_day)
}

test "readings may be logged in any order, and prove nothing without material" {
  expect judge(policy, [batch(0)] + enough()[1..].reversed(), 4) == :sanitized(run(1, 3, 2))
  expect judge(policy, enough()[1..], 4) == :no_material
  expect judge(policy, [], 4) == :no_material
}

test "an earlier decision is judged with what was logged since, but only for days before its own" {
  logged = enough().size
  for (since, verdict) in [
    (batch(4), Verdict.sanitized(run(1, 3, 2))),
    (cool(4), Verdict.sanitized(run(1, 3, 2))),
    (batch(3), Verdict.counting(run(4, 0, 0), :material_added)),
    (batch(0), Verdict.counting(run(4, 0, 0), :readings_discarded)),
    (cool(3), Verdict.counting(run(4, 0, 0), :cool_day)),
  ] {
    expect judge_as_of(policy, Diary(enough() + [since]), logged, 4) == verdict
  }
}
