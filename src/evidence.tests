import tasks
import ./no_server { day }
import ./records { Batch, Fact, Loss, Merge, Reading, Record, Release }

// Judging goes through all that a windrow has ever had, within a request's 256 MiB. At this rate,
// that's enough for two million records.
const bytes_per_record = 128

test "judging takes little memory for each record, whatever its kind or its text" {
  set_time_limit(2m)
  (count, text) = (20_000, "a".repeat(1000))
  (name, policy) = ("a".repeat(40), Policy { celsius: 55, days: 1, turns: 0 })
  run = Evidence { policy, first_day: day(1), days: 1, turns: 0 }
  fact = each(
    Fact.batch(Batch { kg: 1, material: text }),
    Fact.reading(Reading { celsius: 60 }),
    Fact.turn,
    Fact.merge(Merge { from: name, kg: 1 }),
    Fact.loss(Loss { kg: 1, reason: text }),
    Fact.release(Release { kg: 1, destination: text, evidence: run }),
  )

  var state = State { policy }
  for number in 0..count {
    state.records.insert(number, Record { windrow: name, day: day(0), fact })
  }

  batch = Fact.batch(Batch { kg: 1, material: "leaves" })
  state.records.insert(count, Record { windrow: name, day: day(0), fact: batch })
  hot = Fact.reading(Reading { celsius: 60 })
  state.records.insert(count + 1, Record { windrow: name, day: day(1), fact: hot })

  limits = tasks.Limits { memory: count * bytes_per_record }
  expect tasks.isolated(limits, () => find(state, name, day(2))) == run
}
