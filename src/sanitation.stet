// Judges whether a windrow is sanitized. The spec functions say what that means, and are only for
// proofs. Days here are numbered, as by `Date.day_number`.
import ./records { Policy, Record }

// Consecutive qualifying days, and the number of turns during them.
pub data Run { first_day: Int, days: Int, turns: Int }

// What happened on the day before a run's first, which kept it from starting sooner.
pub type Setback = material_added | cool_day | no_readings | readings_discarded

pub type Verdict =
  | no_material
  | counting(Run, Setback)  // The run reaches to the end of yesterday, and may have no days yet.
  | sanitized(Run)

spec fn day_of(record: Record) -> Int { record.day.day_number() }

spec fn restarts_count(record: Record) -> Bool { record.fact is :batch(_) | :merge(_) }

// Returns what was logged after the latest batch or merge. This goes by the order of the log and
// not by dates, so a wrong date or clock can't make old readings count for new material.
spec fn since_restart(records: [Record]) -> [Record] {
  last = records.find_last_where(record => restarts_count(record)) else return []
  records[last + 1..]
}

spec fn is_read(records: [Record], day: Int) -> Bool {
  any record in records { record.fact is :reading(_) and day_of(record) == day }
}

spec fn is_cool(policy: Policy, records: [Record], day: Int) -> Bool {
  any record in records {
    record.fact is :reading(reading) and day_of(record) == day and reading.celsius < policy.celsius
  }
}

// A cool reading spoils its day whenever it was logged, even before a batch that was entered late.
spec fn qualifies(policy: Policy, records: [Record], day: Int) -> Bool {
  is_read(since_restart(records), day) and not is_cool(policy, records, day)
}

spec fn turns_during(records: [Record], first_day: Int, end: Int) -> Int {
  records.count(record => record.fact is :turn and first_day <= day_of(record) < end)
}

// Whether the days from `first_day` up to `end`, which isn't one of them, sanitized the pile.
pub spec fn sanitizes(
  policy: Policy,
  records: [Record],
  today: Int,
  first_day: Int,
  end: Int,
) -> Bool {
  end - first_day >= policy.days
    and end <= today
    and (every record in records {
      if restarts_count(record) { day_of(record) < first_day }
    })
    and (every day in first_day..end { qualifies(policy, records, day) })
    and turns_during(since_restart(records), first_day, end) >= policy.turns
}

// Whether someone who looks up that day in the log will find what `setback` says.
spec fn explains(setback: Setback, policy: Policy, records: [Record], day: Int) -> Bool {
  match setback {
    :material_added => any record in records { restarts_count(record) and day_of(record) == day }
    :cool_day => is_cool(policy, records, day)
    :no_readings => not is_read(records, day)
    :readings_discarded => is_read(records, day) and not is_read(since_restart(records), day)
  }
}

// `records` are one windrow's, in the order that they were logged.
pub fn judge(policy: Policy, records: [Record], today: Int) -> Verdict {
  claim if result is :sanitized(run) {
    sanitizes(policy, records, today, run.first_day, run.first_day + run.days)
      and run.turns == turns_during(since_restart(records), run.first_day, run.first_day + run.days)
  }

  // Nobody is sent fresh waste as sanitized, whatever is claimed about its date.
  claim if records.last() is some(latest) and latest.fact is :batch(_) | :merge(_) {
    result is not :sanitized(_)
  }

  // Nor does a pile pass on a day when anyone found it cool, or without a hot reading at all.
  claim if result is :sanitized(run) {
    every record in records {
      if record.fact is :reading(reading)
          and run.first_day <= day_of(record) < run.first_day + run.days {
        reading.celsius >= policy.celsius
      }
    }
      and any record in records {
        record.fact is :reading(reading) and reading.celsius >= policy.celsius
      }
  }

  // No pile is held back that has earned its release.
  claim if result is not :sanitized(_) {
    every first_day: Int {
      every end: Int { not sanitizes(policy, records, today, first_day, end) }
    }
  }

  // A refusal gives a true reason.
  claim if result is :counting(run, setback) {
    explains(setback, policy, records, run.first_day - 1)
  }

  last_restart =
    records.find_last_where(record => record.fact.adds_material()) else return :no_material
  recent = records[last_restart + 1..]
  (read, cool, turns) = (days_read(recent), cool_days(policy, records), turns_by_day(recent))
  ever_read = days_read(records)

  start = last_day_of_adding(records) + 1
  var run = Run { first_day: start, days: 0, turns: 0 }, setback = Setback.material_added
  for day in start..today {
    invariant start <= run.first_day and run.first_day + run.days == day and run.days >= 0
    invariant every earlier in run.first_day..day { qualifies(policy, records, earlier) }
    invariant run.first_day == start or not qualifies(policy, records, run.first_day - 1)
    invariant explains(setback, policy, records, run.first_day - 1)
    invariant run.turns == turns_during(recent, run.first_day, day)
    invariant every first_day: Int {
      every end: Int {
        if end <= day { not sanitizes(policy, records, today, first_day, end) }
      }
    }

    proof turns_add_up(recent, run.first_day, day, day + 1)
    if cool.has(day) or not read.has(day) {
      run = Run { first_day: day + 1, days: 0, turns: 0 }
      setback = match (cool.has(day), ever_read.has(day)) {
        (true, _) => :cool_day
        (false, true) => :readings_discarded
        (false, false) => :no_readings
      }

      continue
    }

    run.days += 1
    if turns.get(day) is some(count) { run.turns += count }
    if run.days >= policy.days and run.turns >= policy.turns { return :sanitized(run) }

    // No run that ends here could have begun before this one, and a later start earns no more.
    prove every first_day: Int { not sanitizes(policy, records, today, first_day, day + 1) } by {
      if run.first_day <= first_day <= day {
        turns_add_up(recent, run.first_day, first_day, day + 1)
      }
    }
  }

  :counting(run, setback)
}

proof fn turns_add_up(records: [Record], first_day: Int, middle: Int, end: Int) {
  require first_day <= middle <= end
  claim turns_during(records, first_day, end)
    == turns_during(records, first_day, middle) + turns_during(records, middle, end)

  if records.size > 0 {
    turns_add_up(records[..records.size - 1], first_day, middle, end)
  }
}

fn last_day_of_adding(records: [Record]) -> Int {
  claim every record in records {
    if restarts_count(record) { day_of(record) <= result }
  }

  claim any record in records { restarts_count(record) and day_of(record) == result }

  additions = records.filter(record => record.fact.adds_material())
  additions.map(record => record.day.day_number()).max() else panic("the windrow has material")
}

fn days_read(records: [Record]) -> Set<Int> {
  claim every day: Int { result.has(day) == is_read(records, day) }

  var days = Set<Int>()
  for record in records {
    if record.fact is :reading(_) { days.add(record.day.day_number()) }
  }

  days
}

fn cool_days(policy: Policy, records: [Record]) -> Set<Int> {
  claim every day: Int { result.has(day) == is_cool(policy, records, day) }

  var days = Set<Int>()
  for record in records {
    if record.fact is :reading(reading) and reading.celsius < policy.celsius {
      days.add(record.day.day_number())
    }
  }

  days
}

fn turns_by_day(records: [Record]) -> Map<Int, Int> {
  claim every day: Int {
    (result.get(day) else 0) == turns_during(records, day, day + 1)
  }

  var turns = Map<Int, Int>()
  for record in records {
    if record.fact is :turn { turns.increment(record.day.day_number()) }
  }

  turns
}
