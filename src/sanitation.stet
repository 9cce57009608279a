// Judges whether a windrow is sanitized. The spec functions say what that means, and are only for
// proofs. Days here are numbered, as by `Date.day_number`.
import ./diary { Day, Diary, sums_up }
import ./records { Evidence, Mark, Policy }

// Consecutive qualifying days, and how many of them had a turn.
pub data Run { first_day: Int, days: Int, turns: Int }

// What happened on the day before a run's first, which kept it from starting sooner.
pub type Setback = material_added | cool_day | no_readings | readings_discarded

pub type Verdict =
  | no_material
  | counting(Run, Setback)  // The run reaches to the end of yesterday, and may have no days yet.
  | sanitized(Run)

// Why a release's records no longer show a run that sanitized the pile.
pub type Doubt = no_material | set_back(Setback, day: Int) | too_few_turns

spec fn day_of(mark: Mark) -> Int { mark.day.day_number() }

spec fn restarts_count(mark: Mark) -> Bool { mark.kind is :batch | :merge }

// Returns what was logged after the latest batch or merge. This goes by the order of the log and
// not by dates, so a wrong date or clock can't make old readings count for new material.
spec fn since_restart(marks: [Mark]) -> [Mark] {
  last = marks.find_last_where(mark => restarts_count(mark)) else return []
  marks[last + 1..]
}

spec fn has_material(marks: [Mark]) -> Bool {
  any mark in marks { restarts_count(mark) }
}

spec fn is_last_filled_on(marks: [Mark], day: Int) -> Bool {
  (any mark in marks { restarts_count(mark) and day_of(mark) == day }) and every mark in marks {
    if restarts_count(mark) { day_of(mark) <= day }
  }
}

spec fn is_read(marks: [Mark], day: Int) -> Bool {
  any mark in marks { mark.kind is :reading(_) and day_of(mark) == day }
}

spec fn is_cool(policy: Policy, marks: [Mark], day: Int) -> Bool {
  any mark in marks {
    mark.kind is :reading(reading) and day_of(mark) == day and reading.celsius < policy.celsius
  }
}

// A cool reading spoils its day whenever it was logged, even before a batch that was entered late.
spec fn qualifies(policy: Policy, marks: [Mark], day: Int) -> Bool {
  is_read(since_restart(marks), day) and not is_cool(policy, marks, day)
}

spec fn is_turned(marks: [Mark], day: Int) -> Bool {
  any mark in marks { mark.kind is :turn and day_of(mark) == day }
}

// However many turns a day has, they count as one.
spec fn turns_during(marks: [Mark], first_day: Int, end: Int) -> Int {
  range_list(first_day, end).count(day => is_turned(marks, day))
}

// Whether the days from `first_day` up to `end`, which isn't one of them, sanitized the pile.
pub spec fn sanitizes(policy: Policy, marks: [Mark], today: Int, first_day: Int, end: Int) -> Bool {
  end - first_day >= policy.days
    and end <= today
    and (every mark in marks {
      if restarts_count(mark) { day_of(mark) < first_day }
    })
    and (every day in first_day..end { qualifies(policy, marks, day) })
    and turns_during(since_restart(marks), first_day, end) >= policy.turns
}

pub spec fn has_run(policy: Policy, marks: [Mark], today: Int) -> Bool {
  any first_day: Int {
    any end: Int { sanitizes(policy, marks, today, first_day, end) }
  }
}

// Whether someone who looks up that day in the log will find what `setback` says.
spec fn explains(setback: Setback, policy: Policy, marks: [Mark], day: Int) -> Bool {
  match setback {
    :material_added => any mark in marks { restarts_count(mark) and day_of(mark) == day }
    :cool_day => is_cool(policy, marks, day)
    :no_readings => not is_read(marks, day)
    :readings_discarded => is_read(marks, day) and not is_read(since_restart(marks), day)
  }
}

// `marks` are one windrow's, in the order that they were logged.
pub fn judge(policy: Policy, marks: [Mark], today: Int) -> Verdict {
  claim if result is :sanitized(run) {
    sanitizes(policy, marks, today, run.first_day, run.first_day + run.days)
      and run.turns == turns_during(since_restart(marks), run.first_day, run.first_day + run.days)
  }

  // Nobody is sent fresh waste as sanitized, whatever is claimed about its date.
  claim if marks.last() is some(latest) and latest.kind is :batch | :merge {
    result is not :sanitized(_)
  }

  // Nor does a pile pass on a day when anyone found it cool, or without a hot reading at all.
  claim if result is :sanitized(run) {
    every mark in marks {
      if mark.kind is :reading(reading)
          and run.first_day <= day_of(mark) < run.first_day + run.days {
        reading.celsius >= policy.celsius
      }
    }
      and any mark in marks {
        mark.kind is :reading(reading) and reading.celsius >= policy.celsius
      }
  }

  // No day is made to stand for two turns, however many were logged.
  claim if result is :sanitized(run) | :counting(run, _) { run.turns <= run.days }

  // No pile is held back that has earned its release.
  claim if result is not :sanitized(_) {
    every first_day: Int {
      every end: Int { not sanitizes(policy, marks, today, first_day, end) }
    }
  }

  // A refusal gives a true reason.
  claim if result is :counting(run, setback) { explains(setback, policy, marks, run.first_day - 1) }

  judge_as_of(policy, Diary(marks), marks.size, today)
}

// What bears on a decision that was made on `today`, when only `logged` of the marks were there:
// those, and any that were logged since for an earlier day.
pub spec fn as_of(marks: [Mark], logged: Int, today: Int) -> [Mark] {
  require logged >= 0
  claim every mark in result {
    any i in 0..marks.size { marks[i] == mark and (i < logged or day_of(mark) < today) }
  }

  claim every i in 0..marks.size {
    if i < logged or day_of(marks[i]) < today { result.has(marks[i]) }
  }

  if logged > marks.size { return marks }
  marks[..logged] + marks[logged..].filter(mark => day_of(mark) < today)
}

fn judge_as_of(policy: Policy, diary: Diary, logged: Size, today: Int) -> Verdict {
  spec marks = as_of(diary.marks, logged, today)
  spec recent = since_restart(marks)
  claim if result is :sanitized(run) {
    sanitizes(policy, marks, today, run.first_day, run.first_day + run.days)
      and run.turns == turns_during(recent, run.first_day, run.first_day + run.days)
  } else {
    not has_run(policy, marks, today)
  }

  claim if result is :sanitized(run) | :counting(run, _) { run.turns <= run.days }
  claim if result is :counting(run, setback) { explains(setback, policy, marks, run.first_day - 1) }

  restart = latest_restart(diary, logged, today) else return :no_material
  start = restart.day + 1
  var run = Run { first_day: start, days: 0, turns: 0 }, setback = Setback.material_added
  for day in start..today {
    invariant start <= run.first_day and run.first_day + run.days == day and run.days >= 0
    invariant run.turns <= run.days
    invariant every earlier in run.first_day..day { qualifies(policy, marks, earlier) }
    invariant run.first_day == start or not qualifies(policy, marks, run.first_day - 1)
    invariant explains(setback, policy, marks, run.first_day - 1)
    invariant run.turns == turns_during(recent, run.first_day, day)
    invariant every first_day: Int {
      every end: Int {
        if end <= day { not sanitizes(policy, marks, today, first_day, end) }
      }
    }

    proof turns_add_up(recent, run.first_day, day, day + 1)
    noted = diary.on(day)
    proof diary_agrees(policy, diary.marks, logged, today, restart, noted, day)
    if setback_on(noted, policy, restart) is some(cause) {
      run = Run { first_day: day + 1, days: 0, turns: 0 }
      setback = cause
      continue
    }

    run.days += 1
    if noted.is_turned_after(restart.position) { run.turns += 1 }
    if run.days >= policy.days and run.turns >= policy.turns { return :sanitized(run) }

    // No run that ends here could have begun before this one, and a later start earns no more.
    prove every first_day: Int { not sanitizes(policy, marks, today, first_day, day + 1) } by {
      if run.first_day <= first_day <= day {
        turns_add_up(recent, run.first_day, first_day, day + 1)
      }
    }
  }

  :counting(run, setback)
}

// Whether `doubt` is true of the marks, and no cause that comes before it is.
pub spec fn is_first_cause(doubt: Doubt, evidence: Evidence, marks: [Mark]) -> Bool {
  (policy, first_day) = (evidence.policy, evidence.first_day.day_number())
  end = first_day + evidence.days
  was_filled_before = has_material(marks) and every mark in marks {
    if restarts_count(mark) { day_of(mark) < first_day }
  }

  match doubt {
    :no_material => not has_material(marks)
    :set_back(:material_added, day) => day >= first_day and is_last_filled_on(marks, day)
    :set_back(setback, day) => was_filled_before
      and first_day <= day < end
      and explains(setback, policy, marks, day)
      and (setback is :cool_day) == is_cool(policy, marks, day)
      and every earlier in first_day..day { qualifies(policy, marks, earlier) }
    :too_few_turns => was_filled_before
      and (every day in first_day..end { qualifies(policy, marks, day) })
      and (evidence.days < policy.days
        or turns_during(since_restart(marks), first_day, end) < policy.turns)
  }
}

// Judges a release again. It was approved on `today`, after `logged` of the diary's marks. Returns
// none if any run sanitizes the pile, even one that isn't the evidence's.
pub fn find_doubt(evidence: Evidence, diary: Diary, logged: Size, today: Int) -> Doubt? {
  require evidence.first_day.day_number() + evidence.days <= today  // as `State.rules` saw to
  spec marks = as_of(diary.marks, logged, today)
  claim (result is none) == has_run(evidence.policy, marks, today)
  claim if result is some(doubt) { is_first_cause(doubt, evidence, marks) }

  if judge_as_of(evidence.policy, diary, logged, today) is :sanitized(_) { return none }
  restart = latest_restart(diary, logged, today) else return :no_material
  first_day = evidence.first_day.day_number()
  if restart.day >= first_day { return :set_back(:material_added, restart.day) }
  for day in first_day..first_day + evidence.days {
    invariant every earlier in first_day..day { qualifies(evidence.policy, marks, earlier) }

    noted = diary.on(day)
    proof diary_agrees(evidence.policy, diary.marks, logged, today, restart, noted, day)
    if setback_on(noted, evidence.policy, restart) is some(cause) { return :set_back(cause, day) }
  }

  :too_few_turns
}

// The last position and the last day of any batch or merge. If one was entered late, they may be
// those of different records.
data Restart { position: Int, day: Int }

fn latest_restart(diary: Diary, logged: Size, today: Int) -> Restart? {
  spec marks = as_of(diary.marks, logged, today)
  claim if result is some(restart) {
    is_last_restart(restart.position, diary.marks, logged, today)
      and is_last_filled_on(marks, restart.day)
  } else {
    not has_material(marks)
  }

  var latest: Restart? = none
  for done, arrival in diary.arrivals {
    invariant every earlier in diary.arrivals[..done] {
      if earlier.position < logged or earlier.day < today {
        latest is some(restart)
          and earlier.position <= restart.position
          and earlier.day <= restart.day
      }
    }

    invariant if latest is some(restart) {
      restarts_as_of(restart.position, diary.marks, logged, today)
        and any i in 0..diary.marks.size {
          restarts_as_of(i, diary.marks, logged, today) and day_of(diary.marks[i]) == restart.day
        }
    }

    if arrival.position >= logged and arrival.day >= today { continue }
    so_far = latest else Restart { position: arrival.position, day: arrival.day }
    latest = Restart {
      position: max(so_far.position, arrival.position),
      day: max(so_far.day, arrival.day),
    }
  }

  latest
}

// Whether there's a batch or a merge at `at`, which `as_of` keeps.
spec fn restarts_as_of(at: Int, all: [Mark], logged: Int, today: Int) -> Bool {
  0 <= at < all.size and restarts_count(all[at]) and (at < logged or day_of(all[at]) < today)
}

spec fn is_last_restart(at: Int, all: [Mark], logged: Int, today: Int) -> Bool {
  restarts_as_of(at, all, logged, today)
    and every i in at + 1..all.size { not restarts_as_of(i, all, logged, today) }
}

// `as_of` drops nothing that's for a day before `today`, so one diary serves for every decision.
proof fn diary_agrees(
  policy: Policy,
  all: [Mark],
  logged: Size,
  today: Int,
  restart: Restart,
  noted: Day,
  day: Int,
) {
  require is_last_restart(restart.position, all, logged, today)
    and sums_up(noted, all, day)
    and day < today

  spec marks = as_of(all, logged, today)
  claim noted.is_turned_after(restart.position) == is_turned(since_restart(marks), day)
  claim noted.is_read_after(restart.position) == is_read(since_restart(marks), day)
  claim (noted.last_reading is not none) == is_read(marks, day)
  claim noted.is_below(policy.celsius) == is_cool(policy, marks, day)

  recent_as_of(all, logged, today, restart.position)
}

proof fn recent_as_of(all: [Mark], logged: Size, today: Int, at: Int) {
  require is_last_restart(at, all, logged, today)

  spec recent = since_restart(as_of(all, logged, today))
  claim every mark in recent {
    any i in at + 1..all.size { all[i] == mark }
  }

  claim every i in at + 1..all.size {
    if day_of(all[i]) < today { recent.has(all[i]) }
  }

  (before, after) =
    (as_of(all[..at], logged, today), as_of(all[at + 1..], max(logged - at - 1, 0), today))

  prove as_of(all, logged, today) == before + [all[at]] + after
  prove every mark in after { not restarts_count(mark) }
}

// Returns none if the day qualifies.
fn setback_on(day: Day, policy: Policy, restart: Restart) -> Setback? {
  if day.is_below(policy.celsius) { return :cool_day }
  if day.is_read_after(restart.position) { return none }
  if day.last_reading is none { :no_readings } else { :readings_discarded }
}

// A turn that's sent twice, or logged by two people, never lets a pile out, then or later. `twice`
// is `once` with the turn at `first` logged again at `again`, and no batch or merge between them.
pub proof fn repeated_turn_earns_nothing(
  policy: Policy,
  once: [Mark],
  twice: [Mark],
  first: Int,
  again: Int,
  today: Int,
) {
  require 0 <= first < again <= once.size and once[first].kind is :turn
  require twice == once[..again] + [once[first]] + once[again..]
  require every i in first..again { once[i].kind is not :batch | :merge }
  claim if judge(policy, twice, today) is :sanitized(_) {
    judge(policy, once, today) is :sanitized(_)
  }

  if judge(policy, twice, today) is :sanitized(run) {
    (before, after) = (since_restart(once), since_restart(twice))
    end = run.first_day + run.days
    prove every mark in once { twice.has(mark) }
    prove every mark in twice { once.has(mark) }
    prove every mark in after { before.has(mark) }
    prove every mark in before { after.has(mark) }
    prove every day: Int { is_turned(after, day) == is_turned(before, day) }
    count_same(
      range_list(run.first_day, end),
      day => is_turned(after, day),
      day => is_turned(before, day),
    )
    prove sanitizes(policy, once, today, run.first_day, end)
  }
}

proof fn turns_add_up(marks: [Mark], first_day: Int, middle: Int, end: Int) {
  require first_day <= middle <= end
  claim turns_during(marks, first_day, end)
    == turns_during(marks, first_day, middle) + turns_during(marks, middle, end)
  decreases end - middle

  if middle < end { turns_add_up(marks, first_day, middle, end - 1) }
}
