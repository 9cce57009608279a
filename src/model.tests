// A slow, plain yard, which server_vs_model.tests and yard_vs_model.tests compare the real one
// with. It's written from SPEC.md, README.md and NOTES.md, and calls none of the server's code.
import json { Json }

pub type Pile = a | b | c

pub type Degrees = Decimal(1)

// Readings and policies both use these, so a reading is often just at the limit or just under it.
pub table Heat | celsius: Degrees {
  low          | 54.9
  usual        | 55
  high         | 55.1
}

pub type Deed = batch(Int) | loss(Int) | release(Int) | merge_from(Pile) | reading(Degrees) | turn

pub data Line { entry: Int, day: Int, pile: Pile, deed: Deed }
pub data Needs is Json { celsius: Degrees, days: Int, turns: Int }
pub data Streak { first_day: Int, days: Int = 0, turns: Int = 0 }

// What a release was approved on, and the entries of its recalls and their cancellations, which
// take turns.
pub data Approval { needs: Needs, streak: Streak, notices: List<Int> = [] }

pub fn Approval.recall(self) -> Int? {
  if @notices.size % 2 == 1 { @notices.last() } else { none }
}

// `lines` are in the order that they were logged, which needn't be that of their days.
pub data Yard {
  needs: Needs,
  today: Int = 0,
  lines: List<Line> = [],
  struck: List<Line> = [],
  approvals: Map<Int, Approval> = Map(),
}

pub fn Yard.is_gone(self, pile: Pile) -> Bool { @lines.any(line => line.deed == :merge_from(pile)) }

// What the pile has, or had when it was merged away.
pub fn Yard.weight(self, pile: Pile) -> Int {
  var kg = 0
  for line in @lines.filter(line => line.pile == pile) {
    match line.deed {
      :batch(added) => kg += added
      :loss(taken) | :release(taken) => kg -= taken
      :merge_from(other) => kg += @weight(other)
      :reading(_) | :turn => {}
    }
  }

  kg
}

// Lives through the pile's days one at a time, until it has a streak that's enough or reaches
// today. Returns none if the pile has no material.
pub fn Yard.streak(self, pile: Pile) -> Streak? {
  if @is_gone(pile) { return none }
  own = @lines.filter(line => line.pile == pile)
  var filled_on = List<Int>(), since_filled = List<Line>()
  for line in own {
    if line.deed is :batch(_) | :merge_from(_) {
      filled_on.push(line.day)
      since_filled.clear()
    } else {
      since_filled.push(line)
    }
  }

  start = (try filled_on.max()) + 1
  var streak = Streak { first_day: start }
  for day in start..@today {
    was_cool = own.any(
      line => line.day == day and line.deed is :reading(celsius) and celsius < @needs.celsius
    )
    deeds = since_filled.filter(line => line.day == day).map(line => line.deed)
    if was_cool or not deeds.any(deed => deed is :reading(_)) {
      streak = Streak { first_day: day + 1 }
    } else {
      streak.days += 1
      if deeds.has(:turn) { streak.turns += 1 }
      if @is_enough(streak) { break }
    }
  }

  streak
}

fn Yard.is_enough(self, streak: Streak) -> Bool {
  streak.days >= @needs.days and streak.turns >= @needs.turns
}

pub fn Yard.is_sanitized(self, pile: Pile) -> Bool {
  @streak(pile) is some(streak) and @is_enough(streak)
}

pub fn Yard.allows(self, pile: Pile, deed: Deed, day: Int) -> Bool {
  not @is_gone(pile) and match deed {
    :batch(_) | :reading(_) | :turn => true
    :loss(kg) => kg <= @weight(pile)
    :release(kg) => kg <= @weight(pile) and @is_sanitized(pile)
    :merge_from(other) => other != pile and not @is_gone(other) and not @is_used_after(other, day)
  }
}

fn Yard.is_used_after(self, pile: Pile, day: Int) -> Bool {
  @lines.any(line => line.pile == pile and line.day > day and line.deed is not :turn)
}

// The pile's own lines, and those of every pile that has gone into it.
pub fn Yard.lines_behind(self, pile: Pile) -> List<Line> {
  var lines = List<Line>()
  for line in @lines.filter(line => line.pile == pile) {
    lines.push(line)
    if line.deed is :merge_from(source) { lines.append(@lines_behind(source)) }
  }

  lines
}

// Returns the yard with one line's deed replaced or struck out, unless that's refused.
pub fn Yard.corrected(self, at: Int, deed: Deed?) -> Yard? {
  if @lines[at].deed is :release(_) { return none }
  var yard = copy self
  if deed is some(new) {
    yard.lines[at].deed = new
  } else {
    yard.struck.push(yard.lines.remove(at))
  }

  if yard.is_shorter_than(self) { none } else { yard }
}

// Whether some pile, at some point in the log, is below nothing and has less than it had.
fn Yard.is_shorter_than(self, before: Yard) -> Bool {
  (before.lines + @lines).any(line => {
    (was, now) = (before.as_of(line.entry), @as_of(line.entry))
    Pile.all.any(pile => now.weight(pile) < 0 and now.weight(pile) < was.weight(pile))
  })
}

// Returns the yard with one of its struck lines back in its old place, unless that's refused.
pub fn Yard.restored(self, at: Int) -> Yard? {
  var yard = copy self
  yard.lines.push(yard.struck.remove(at))
  yard.lines.sort_by(line => line.entry)
  if yard.uses_a_pile_that_has_gone() or yard.is_shorter_than(self) { return none }
  yard
}

// Reads the log from its start, and notes the day that each pile goes.
fn Yard.uses_a_pile_that_has_gone(self) -> Bool {
  var gone_on = Map<Pile, Int>()
  for line in @lines {
    if gone_on.get(line.pile) is some(day) {
      is_harmless = line.deed is :turn or (line.deed is :reading(_) and line.day <= day)
      if not is_harmless { return true }
    }

    if line.deed is :merge_from(source) {
      if gone_on.has(source) or @is_used_after(source, line.day) { return true }
      gone_on[source] = line.day
    }
  }

  false
}

// The yard with only its lines up to that entry.
fn Yard.as_of(self, entry: Int) -> Yard {
  Yard { needs: @needs, lines: @lines.filter(line => line.entry <= entry) }
}

pub fn Yard.is_ever_short(self) -> Bool { @is_shorter_than(Yard { needs: @needs }) }

// Returns the cause of a release's doubt and its day, or none if it's sound.
pub fn Yard.doubt(self, release: Line, approval: Approval) -> (Text, Int?)? {
  lines = @lines.filter(line => {
    line.pile == release.pile and (line.entry < release.entry or line.day < release.day)
  })

  then = Yard { needs: approval.needs, today: release.day, lines }
  if then.is_sanitized(release.pile) { return none }

  fillings = lines.filter(line => line.deed is :batch(_) | :merge_from(_))
  last_filled = fillings.map(line => line.day).max() else return ("no_material", none)
  first_day = approval.streak.first_day
  if last_filled >= first_day { return ("material_added", last_filled) }
  for day in first_day..first_day + approval.streak.days {
    readings = lines.filter(line => line.day == day and line.deed is :reading(_))
    if readings.any(line => line.deed is :reading(celsius) and celsius < approval.needs.celsius) {
      return ("cool_day", day)
    }

    last = readings.last() else return ("no_readings", day)
    if fillings.any(line => line.entry > last.entry) { return ("readings_discarded", day) }
  }

  ("too_few_turns", none)
}

// Returns the batches that the pile had just before the entry `until`.
fn Yard.contents(self, pile: Pile, until: Int = Int.max_value()) -> List<Int> {
  var batches = List<Int>(), kg = 0
  for line in @lines.filter(line => line.pile == pile and line.entry < until) {
    if kg == 0 and line.deed is :batch(_) | :merge_from(_) { batches.clear() }
    match line.deed {
      :batch(added) => {
        kg += added
        batches.push(line.entry)
      }
      :merge_from(other) => {
        kg += @weight(other)
        if @weight(other) > 0 { batches.append(@contents(other)) }
      }
      :loss(taken) | :release(taken) => kg -= taken
      :reading(_) | :turn => {}
    }
  }

  batches
}

pub fn Yard.batches_in(self, release: Line) -> List<Int> {
  var batches = @contents(release.pile, release.entry)
  since = @lines.filter(line => line.pile == release.pile and line.entry > release.entry)
  for late in since.filter(line => line.day < release.day) {
    if late.deed is :batch(_) { batches.push(late.entry) }
    if late.deed is :merge_from(other) and @weight(other) > 0 { batches.append(@contents(other)) }
  }

  batches.sorted()
}

pub fn Yard.now_in(self, batch: Int) -> Pile? {
  Pile.all.first_where(
    pile => not @is_gone(pile) and @weight(pile) > 0 and @contents(pile).has(batch)
  )
}
