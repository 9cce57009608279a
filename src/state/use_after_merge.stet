// Finds what a merge's source has been used for since.
part of state

// Returns a record of the source that would outlast this merge, if it were at `entry`. This reads
// no others, so a windrow that has grown too large to judge can still be merged.
pub fn State.use_since(self, source: Str, entry: Int, merge: Record) -> Int? {
  claim if result is some(found) {
    @records.row(found) is some(record)
      and record.windrow == source
      and record.outlasts(found, merge, entry)
  } else {
    every other: Int {
      if @records.row(other) is some(record) and record.windrow == source {
        not record.outlasts(other, merge, entry)
      }
    }
  }

  for row in @records.all_with_key(it => it.movement, source).after(entry) { return row.key() }
  day = merge.day.day_number()
  @movement_after(source, day) else @reading_after(source, day)
}

// Returns the windrow's latest movement of mass, if that's for a day after `day`.
fn State.movement_after(self, name: Str, day: Int) -> Int? {
  claim if result is some(number) {
    @is_dated_after(number, name, day, fact => fact.moves_mass())
  } else {
    every number: Int {
      not @is_dated_after(number, name, day, fact => fact.moves_mass())
    }
  }

  (number, record) =
    try @records.all_by(it => it.movement_day).under(name).reversed().limit(1).to_list().first()
  if record.day.day_number() > day { number } else { none }
}

// Returns the windrow's latest reading, if that's for a day after `day`.
fn State.reading_after(self, name: Str, day: Int) -> Int? {
  claim if result is some(number) {
    @is_dated_after(number, name, day, fact => fact is :reading(_))
  } else {
    every number: Int {
      not @is_dated_after(number, name, day, fact => fact is :reading(_))
    }
  }

  (number, record) =
    try @records.all_by(it => it.reading).under(name).reversed().limit(1).to_list().first()
  if record.day.day_number() > day { number } else { none }
}

spec fn State.is_dated_after(
  self,
  number: Int,
  name: Str,
  day: Int,
  is_wanted: fn(Fact) -> Bool,
) -> Bool {
  @records.row(number) is some(record)
    and record.windrow == name
    and is_wanted(record.fact)
    and record.day.day_number() > day
}

// Whether the record, if it were at `entry`, would outlast a merge of its windrow.
pub fn State.comes_too_late(self, entry: Int, record: Record) -> Bool {
  @merge_of(record.windrow) is some((merged_at, merge)) and record.outlasts(entry, merge, merged_at)
}
