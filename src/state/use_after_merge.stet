// A *use after a merge* is a record in the merge's source which shows that the source was still in
// use. The merged pile's count and tracing never look there, so they'd miss its mass, or a reading
// that could be cool on a day that they count. NOTES.md forbids one, and it could arise in two
// ways: the merge comes when the record is there, or the record comes back when the merge is there.
part of state

// `record` is in the merge's source.
fn is_use_after_merge(record: Record, entry: Int, merge: Record, merged_at: Int) -> Bool {
  is_for_later_day = record.day.day_number() > merge.day.day_number()
  match record.fact {
    :turn => false
    :reading(_) => is_for_later_day
    :batch(_) | :merge(_) | :loss(_) | :release(_) => is_for_later_day or entry > merged_at
  }
}

// Whether the record, if it came back at `entry`, would be a use after its windrow's merge.
pub fn State.would_be_use_after_merge(self, entry: Int, record: Record) -> Bool {
  @merge_of(record.windrow) is some((merged_at, merge))
    and is_use_after_merge(record, entry, merge, merged_at)
}

// Returns the entry of a use after this merge, if the merge were at `merged_at`. This reads none of
// the source's other records, so a windrow that has grown too large to judge can still be merged.
pub fn State.find_use_after_merge(self, source: Str, merged_at: Int, merge: Record) -> Int? {
  claim if result is some(found) {
    @records.row(found) is some(record)
      and record.windrow == source
      and is_use_after_merge(record, found, merge, merged_at)
  } else {
    every other: Int {
      if @records.row(other) is some(record) and record.windrow == source {
        not is_use_after_merge(record, other, merge, merged_at)
      }
    }
  }

  for row in @records.all_with_key(it => it.movement, source).after(merged_at) { return row.key() }
  day = merge.day.day_number()
  @movement_after(source, day) else @reading_after(source, day)
}

// Each kind has its own index by day, and its own claim, since one proof of both isn't found.
fn State.movement_after(self, name: Str, day: Int) -> Int? {
  claim @finds_later(result, name, day, fact => fact.moves_mass())

  last_if_after(@records.all_by(it => it.movement_day).under(name), day)
}

fn State.reading_after(self, name: Str, day: Int) -> Int? {
  claim @finds_later(result, name, day, fact => fact is :reading(_))

  last_if_after(@records.all_by(it => it.reading).under(name), day)
}

// Returns the entry of the last of these records, if that's for a day after `day`.
inline fn last_if_after<Order: store.Order<Int, Record, store.InMemory>>(
  take by_day: store.Iter<Int, Record, store.InMemory, Order>,
  day: Int,
) -> Int? {
  (number, record) = try by_day.reversed().limit(1).to_list().first()
  if record.day.day_number() > day { number } else { none }
}

// Whether `found` is a wanted record of the windrow for a day after `day`, or none if it has none.
spec fn State.finds_later(
  self,
  found: Int?,
  name: Str,
  day: Int,
  is_wanted: fn(Fact) -> Bool,
) -> Bool {
  if found is some(number) {
    @is_dated_after(number, name, day, is_wanted)
  } else {
    every number: Int { not @is_dated_after(number, name, day, is_wanted) }
  }
}

spec fn State.is_dated_after(
  self,
  number: Int,
  name: Str,
  day: Int,
  is_wanted: fn(Fact) -> Bool,
) -> Bool {
  @records.row(number) is some(record)
    and record.windrow == name
    and is_wanted(record.fact)
    and record.day.day_number() > day
}
