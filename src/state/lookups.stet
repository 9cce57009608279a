// Finds windrows and their records.
part of state

// Returns the marks of a windrow's records, in the order that they were logged.
pub fn State.marks_of(self, name: Str) -> List<Mark> {
  // No record is missed, such as a cool reading.
  claim every number: Int {
    if @records.row(number) is some(record) and record.windrow == name { result.has(record.mark()) }
  }

  // None is another windrow's. Each comes once and in order, so an old reading can't count for
  // fresh material.
  claim result == @rows_of(name).map(row => row.1.mark())

  @map_records(name, (_, record) => record.mark())
}

// Returns what `to_item` makes of each of a windrow's records and its entry's number, in order.
pub fn State.map_records<T: Plain + Equal>(
  self,
  name: Str,
  to_item: pure fn(Int, Record) -> T,
) -> List<T> {
  claim result == @rows_of(name).map(row => to_item(row.0, row.1))

  // A proof can follow the order of a loop, but not that of the walk's `values`.
  spec own = @rows_of(name)
  spec var rows: [(Int, Record)] = []
  var found = List<T>()
  for row in @records.all_with_key(it => it.windrow, name) {
    invariant found == rows.map(done => to_item(done.0, done.1))
    invariant rows.strictly_sorted((a, b) => a.0 < b.0)
    invariant every done in rows { @records.row(done.0) == done.1 and done.1.windrow == name }
    invariant every done in rows {
      every number: Int {
        if _rest.rows_left().has(number) { done.0 < number }
      }
    }

    invariant every wanted in own { rows.has(wanted) or _rest.rows_left().has(wanted.0) }

    spec rows = rows + [(row.key(), row.value())]
    found.push(row.read(record => to_item(row.key(), record)))
  }

  // Two lists in the same strict order that have the same members are equal.
  prove own.strictly_sorted((a, b) => a.0 < b.0)
  proof same_members_sorted(rows, own, (a, b) => a.0 < b.0)
  found
}

// A windrow's records with their entries' numbers, lowest first. This doesn't use the index.
pub spec fn State.rows_of(self, name: Str) -> [(Int, Record)] {
  claim result.strictly_sorted((a, b) => a.0 < b.0)
  claim every row in result { @records.row(row.0) == row.1 and row.1.windrow == name }
  claim every number: Int {
    if @records.row(number) is some(record) and record.windrow == name {
      result.has((number, record))
    }
  }

  @records.entries().filter(row => row.1.windrow == name)
}

// Returns the merge that took a windrow away, and its entry's number.
pub fn State.merge_of(self, source: Str) -> (Int, Record)? {
  claim every at: Int {
    @takes_away(at, source) == (result is some((found, _)) and found == at)
  }

  claim if result is some((found, merge)) { @records.row(found) == merge }

  @records.find(it => it.merge, source)
}

pub spec fn State.takes_away(self, at: Int, source: Str) -> Bool {
  @records.row(at)?.fact is some(:merge(merge)) and merge.from == source
}

pub fn State.has_reading(self, name: Str, day: Date, celsius: Celsius) -> Bool {
  @records.count_by(it => it.reading, (name, day.day_number(), celsius.units)) > 0
}

// A merge's record keeps the weight that it had at the time, which corrections may have changed.
pub fn State.kg_added(self, fact: Fact) -> Int {
  claim result == piles.weight_of(self, fact)

  if fact is :merge(merge) { @windrow(merge.from).merged_out() } else { fact.movement().net() }
}

pub fn State.windrow(self, name: Str) -> Windrow {
  @windrows.get(name) else panic("a windrow is never removed")
}
