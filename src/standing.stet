// Judges releases again, on their windrows' records as now corrected.
import ./diary { Diary }
import ./records { Evidence, Mark, Record }
import ./sanitation { Doubt, as_of, has_run, is_first_cause }
import ./state { State }

// What a release is judged on: its windrow's records that were logged before it, and those logged
// since for a day before its own.
spec fn grounds(state: State, entry: Int, release: Record) -> [Mark] {
  claim every number: Int {
    if state.records.row(number) is some(record)
        and record.windrow == release.windrow
        and bears_on((number, record), entry, release) {
      result.has(record.mark())
    }
  }

  state.rows_of(release.windrow)
    .filter(row => bears_on(row, entry, release))
    .map(row => row.1.mark())
}

spec fn bears_on(row: (Int, Record), entry: Int, release: Record) -> Bool {
  row.0 < entry or row.1.day.day_number() < release.day.day_number()
}

// A windrow's diary, and the entry of the record at each of its positions.
data NumberedDiary { entries: List<Int>, diary: Diary }

fn NumberedDiary.new(state: State, name: Str) -> NumberedDiary {
  entries = state.map_records(name, (number, _) => number)
  NumberedDiary { entries, diary: Diary(state.marks_of(name)) }
}

// Keeps each windrow's diary for its other releases. It borrows the state, so none can go stale.
pub type Review { pub readonly state: read State, diaries: Map<Text, NumberedDiary> }
  claim every name, kept in @diaries {
    kept.entries == @state.rows_of(name).map(row => row.0)
      and kept.diary.marks == @state.rows_of(name).map(row => row.1.mark())
  }

pub fn Review.new(state: State) -> Review { Review { state, diaries: Map() } }

// Returns none if the release is sound.
pub fn Review.doubt(edit self, entry: Int, release: Record, evidence: Evidence) -> Doubt? {
  spec marks = grounds(old @state, entry, release)
  claim (result is none) == has_run(evidence.policy, marks, release.day.day_number())
  claim if result is some(doubt) { is_first_cause(doubt, evidence, marks) }

  // No load is called sound if waste went in too shortly before, however late that was logged.
  spec release_day = release.day.day_number()
  claim every number: Int {
    if result is none
        and old @state.records.row(number) is some(record)
        and record.windrow == release.windrow
        and record.fact is :batch(_) | :merge(_) {
      not release_day - evidence.policy.days <= record.day.day_number() < release_day
    }
  }

  (state, name) = (@state, release.windrow)
  kept = @diaries.get_or_insert_by(name, () => NumberedDiary(state, name))
  logged = kept.entries.partition_point(number => number < entry)

  // The diary goes by position, and the claims by entry.
  proof position_stands_for_entry(state.rows_of(name), logged, entry, release)
  sanitation.find_doubt(evidence, kept.diary, logged, release.day.day_number())
}

proof fn position_stands_for_entry(
  rows: [(Int, Record)],
  logged: Size,
  entry: Int,
  release: Record,
) {
  require logged <= rows.size and every i in 0..rows.size { (rows[i].0 < entry) == (i < logged) }
  claim as_of(rows.map(row => row.1.mark()), logged, release.day.day_number())
    == rows.filter(row => bears_on(row, entry, release)).map(row => row.1.mark())
  decreases rows.size

  if rows.last() is some(last) {
    earlier = rows[..rows.size - 1]
    position_stands_for_entry(earlier, min(logged, earlier.size), entry, release)
    prove rows == earlier + [last]
  }
}

// Nothing but those records can change a standing: not the policy, the clock, a recall, another
// windrow, or anything that's logged afterwards for the release's day or later.
pub proof fn standing_is_settled(earlier: State, later: State, entry: Int, release: Record) {
  require every number: Int {
    every record: Record {
      if record.windrow == release.windrow and bears_on((number, record), entry, release) {
        (earlier.records.row(number) == record) == (later.records.row(number) == record)
      }
    }
  }

  claim grounds(earlier, entry, release) == grounds(later, entry, release)

  was = earlier.rows_of(release.windrow).filter(row => bears_on(row, entry, release))
  now = later.rows_of(release.windrow).filter(row => bears_on(row, entry, release))
  prove every row in was { now.has(row) } by { prove later.rows_of(release.windrow).has(row) }

  prove every row in now { was.has(row) } by { prove earlier.records.row(row.0) == row.1 }

  same_members_sorted(was, now, (a, b) => a.0 < b.0)
}
