// A windrow's records, summed up by day. Each of its releases can then be judged again without
// going through every reading. Days are numbered, as by `Date.day_number`, and a position is a
// mark's place in the order logged.
import ./records { Celsius, Mark }

// A day's lowest temperature, and the positions of its last reading and its last turn.
pub data Day { lowest: Celsius? = none, last_reading: Int? = none, last_turn: Int? = none }

// A batch or a merge, by its position and its day.
pub data Arrival { position: Int, day: Int }

pub type Diary {
  pub readonly marks: ProofOnly<List<Mark>>,
  pub readonly arrivals: List<Arrival>,
  days: Map<Int, Day>,
}
  claim lists_arrivals(@arrivals, @marks)
  claim every day: Int { sums_up(@days.get(day) else Day {}, @marks, day) }

pub spec fn lists_arrivals(arrivals: [Arrival], marks: [Mark]) -> Bool {
  (every arrival in arrivals {
    0 <= arrival.position < marks.size
      and marks[arrival.position].kind is :batch | :merge
      and marks[arrival.position].day.day_number() == arrival.day
  })
    and every i in 0..marks.size {
      if marks[i].kind is :batch | :merge {
        any arrival in arrivals { arrival.position == i }
      }
    }
}

spec fn is_reading_on(mark: Mark, day: Int) -> Bool {
  mark.kind is :reading(_) and mark.day.day_number() == day
}

spec fn is_turn_on(mark: Mark, day: Int) -> Bool {
  mark.kind is :turn and mark.day.day_number() == day
}

spec fn is_last(last: Int?, marks: [Mark], is_wanted: fn(Mark) -> Bool) -> Bool {
  (if last is some(at) { 0 <= at < marks.size and is_wanted(marks[at]) })
    and every i in 0..marks.size {
      if is_wanted(marks[i]) { last is some(at) and i <= at }
    }
}

spec fn is_lowest(lowest: Celsius?, marks: [Mark], day: Int) -> Bool {
  (if lowest is some(least) {
    any mark in marks {
      is_reading_on(mark, day) and mark.kind is :reading(reading) and reading.celsius == least
    }
  })
    and every mark in marks {
      if is_reading_on(mark, day) and mark.kind is :reading(reading) {
        lowest is some(least) and least <= reading.celsius
      }
    }
}

pub spec fn sums_up(noted: Day, marks: [Mark], day: Int) -> Bool {
  is_lowest(noted.lowest, marks, day)
    and is_last(noted.last_reading, marks, mark => is_reading_on(mark, day))
    and is_last(noted.last_turn, marks, mark => is_turn_on(mark, day))
}

// `marks` are one windrow's, in the order that they were logged.
pub fn Diary.new(marks: [Mark]) -> Diary {
  claim result.marks == marks

  var arrivals = List<Arrival>(), days = Map<Int, Day>()
  for position, mark in marks {
    invariant lists_arrivals(arrivals, marks[..position])
    invariant every other: Int {
      sums_up(days.get(other) else Day {}, marks[..position], other)
    }

    day = mark.day.day_number()
    if mark.kind.is_arrival() { arrivals.push(Arrival { position, day }) }
    days.get_or_insert(day, Day {}).note(mark, position)
  }

  Diary { marks: proof_only(marks), arrivals, days }
}

pub fn Diary.on(self, day: Int) -> Day {
  claim sums_up(result, @marks, day)

  @days.get(day) else Day {}
}

fn Day.note(edit self, mark: Mark, position: Int) {
  if mark.kind is :turn { @last_turn = position }
  if mark.kind is :reading(reading) {
    @lowest = min(@lowest else reading.celsius, reading.celsius)
    @last_reading = position
  }
}

pub fn Day.is_below(self, celsius: Celsius) -> Bool { @lowest is some(lowest) and lowest < celsius }

pub fn Day.is_read_after(self, position: Int) -> Bool {
  @last_reading is some(last) and last > position
}

pub fn Day.is_turned_after(self, position: Int) -> Bool {
  @last_turn is some(last) and last > position
}
