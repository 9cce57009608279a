// A windrow's records, summed up by day. Each of its releases can then be judged again without
// going through every reading. Days are numbered, as by `Date.day_number`, and a position is a
// mark's place in the order logged.
import ./records { Celsius, Mark }

// A day's lowest temperature, and the positions of its last reading and its last turn.
pub data Day { lowest: Celsius? = none, last_reading: Int? = none, last_turn: Int? = none }

// A batch or a merge.
pub data Addition { position: Int, day: Int }

pub type Diary {
  pub readonly marks: ProofOnly<List<Mark>>,
  pub readonly additions: List<Addition>,
  days: Map<Int, Day>,
}

// `marks` are one windrow's, in the order that they were logged.
pub fn Diary.new(marks: [Mark]) -> Diary {
  var additions = List<Addition>(), days = Map<Int, Day>()
  for position, mark in marks {
    day = mark.day.day_number()
    if mark.kind.adds_material() { additions.push(Addition { position, day }) }
    days.get_or_insert(day, Day {}).note(mark, position)
  }

  Diary { marks: proof_only(marks), additions, days }
}

pub fn Diary.on(self, day: Int) -> Day { @days.get(day) else Day {} }

fn Day.note(edit self, mark: Mark, position: Int) {
  if mark.kind is :turn { @last_turn = position }
  if mark.kind is :reading(reading) {
    @lowest = min(@lowest else reading.celsius, reading.celsius)
    @last_reading = position
  }
}

pub fn Day.is_below(self, celsius: Celsius) -> Bool { @lowest is some(lowest) and lowest < celsius }

pub fn Day.is_read_after(self, position: Int) -> Bool {
  @last_reading is some(last) and last > position
}

pub fn Day.is_turned_after(self, position: Int) -> Bool {
  @last_turn is some(last) and last > position
}
