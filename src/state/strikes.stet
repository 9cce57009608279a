// Finds a record that was struck out, which only the history still has.
part of state

// Returns a record that's struck out at present, as it was at its latest strike.
pub fn State.struck_out(self, number: Int) -> Record? {
  claim (result is none)
    == (@records.has(number) or every at: Int { @strike_at(at, number) is none })
  claim every at: Int {
    if result is not none
        and @strike_at(at, number) is some(was)
        and (every later: Int {
          if later > at { @strike_at(later, number) is none }
        }) {
      result == was
    }
  }

  if @records.has(number) { return none }
  latest = try @history.all_with_key(it => it.strike, number).keys().last()
  some(:corrected(strike)) = @history.get(latest)?.event else panic("a strike is a correction")
  strike.was
}

pub spec fn State.strike_at(self, at: Int, number: Int) -> Record? {
  struck_by(try @history.row(at), number)
}

// The record as it was, if the entry strikes out the one with that number.
spec fn struck_by(entry: Entry, number: Int) -> Record? {
  :corrected(correction) = entry.event else return none
  if correction.corrects == number and correction.now is none { correction.was } else { none }
}
