// A windrow's mass balance, in whole kilograms.
import server/store

// How much a change adds to each of a windrow's totals. A correction's amounts may be negative.
pub data Movement { input: Int = 0, lost: Int = 0 }

pub fn Movement.net(self) -> Int { @input - @lost }

pub type Mass { pub readonly input: Int = 0, pub readonly lost: Int = 0 }
  claim @input >= 0 and @lost >= 0
  claim @lost <= @input

pub Mass is store.Row

pub fn Mass.new() -> Mass { Mass {} }

pub fn Mass.remaining(self) -> Int {
  claim result == @input - @lost and result >= 0

  @input - @lost
}

// Returns none if more would have left the windrow than came into it.
pub fn Mass.after(self, movement: Movement) -> Mass? {
  input = @input + movement.input
  lost = @lost + movement.lost
  if input < 0 or lost < 0 {
    panic("a correction only takes back what a record had added")
  }

  if lost > input { return none }
  Mass { input, lost }
}
