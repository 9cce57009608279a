// A windrow's mass balance, in whole kilograms.
import server/store

// How much a change adds to each of a windrow's totals. A correction's amounts may be negative.
pub data Movement { input: Int = 0, merged_in: Int = 0, lost: Int = 0, released: Int = 0 }

pub fn Movement.net(self) -> Int { @input + @merged_in - @lost - @released }

pub fn Movement.minus(self, other: Movement) -> Movement {
  Movement {
    input: @input - other.input,
    merged_in: @merged_in - other.merged_in,
    lost: @lost - other.lost,
    released: @released - other.released,
  }
}

// This is a billion of the largest batch, and lets totals be added without overflow.
type Total = Int where 0 <= it <= 1_000_000_000_000_000_000

pub type Mass {
  pub readonly input: Total = 0,
  pub readonly merged_in: Total = 0,
  pub readonly lost: Total = 0,
  pub readonly released: Total = 0,
}
  claim @released <= @input + @merged_in - @lost

pub Mass is store.Row

pub fn Mass.new() -> Mass { Mass {} }

pub fn Mass.remaining(self) -> Int {
  claim result == @input + @merged_in - @lost - @released and result >= 0

  @input + @merged_in - @lost - @released
}

// Returns none if more would have left the windrow than came into it.
pub fn Mass.after(self, movement: Movement) -> Mass? {
  claim (result is none)
    == (@remaining() + movement.input + movement.merged_in < movement.lost + movement.released)

  input = @input + movement.input
  merged_in = @merged_in + movement.merged_in
  lost = @lost + movement.lost
  released = @released + movement.released
  if released > input + merged_in - lost { return none }
  Mass { input, merged_in, lost, released }
}
