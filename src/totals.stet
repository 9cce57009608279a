// Keeps the windrows' totals, and where each was merged, in step with their records. Whether a
// change is allowed is for yard.stet to say. All that's refused here is to take more than there is.
import error
import ./mass { Movement }
import ./records { Record }
import ./state { Windrow, Windrows, available_in, unexplained_kg }

// Counts a new record, whose windrow is active.
pub fn add(edit windrows: Windrows, record: Record) {
  if record.source() is some(source) { set_merged_into(edit windrows, source, record.windrow) }
  _ = move(edit windrows, record.windrow, record.fact.movement())
}

// Counts the difference that a correction makes.
pub fn amend(edit windrows: Windrows, was: Record, now: Record) {
  move_and_pass_on(edit windrows, was.windrow, now.fact.movement().minus(was.fact.movement()))
}

// Stops counting a record that's struck out. `put_back` undoes this.
pub fn take_back(edit windrows: Windrows, record: Record) {
  movement = movement_now(windrows, record)
  if record.source() is some(source) {
    if find(windrows, source).merged_into != record.windrow {
      panic("a merge's source stays merged until this")
    }

    set_merged_into(edit windrows, source, none)
  }

  move_and_pass_on(edit windrows, record.windrow, Movement {}.minus(movement))
}

// Counts a record that's restored.
pub fn put_back(edit windrows: Windrows, record: Record) {
  if record.fact is :release(_) { panic("a release is never struck out") }
  movement = movement_now(windrows, record)
  if record.source() is some(source) { set_merged_into(edit windrows, source, record.windrow) }
  move_and_pass_on(edit windrows, record.windrow, movement)
}

// Corrections may have changed a source's mass since its merge was recorded.
fn movement_now(windrows: Windrows, record: Record) -> Movement {
  source = record.source() else return record.fact.movement()
  Movement { merged_in: find(windrows, source).mass.remaining() }
}

fn set_merged_into(edit windrows: Windrows, source: Str, take merged_into: Text?) {
  windrows.put(source, Windrow { ..find(windrows, source), merged_into })
}

// If the windrow has been merged away, the difference is passed on to where its material is now.
// That ends, since each merge on the way is later in the log than the one before.
fn move_and_pass_on(edit windrows: Windrows, name: Str, movement: Movement) {
  claim if succeeds {
    every other: Text {
      own_part(windrows, other) == own_part(old windrows, other).map(was => {
        if other == name { was.after(movement) } else { was }
      })
    }
  }

  var next = move(edit windrows, name, movement)
  spec moved = windrows
  while next is some(into) {
    invariant every other: Text { own_part(windrows, other) == own_part(moved, other) }
    invariant windrows.sum_change(old windrows, available_in)
      == if next is none { movement.net() } else { 0 }

    // Only the next windrow is still owed the difference.
    invariant every other: Text {
      unexplained_kg(old windrows, windrows, other)
        == (if other == name { movement.merged_in } else { 0 })
          - (if next == other { movement.net() } else { 0 })
    }

    next = move(edit windrows, into, Movement { merged_in: movement.net() })
  }
}

// Returns the windrow that this one was merged into, if any.
fn move(edit windrows: Windrows, name: Str, movement: Movement) -> Text? {
  windrow = find(windrows, name)
  mass = windrow.mass.after(movement) else fail error.conflict(
    "this takes {-movement.net()} kg from a windrow that has {windrow.mass.remaining()} kg",
    code: "not_enough_mass",
  )

  windrows.put(name, Windrow { ..windrow, mass })
  windrow.merged_into
}

fn find(windrows: Windrows, name: Str) -> Windrow {
  windrows.get(name) else panic("a windrow is never removed")
}

// All of a windrow but its `merged_in`, which is what passing a difference on changes.
pub data OwnPart { input: Int, lost: Int, released: Int, merged_into: Text? }

pub spec fn own_part(windrows: Windrows, name: Str) -> OwnPart? {
  windrow = try windrows.row(name)
  OwnPart {
    input: windrow.mass.input,
    lost: windrow.mass.lost,
    released: windrow.mass.released,
    merged_into: windrow.merged_into,
  }
}

spec fn OwnPart.after(self, movement: Movement) -> OwnPart {
  OwnPart {
    input: @input + movement.input,
    lost: @lost + movement.lost,
    released: @released + movement.released,
    merged_into: @merged_into,
  }
}
