// A slow, plain yard for main.tests to compare the server with. It's written from SPEC.md and
// NOTES.md, and calls none of the server's code. Its policy is two days and one turn.

pub type Pile = a | b | c

pub type Deed =
  | batch(Int)
  | loss(Int)
  | release(Int)
  | merge_from(Pile)
  | reading(is_hot: Bool)
  | turn

pub data Line { entry: Int, day: Int, pile: Pile, deed: Deed }
pub data Yard { today: Int = 0, lines: List<Line> = [] }

pub fn Yard.is_gone(self, pile: Pile) -> Bool { @lines.any(line => line.deed == :merge_from(pile)) }

// What the pile has, or had when it was merged away.
pub fn Yard.weight(self, pile: Pile) -> Int {
  var kg = 0
  for line in @lines.filter(line => line.pile == pile) {
    match line.deed {
      :batch(added) => kg += added
      :loss(taken) | :release(taken) => kg -= taken
      :merge_from(other) => kg += @weight(other)
      :reading(_) | :turn => {}
    }
  }

  kg
}

// Lives through the pile's days one at a time.
pub fn Yard.is_sanitized(self, pile: Pile) -> Bool {
  var has_material = false, is_done = false, days = 0, turns = 0
  for day in 0..=@today {
    deeds = @lines.filter(line => line.pile == pile and line.day == day).map(line => line.deed)
    if deeds.any(deed => deed is :batch(_) | :merge_from(_)) {
      (has_material, is_done, days, turns) = (true, false, 0, 0)
    } else if day < @today and deeds.has(:reading(true)) and not deeds.has(:reading(false)) {
      days += 1
      turns += deeds.count(deed => deed is :turn)
      if has_material and days >= 2 and turns >= 1 { is_done = true }
    } else {
      (days, turns) = (0, 0)
    }
  }

  is_done and not @is_gone(pile)
}

pub fn Yard.allows(self, pile: Pile, deed: Deed) -> Bool {
  not @is_gone(pile) and match deed {
    :batch(_) | :reading(_) | :turn => true
    :loss(kg) => kg <= @weight(pile)
    :release(kg) => kg <= @weight(pile) and @is_sanitized(pile)
    :merge_from(other) => other != pile and not @is_gone(other)
  }
}

// Returns the yard with one line's deed replaced or struck out, unless that's refused.
pub fn Yard.corrected(self, at: Int, deed: Deed?) -> Yard? {
  if @lines[at].deed is :release(_) { return none }
  var yard = copy self
  if deed is some(new) { yard.lines[at].deed = new } else { _ = yard.lines.remove(at) }
  if Pile.all.all(pile => yard.weight(pile) >= 0) { yard } else { none }
}
