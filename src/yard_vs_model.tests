// Makes the same changes to mass and merges in a State and in the plain model of model.tests. With
// no server, it can afford to try each strike, correction and restoration after every move.
import error
import settings
import zone { Zone }
import server/saved_state { Tx }
import ./model { Deed, Line, Needs, Pile, Yard }
import ./no_server { day, tx_for }
import ./records { Batch, Fact, Kg, Loss, Record }
import ./state { State }
import ./totals
import ./yard { correct, merge, open_windrow, record_work, restore }

with settings.Given = settings.give(Zone.new_utc())

type TinyKg = Int where 1 <= it <= 3
type Rest = Int where 0 <= it <= 2

type Move =
  | batch(Pile, TinyKg)
  | refill(Pile, keeping: Rest, TinyKg)  // All but a little is lost, and then a batch comes.
  | merge(Pile, into: Pile)
  | reweigh(u8, TinyKg)
  | old_reweigh(u8, TinyKg)  // by an older version, which looked only at totals
  | void(u8)
  | restore(u8)

type Moves = List<Move> where it.size <= 12

fn apply_in_both(edit state: State, edit yard: Yard, pile: Pile, deed: Deed) {
  if not yard.allows(pile, deed, day: 0) { return }
  tx = tx_for(:worker, today: 0)
  entry = match deed {
    :batch(kg) =>
      record_work(edit state, tx, pile.name, day(0), :batch(Batch { kg, material: "leaves" }))
    :loss(kg) => record_work(edit state, tx, pile.name, day(0), :loss(Loss { kg, reason: "water" }))
    :merge_from(source) => merge(edit state, tx, from: source.name, into: pile.name, day: day(0))
    else => panic("no move does that")
  }

  yard.lines.push(Line { entry, day: 0, pile, deed })
}

fn move_in_both(edit state: State, edit yard: Yard, move: Move) {
  match move {
    :batch(pile, kg) => apply_in_both(edit state, edit yard, pile, :batch(kg))
    :refill(pile, keeping, kg) => {
      lost = yard.weight(pile) - keeping
      if lost > 0 { apply_in_both(edit state, edit yard, pile, :loss(lost)) }
      apply_in_both(edit state, edit yard, pile, :batch(kg))
    }
    :merge(source, pile) => apply_in_both(edit state, edit yard, pile, :merge_from(source))
    :void(pick) => {
      if yard.lines.is_empty() { return }
      at = Int(pick) % yard.lines.size
      expected = yard.corrected(at, none)
      expect is_struck_out(edit state, yard.lines[at].entry) == (expected is not none)
      if expected is some(corrected) { yard = corrected }
    }
    :restore(pick) => {
      if yard.struck.is_empty() { return }
      at = Int(pick) % yard.struck.size
      expected = yard.restored(at)
      expect is_restored(edit state, yard.struck[at].entry) == (expected is not none)
      if expected is some(restored) { yard = restored }
    }
    :reweigh(pick, kg) => {
      if yard.lines.is_empty() { return }
      at = Int(pick) % yard.lines.size
      expected = yard.corrected(at, reweighed(yard.lines[at].deed, kg) else return)
      expect is_reweighed(edit state, yard.lines[at].entry, kg) == (expected is not none)
      if expected is some(corrected) { yard = corrected }
    }
    :old_reweigh(pick, kg) => {
      if yard.lines.is_empty() { return }
      at = Int(pick) % yard.lines.size
      var changed = copy yard
      changed.lines[at].deed = reweighed(yard.lines[at].deed, kg) else return
      if Pile.all.any(pile => changed.weight(pile) < 0) { return }
      force_weight(edit state, yard.lines[at].entry, kg)
      yard = changed
    }
  }
}

fn reweighed(deed: Deed, kg: Int) -> Deed? {
  match deed {
    :batch(_) => :batch(kg)
    :loss(_) => :loss(kg)
    else => none
  }
}

fn force_weight(edit state: State, entry: Int, kg: Kg) {
  was = state.records.get(entry) else panic("the model has it")
  fact: Fact = match was.fact {
    :batch(batch) => :batch(Batch { ..batch, kg })
    :loss(loss) => :loss(Loss { ..loss, kg })
    else => panic("only those have a weight to correct")
  }

  now = Record { ..was, fact }
  state.records.put(entry, now)
  totals.amend(edit state.windrows, was, now)
}

// Makes a supervisor's change as the store would: it has to pass the rules, and if it's refused,
// nothing is kept.
fn is_saved(edit state: State, change: fn(edit State, Tx) -> Int fails error.Error) -> Bool {
  var after = copy state, tx = tx_for(:supervisor, today: 0)
  _ = change(edit after, tx) catch error.Error { status: 409, .. } { return false }
  saved_state.run_rules(state, after, edit tx)
  expect tx.broken_rule is none
  state = after
  true
}

fn is_struck_out(edit state: State, entry: Int) -> Bool {
  is_saved(edit state, (after, tx) => correct(edit after, tx, entry, :void, "wrong windrow"))
}

fn is_reweighed(edit state: State, entry: Int, kg: Kg) -> Bool {
  is_saved(edit state, (after, tx) => correct(edit after, tx, entry, :weight(kg), "typo"))
}

fn is_restored(edit state: State, entry: Int) -> Bool {
  is_saved(edit state, (after, tx) => restore(edit after, tx, entry, day(0), "wrong number"))
}

// Tries striking out each record on a copy, and restoring it straight away.
fn try_each_strike(state: State, yard: Yard) {
  for at, line in yard.lines {
    var tried = copy state
    was_struck = is_struck_out(edit tried, line.entry)
    expect was_struck == (yard.corrected(at, none) is not none)
    if yard.corrected(at, none) is some(struck) {
      // Only an older version's shortfall may keep it from coming back.
      comes_back = not yard.is_ever_short() or struck.restored(struck.struck.size - 1) is not none
      expect is_restored(edit tried, line.entry) == comes_back
      if not comes_back { continue }
    }

    expect tried.records.all().to_list() == state.records.all().to_list()
    expect tried.windrows.all().to_list() == state.windrows.all().to_list()
  }
}

fn try_each_weight(state: State, yard: Yard) {
  for at, line in yard.lines {
    for kg in [Kg(1), Kg(3)] {
      deed = reweighed(line.deed, kg) else continue
      var tried = copy state
      expect is_reweighed(edit tried, line.entry, kg) == (yard.corrected(at, deed) is not none)
    }
  }
}

fn try_each_restoration(state: State, yard: Yard) {
  for at, line in yard.struck {
    var tried = copy state
    expected = yard.restored(at)
    expect is_restored(edit tried, line.entry) == (expected is not none)
    after = expected else yard
    for pile in Pile.all {
      expect tried.windrow(pile.name).available()
        == if after.is_gone(pile) { 0 } else { after.weight(pile) }
    }
  }
}

fn compare_yard_with_model(moves: List<Move>) {
  var state = State {}, yard = Yard { needs: Needs { celsius: 55, days: 1, turns: 0 } }
  for pile in Pile.all {
    _ = open_windrow(edit state, tx_for(:worker, today: 0), pile.name)
  }

  first_moves: List<Move> = [:batch(:a, 2), :batch(:b, 2), :merge(:a, into: :b)]
  for move in first_moves + moves {
    move_in_both(edit state, edit yard, move)
    try_each_strike(state, yard)
    try_each_weight(state, yard)
    try_each_restoration(state, yard)
  }
}

test "a merge can be struck out just when no pile has needed its mass since" (moves: Moves) {
  compare_yard_with_model(moves)
}

test "no change takes a pile below nothing at any point, or further below" (
  keeping: Rest,
  moves: Moves,
) {
  emptied: List<Move> = [:refill(:b, keeping, 3), each(Move.batch(:c, 1), Move.old_reweigh(0, 1))]
  compare_yard_with_model(emptied + moves)
}

test "a merge that's struck out is restored as in the model, whatever has happened since" (
  moves: Moves,
) {
  strike: List<Move> = [:void(2)]
  compare_yard_with_model(strike + moves)
}

test "a merge isn't restored if its pile has come round to its source by way of another" {
  compare_yard_with_model([:void(2), :merge(:b, into: :c), :merge(:c, into: :a), :restore(0)])
}

test "a later merge's corrected weight doesn't hide that an earlier one's mass has gone" {
  compare_yard_with_model([
    :refill(:b, keeping: 1, 1),
    :batch(:c, 1),
    :merge(:c, into: :b),
    :reweigh(5, 3),
  ])
}

test "a merge of nothing can be struck out, even if an older version has left the pile short since" {
  compare_yard_with_model([:merge(:c, into: :b), :refill(:b, keeping: 0, 3), :old_reweigh(0, 1)])
}
