// Takes the same steps in the real server and in the plain model of model.tests, and compares what
// they answer. yard_vs_model.tests tries many more cases of mass and merges, with no server.
import json
import server/scenarios { Reply, TestClient, kill, start }
import ./model { Approval, Deed, Degrees, Heat, Line, Needs, Pile, Streak, Yard }
import ./scenes {
  add_batch, add_loss, add_reading, add_turn, auditor, cancel_recall, entries_in, march, merge,
  next_day, open_windrow, release, releases_with, reweigh, send_dated, send_recall,
  send_restoration, set_celsius, set_policy, supervisor, void, with_policy, worker,
}

type SmallKg = Int where 1 <= it <= 6
type Days = Int where 1 <= it <= 3
type Turns = Int where 0 <= it <= 2
type DaysAgo = Int where -1 <= it <= 4

// What may be given a day.
type Chore = batch(SmallKg) | loss(SmallKg) | reading(Heat) | turn | merge_from(Pile)

type Step =
  | work(Pile, Chore)
  | late_work(Pile, Chore, DaysAgo)  // by a supervisor
  | late_work_by_worker(Pile, Chore, DaysAgo)
  | release(Pile, SmallKg)
  | recall(u8)
  | cancel_recall(u8)
  | clear(Pile)  // All that it has is lost.
  | merge(Pile, Pile)
  | void(u8)
  | restore(u8)
  | reweigh(u8, SmallKg)
  | set_celsius(u8, Heat)
  | set_policy(Heat, Days, Turns)
  | hot_day  // Every pile gets a reading that's just hot enough, and the day ends.
  | end_day
  | crash

type Steps = List<Step> where it.size <= 24

fn Chore.deed(self) -> Deed {
  match self {
    :batch(kg) => :batch(kg)
    :loss(kg) => :loss(kg)
    :reading(heat) => :reading(heat.celsius)
    :turn => :turn
    :merge_from(source) => :merge_from(source)
  }
}

// The model's day 0 is the day that a scene starts.
fn date_of(day: Int) -> Text { march(day + 1) }

fn send(pile: Pile, deed: Deed) -> Reply {
  match deed {
    :batch(kg) => add_batch(pile.name, kg)
    :loss(kg) => add_loss(pile.name, kg)
    :release(kg) => release(pile.name, kg)
    :merge_from(other) => merge(from: other.name, into: pile.name)
    :reading(celsius) => add_reading(pile.name, "{celsius}")
    :turn => add_turn(pile.name)
  }
}

fn send_for_day(client: TestClient, pile: Pile, chore: Chore, day: Int) -> Reply {
  (kind, body) = match chore {
    :batch(kg) => ("batches", json.object().put("kg", kg).put("material", "leaves"))
    :loss(kg) => ("losses", json.object().put("kg", kg).put("reason", "screening"))
    :reading(heat) => ("readings", json.object().put("celsius", heat.celsius))
    :turn => ("turns", json.object())
    :merge_from(source) => ("merges", json.object().put("from", source.name))
  }

  send_dated(pile.name, kind, of_march: day + 1, body, client)
}

fn expect_streak(reply: Reply, path: Str, expected: Streak?) {
  streak = expected else panic("the pile has material")
  expect reply.text_at("{path}.first_day") == date_of(streak.first_day)
  expect reply.int_at("{path}.days") == streak.days
  expect reply.int_at("{path}.turns") == streak.turns
}

// Compares the server's reply to a deed with the model's, and then does the deed in the model.
fn follow(edit yard: Yard, reply: Reply, pile: Pile, deed: Deed, day: Int) {
  if not yard.allows(pile, deed, day) {
    expect reply.status() == if deed == :merge_from(pile) { 400 } else { 409 }
    return
  }

  expect reply.status() == 201 and reply.text_at("day") == date_of(day)
  if deed is :release(_) {
    expect reply.json_at("fact.evidence.policy") == json.encode(yard.needs)
    expect_streak(reply, "fact.evidence", yard.streak(pile))
    streak = yard.streak(pile) else panic("the pile is sanitized")
    yard.approvals[reply.int_at("entry")] = Approval { needs: yard.needs, streak }
  }

  yard.lines.push(Line { entry: reply.int_at("entry"), day, pile, deed })
}

fn send_in_both(edit yard: Yard, pile: Pile, deed: Deed) {
  follow(edit yard, send(pile, deed), pile, deed, yard.today)
}

fn date_in_both(edit yard: Yard, pile: Pile, chore: Chore, days_ago: Int, is_supervisor: Bool) {
  day = yard.today - days_ago
  reply = send_for_day(if is_supervisor { supervisor() } else { worker() }, pile, chore, day)
  if days_ago < 0 {
    expect reply.status() == 400
  } else if days_ago > 0 and not is_supervisor {
    expect reply.status() == 403
  } else {
    follow(edit yard, reply, pile, chore.deed(), day)
  }
}

type Fix = void | weight(Int) | celsius(Degrees)

// Corrects a line, counting back from the latest.
fn correct_in_both(edit yard: Yard, back: u8, fix: Fix) {
  if yard.lines.is_empty() { return }
  at = yard.lines.size - 1 - Int(back) % yard.lines.size
  line = yard.lines[at]
  reply = match fix {
    :void => void(line.entry)
    :weight(kg) => reweigh(line.entry, kg)
    :celsius(celsius) => set_celsius(line.entry, celsius)
  }

  expected = match (line.deed, fix) {
    (_, :void) => yard.corrected(at, none)
    (:batch(_), :weight(kg)) => yard.corrected(at, :batch(kg))
    (:loss(_), :weight(kg)) => yard.corrected(at, :loss(kg))
    (:reading(_), :celsius(celsius)) => yard.corrected(at, :reading(celsius))
    else => none
  }

  expect reply.status() == if expected is none { 409 } else { 201 }
  if expected is some(corrected) { yard = corrected }
}

// Restores a line, counting back from the latest to be struck out.
fn restore_in_both(edit yard: Yard, back: u8) {
  if yard.struck.is_empty() { return }
  at = yard.struck.size - 1 - Int(back) % yard.struck.size
  expected = yard.restored(at)
  expect send_restoration(yard.struck[at].entry).status()
    == if expected is none { 409 } else { 201 }
  if expected is some(restored) { yard = restored }
}

fn recall_in_both(edit yard: Yard, pick: u8) {
  if yard.approvals.is_empty() { return }
  entry = yard.approvals.keys()[Int(pick) % yard.approvals.size]
  edit approval = yard.approvals.get(entry) else panic("that's one of its keys")
  reply = send_recall(entry)
  expect reply.status() == if approval.recall() is none { 201 } else { 409 }
  if approval.recall() is none { approval.notices.push(reply.int_at("entry")) }
}

fn cancel_in_both(edit yard: Yard, pick: u8) {
  if yard.approvals.is_empty() { return }
  entry = yard.approvals.keys()[Int(pick) % yard.approvals.size]
  edit approval = yard.approvals.get(entry) else panic("that's one of its keys")
  reply = cancel_recall(entry)
  expect reply.status() == if approval.recall() is none { 409 } else { 201 }
  if approval.recall() is some(recall) {
    expect reply.int_at("cancels") == recall
    approval.notices.push(reply.int_at("entry"))
  }
}

fn take_step(edit yard: Yard, step: Step) {
  match step {
    :work(pile, chore) => send_in_both(edit yard, pile, chore.deed())
    :late_work(pile, chore, ago) => date_in_both(edit yard, pile, chore, ago, is_supervisor: true)
    :late_work_by_worker(pile, chore, ago) =>
      date_in_both(edit yard, pile, chore, ago, is_supervisor: false)
    :release(pile, kg) => send_in_both(edit yard, pile, :release(kg))
    :recall(pick) => recall_in_both(edit yard, pick)
    :cancel_recall(pick) => cancel_in_both(edit yard, pick)
    :clear(pile) => if yard.weight(pile) > 0 {
      send_in_both(edit yard, pile, :loss(yard.weight(pile)))
    }
    :merge(from, into) => send_in_both(edit yard, into, :merge_from(from))
    :void(back) => correct_in_both(edit yard, back, :void)
    :restore(back) => restore_in_both(edit yard, back)
    :reweigh(back, kg) => correct_in_both(edit yard, back, :weight(kg))
    :set_celsius(back, heat) => correct_in_both(edit yard, back, :celsius(heat.celsius))
    :set_policy(heat, days, turns) => {
      set_policy(days, turns, heat.celsius)
      yard.needs = Needs { celsius: heat.celsius, days, turns }
    }
    :hot_day | :end_day => {
      if step is :hot_day {
        for pile in Pile.all { send_in_both(edit yard, pile, :reading(yard.needs.celsius)) }
      }

      next_day()
      yard.today += 1
    }
    :crash => {
      kill()
      start([])
    }
  }
}

fn expect_same_piles(yard: Yard) {
  for pile in Pile.all {
    shown = auditor().get("/windrows/{pile}")
    expect shown.int_at("kg.available") == if yard.is_gone(pile) { 0 } else { yard.weight(pile) }
    expect (shown.text_at("sanitation.state") == "sanitized") == yard.is_sanitized(pile)
    if yard.streak(pile) is some(streak) {
      expect_streak(shown, "sanitation", streak)
    } else {
      expect shown.text_at("sanitation.state") == "no_material"
    }

    if yard.is_sanitized(pile) and yard.streak(pile) is some(streak) {
      expect_all_heated(yard, pile, streak)
    }
  }
}

// However its merges were dated, all that's in a sanitized pile came before its run, and no part of
// it was found cool during that.
fn expect_all_heated(yard: Yard, pile: Pile, streak: Streak) {
  for line in yard.lines_behind(pile).filter(line => line.day >= streak.first_day) {
    expect line.deed is not :batch(_)
    if line.deed is :reading(celsius) and line.day < streak.first_day + streak.days {
      expect celsius >= yard.needs.celsius
    }
  }
}

fn expect_same_release(yard: Yard, line: Line, approval: Approval) {
  shown = auditor().get("/releases/{line.entry}")
  if yard.doubt(line, approval) is some((cause, day)) {
    expect shown.text_at("standing") == "in_doubt" and shown.text_at("doubt.cause") == cause
    if day is some(number) { expect shown.text_at("doubt.day") == date_of(number) }
  } else {
    expect shown.text_at("standing") == "sound"

    // Every batch that it holds came in time for a whole run.
    held = yard.lines.filter(batch => yard.batches_in(line).has(batch.entry))
    expect held.all(batch => batch.day + approval.needs.days < line.day)
  }

  expect approval.recall() == if shown.contains("recall") { shown.int_at("recall") } else { none }
  is_still_to_recall = yard.doubt(line, approval) is not none and approval.recall() is none
  expect releases_with("standing=in_doubt&recalled=false").has(line.entry) == is_still_to_recall
  logged = entries_in(auditor().get("/windrows/{line.pile}/history?limit=200"), "entries")
  expect approval.notices.all(notice => logged.has(notice))

  expect entries_in(auditor().get("/releases/{line.entry}/batches"), "batches")
    == yard.batches_in(line)
}

fn expect_same_batch(yard: Yard, batch: Int) {
  shown = auditor().get("/batches/{batch}")
  expect yard.now_in(batch)
    == if shown.contains("now_in") { Pile.from_name(shown.text_at("now_in")) } else { none }

  holders = yard.lines.filter(line => line.deed is :release(_) and yard.batches_in(line).has(batch))
  expect releases_with("batch={batch}") == holders.map(line => line.entry)
}

fn expect_same_traces(yard: Yard) {
  for line in yard.lines {
    if line.deed is :batch(_) { expect_same_batch(yard, line.entry) }
    if yard.approvals.get(line.entry) is some(approval) {
      expect_same_release(yard, line, approval)
    }
  }
}

// These leave a sanitized, b short of a turn, and c short of a day.
const first_steps: List<Step> = [
  :work(:a, :batch(6)),
  :work(:b, :batch(6)),
  :end_day,
  :work(:c, :batch(6)),
  :work(:a, :turn),
  :hot_day,
  :work(:c, :turn),
  :hot_day,
]

fn compare_server_with_model(steps: [Step]) {
  with_policy(() => {
    for pile in Pile.all { open_windrow(pile.name) }
    var yard = Yard { needs: Needs { celsius: 55, days: 2, turns: 1 } }
    for step in first_steps { take_step(edit yard, step) }
    for step in steps {
      take_step(edit yard, step)
      expect_same_piles(yard)
    }

    expect_same_traces(yard)
  })
}

test "the server agrees with a plain model of the yard" (steps: Steps) with scenarios {
  set_time_limit(5m)
  compare_server_with_model(steps)
}

// Drawn steps seldom reach a release, so this has every pile that can release before and after
// them.
test "standing, tracing and recalls agree with the model" (steps: Steps) with scenarios {
  set_time_limit(5m)
  releases = Pile.all.map(pile => Step.release(pile, 1))
  before: List<Step> = [:work(:b, :turn), :hot_day]
  after: List<Step> = [:set_policy(:usual, 1, 0), :end_day, :hot_day]
  compare_server_with_model(before + releases + steps + after + releases)
}

type Lately = Int where 0 <= it <= 3

type Mending = merge(Pile, into: Pile, Lately) | work(Pile, Chore, Lately) | void(u8) | restore(u8)

type Mendings = List<Mending> where it.size <= 8

fn Mending.step(self) -> Step {
  match self {
    :merge(source, pile, ago) => :late_work(pile, :merge_from(source), ago)
    :work(pile, chore, ago) => :late_work(pile, chore, ago)
    :void(back) => :void(back)
    :restore(back) => :restore(back)
  }
}

// Nothing is logged for some days, so that a merge can be dated before a's release. The last steps
// enter the readings that would sanitize a pile since.
test "merges for earlier days are judged and traced as in the model" (mendings: Mendings)
    with scenarios {
  set_time_limit(5m)
  before: List<Step> = [:end_day, :end_day, :release(:a, 1), :set_policy(:usual, 1, 0)]
  after = Pile.all.map(pile => Step.late_work(pile, :reading(:usual), 1))
  compare_server_with_model(before + mendings.map(mending => mending.step()) + after)
}

type Notice = recall(u8) | cancel(u8)
type Notices = List<Notice> where it.size <= 10

// The two releases fall in doubt between the first notices and the rest.
test "a release in doubt is still to be recalled just when it has no current recall" (
  first: Notices,
  rest: Notices,
) with scenarios {
  set_time_limit(5m)
  (releases, cool) = (List.filled(2, Step.release(:a, 1)), Step.late_work(:a, :reading(:low), 1))
  compare_server_with_model(releases + first.map(step_for) + [cool] + rest.map(step_for))
}

fn step_for(notice: Notice) -> Step {
  match notice {
    :recall(pick) => :recall(pick)
    :cancel(pick) => :cancel_recall(pick)
  }
}

// Generated steps seldom line up like these, in which each change decides the release after it.
test "late entries, new policies and corrected temperatures decide releases as in the model"
    with scenarios {
  compare_server_with_model([
    :late_work_by_worker(:b, :turn, 1),
    :release(:b, 1),
    :late_work(:b, :turn, 1),
    :release(:b, 1),
    :late_work(:a, :reading(:low), 1),
    :release(:a, 1),
    :set_celsius(0, :high),
    :release(:a, 1),
    :set_policy(:high, 2, 1),
    :release(:a, 1),
    :set_policy(:low, 1, 0),
    :release(:c, 1),
    :late_work(:a, :batch(1), 4),
    :release(:a, 1),
    :late_work(:a, :reading(:usual), 2),
    :release(:a, 1),
  ])
}

test "turns that are repeated, entered late and struck out count as in the model" with scenarios {
  compare_server_with_model([
    :set_policy(:usual, 2, 2),
    :late_work(:a, :turn, 2),
    :release(:a, 1),
    :late_work(:a, :turn, 1),
    :late_work(:a, :turn, 1),
    :void(1),
    :release(:a, 1),
    :void(1),
    :release(:a, 1),
  ])
}

test "restored merges and batches are judged and traced as in the model" with scenarios {
  compare_server_with_model([
    :merge(:a, :b),
    :void(0),
    :work(:a, :batch(3)),
    :restore(0),
    :void(0),
    :work(:b, :turn),
    :restore(1),
    :restore(0),
    :work(:b, :batch(2)),
    :void(0),
    :end_day,
    :work(:b, :turn),
    :hot_day,
    :hot_day,
    :release(:b, 6),
    :restore(0),
    :release(:b, 6),
  ])
}
