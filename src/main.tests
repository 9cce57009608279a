// Tests of the whole server: against a model, under faults, and with generated requests.
import tasks
import server/access_test { Customer }
import server/request_search
import server/scenarios { Reply, TestClient, kill, power_loss, start }
import ./model { Deed, Line, Pile, Yard }
import ./scenes {
  add_batch, add_loss, add_reading, add_turn, auditor, available, build_windrow, merge, next_day,
  release, reweigh, sanitize, set_celsius, set_policy, supervisor, void, with_server, worker,
}

type Load = Int where 1 <= it <= 6

type Step =
  | batch(Pile, Load)
  | loss(Pile, Load)
  | release(Pile, Load)
  | merge(Pile, Pile)
  | reading(Pile, Bool)
  | turn(Pile)
  | void(u8)
  | reweigh(u8, Load)
  | hot_day  // Every pile gets a hot reading, and the day ends.
  | end_day
  | crash

type Steps = List<Step> where it.size <= 24

fn send(pile: Pile, deed: Deed) -> Reply {
  match deed {
    :batch(kg) => add_batch(pile.name, kg)
    :loss(kg) => add_loss(pile.name, kg)
    :release(kg) => release(pile.name, kg)
    :merge_from(other) => merge(from: other.name, into: pile.name)
    :reading(is_hot) => add_reading(pile.name, if is_hot { "55" } else { "54.9" })
    :turn => add_turn(pile.name)
  }
}

fn do_in_both(edit yard: Yard, pile: Pile, deed: Deed) {
  reply = send(pile, deed)
  if yard.allows(pile, deed) {
    expect reply.status() == 201
    yard.lines.push(Line { entry: reply.int_at("entry"), day: yard.today, pile, deed })
  } else {
    expect reply.status() == if deed == :merge_from(pile) { 400 } else { 409 }
  }
}

// Strikes out a line, counting back from the latest, or gives it a new weight.
fn correct_in_both(edit yard: Yard, back: u8, kg: Int?) {
  if yard.lines.is_empty() { return }
  at = yard.lines.size - 1 - Int(back) % yard.lines.size
  line = yard.lines[at]
  reply = if kg is some(new) { reweigh(line.entry, new) } else { void(line.entry) }
  expected = match (line.deed, kg) {
    (_, none) => yard.corrected(at, none)
    (:batch(_), some(new)) => yard.corrected(at, :batch(new))
    (:loss(_), some(new)) => yard.corrected(at, :loss(new))
    else => none
  }

  expect reply.status() == if expected is none { 409 } else { 201 }
  if expected is some(corrected) { yard = corrected }
}

fn take_step(edit yard: Yard, step: Step) {
  match step {
    :batch(pile, kg) => do_in_both(edit yard, pile, :batch(kg))
    :loss(pile, kg) => do_in_both(edit yard, pile, :loss(kg))
    :release(pile, kg) => do_in_both(edit yard, pile, :release(kg))
    :merge(from, into) => do_in_both(edit yard, into, :merge_from(from))
    :reading(pile, is_hot) => do_in_both(edit yard, pile, :reading(is_hot))
    :turn(pile) => do_in_both(edit yard, pile, :turn)
    :void(back) => correct_in_both(edit yard, back, none)
    :reweigh(back, kg) => correct_in_both(edit yard, back, kg)
    :hot_day | :end_day => {
      if step is :hot_day {
        for pile in Pile.all { do_in_both(edit yard, pile, :reading(true)) }
      }

      next_day()
      yard.today += 1
    }
    :crash => {
      kill()
      start([])
    }
  }
}

// These leave a sanitized, b short of a turn, and c short of a day.
const first_steps: List<Step> = [
  :batch(:a, 6),
  :batch(:b, 6),
  :end_day,
  :batch(:c, 6),
  :turn(:a),
  :hot_day,
  :turn(:c),
  :hot_day,
]

test "the server agrees with a plain model of the yard" (steps: Steps) with scenarios {
  set_time_limit(5m)
  with_server(() => {
    set_policy(days: 2, turns: 1)
    for pile in Pile.all { scenes.open_windrow(pile.name) }
    var yard = Yard {}
    for step in first_steps { take_step(edit yard, step) }
    for step in steps {
      take_step(edit yard, step)
      for pile in Pile.all {
        shown = auditor().get("/windrows/{pile}")
        expect shown.int_at("kg.available")
          == if yard.is_gone(pile) { 0 } else { yard.weight(pile) }
        expect (shown.text_at("sanitation.state") == "sanitized") == yard.is_sanitized(pile)
      }
    }
  })
}

fn release_once(key: Int) -> Reply {
  supervisor()
    .with_header("idempotency-key", "key-{key}")
    .post("/windrows/a/releases", `{"kg":40,"destination":"farm"}`)
}

test "whatever fails, an approved release is kept, and a retry doesn't release twice"
    with scenarios {
  set_time_limit(5m)
  with_server(() => {
    set_policy(days: 2, turns: 1)
    _ = build_windrow("a", 130)
    sanitize(["a"])
    replies = simulate(() => tasks.map_index(2, key => release_once(key)))
    for reply in replies {
      if reply.end is :status(201) {
        expect auditor().get("/history/{reply.int_at("entry")}").body == reply.body
      }
    }

    for key in 0..2 { expect release_once(key).status() == 201 }
    power_loss()
    start([])
    expect available("a") == 50 and auditor().get("/history").int_at("entries.size") == 8
  })
}

// Uses every route. The yard is shared, so the second call adds to what the first made.
fn set_up_yard(name: Str) -> Customer {
  (pile, spare) = ("{name.lower_ascii()}-1", "{name.lower_ascii()}-2")
  set_policy(days: 2, turns: 1)
  batch = build_windrow(pile, 5)
  _ = (
    build_windrow(spare, 2),
    merge(from: spare, into: pile),
    add_loss(pile, 1),
    reweigh(batch, 6),
  )
  reading = add_reading(pile, "6").int_at("entry")
  _ = (set_celsius(reading, 60), void(reading))
  sanitize([pile])
  expect release(pile, 1).status() == 201
  Customer {
    people: [supervisor(), worker(), auditor()],
    refused: [
      (auditor(), "POST PUT PATCH DELETE /*"),
      (worker(), "POST /policy"),
      (worker(), "POST /windrows/:name/releases"),
      (worker(), "POST /history/:entry/corrections"),
    ],
  }
}

test "each route refuses strangers, and the roles that it isn't for" with scenarios {
  set_time_limit(5m)
  access_test.run(with_server, set_up_yard, [:shared("/*")])
}

test "no sequence of requests breaks a rule, panics or gets a 500" (seed: request_search.Seed)
    with scenarios {
  set_time_limit(5m)
  request_search.run(with_server, seed, set_up_yard)
}
