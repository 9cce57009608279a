// Tests of the whole server: under faults, as every kind of caller, and with generated requests.
import tasks
import server/access_test { Customer }
import server/request_search
import server/scenarios { Reply, power_loss, start }
import ./scenes {
  add_loss, add_reading, add_turn, auditor, available, build_windrow, cancel_recall, merge, release,
  reweigh, sanitize, send_recall, send_restoration, set_celsius, set_policy, supervisor, void,
  with_sanitized, with_server, worker,
}

fn release_once(key: Int) -> Reply {
  release("a", 40, supervisor().with_header("idempotency-key", "key-{key}"))
}

test "whatever fails, an approved release is kept, and a retry doesn't release twice"
    with scenarios {
  set_time_limit(5m)
  with_sanitized([("a", 130)], _ => {
    replies = simulate(() => tasks.map_index(2, key => release_once(key)))
    for reply in replies {
      if reply.end is :status(201) {
        expect auditor().get("/history/{reply.int_at("entry")}").body == reply.body
      }
    }

    for key in 0..2 { expect release_once(key).status() == 201 }
    power_loss()
    start([])
    expect available("a") == 50 and auditor().get("/history").int_at("entries.size") == 8
  })
}

// Uses every route. The yard is shared, so the second call adds to what the first made.
fn set_up_yard(name: Str) -> Customer {
  (pile, spare) = ("{name.lower_ascii()}-1", "{name.lower_ascii()}-2")
  set_policy(days: 2, turns: 1)
  batch = build_windrow(pile, 5)
  _ = (
    build_windrow(spare, 2),
    merge(from: spare, into: pile),
    add_loss(pile, 1),
    reweigh(batch, 6),
  )
  reading = add_reading(pile, "6").int_at("entry")
  _ = (set_celsius(reading, 60), void(reading))

  // A restoration only works again if its record is left struck out.
  turn = add_turn(pile).int_at("entry")
  _ = (void(turn), send_restoration(turn), void(turn))
  sanitize([pile])
  released = release(pile, 1)
  expect released.status() == 201

  // A cancellation only works again if its release is left recalled.
  entry = released.int_at("entry")
  for reply in [send_recall(entry), cancel_recall(entry), send_recall(entry)] {
    expect reply.status() == 201
  }

  Customer {
    people: [supervisor(), worker(), auditor()],
    refused: [
      (auditor(), "POST PUT PATCH DELETE /*"),
      (worker(), "POST /policy"),
      (worker(), "POST /windrows/:name/releases"),
      (worker(), "POST /releases/:entry/recalls"),
      (worker(), "POST /releases/:entry/recall-cancellations"),
      (worker(), "POST /history/:entry/corrections"),
      (worker(), "POST /history/:entry/restorations"),
    ],
  }
}

test "each route refuses strangers, and the roles that it isn't for" with scenarios {
  set_time_limit(5m)
  access_test.run(with_server, set_up_yard, [:shared("/*")])
}

test "no sequence of requests breaks a rule, panics or gets a 500" (seed: request_search.Seed)
    with scenarios {
  set_time_limit(5m)
  request_search.run(with_server, seed, set_up_yard)
}
