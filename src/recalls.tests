import server/scenarios { Reply, kill, power_loss, start }
import ./scenes {
  auditor, available, cancel_recall, entries_in, merge, open_windrow, race, refusal, release,
  releases_with, send_recall, send_restoration, set_celsius, standing_of, supervisor, void,
  with_release, worker,
}

test "a release has one current recall, by a supervisor, which can't be struck out" with scenarios {
  with_release((north, first) => {
    second = release("north", 10).int_at("entry")
    _ = set_celsius(north.reading_of_3_march, 45)
    to_recall = "standing=in_doubt&recalled=false"
    expect releases_with(to_recall) == [first, second]
    for client in [worker(), auditor()] {
      expect refusal(send_recall(first, client)) == "403 not_allowed"
    }

    replies = race(client => send_recall(first, client))
    expect replies[0].status() == 201 and refusal(replies[1]) == "409 already_recalled"

    recalled = replies[0].int_at("entry")
    for _ in 0..2 {
      expect releases_with(to_recall) == [second]
      expect releases_with("{to_recall}&limit=1") == [second]
      expect releases_with("recalled=true") == [first]
      expect releases_with("recalled=true&standing=sound") == []
      expect standing_of(first) == `{"cause":"cool_day","day":"2027-03-03"}`
      expect auditor().get("/releases/{first}").int_at("recall") == recalled
      expect available("north") == 50
      expect refusal(void(recalled)) == "409 not_correctable"
      expect refusal(send_recall(first)) == "409 already_recalled"
      kill()
      start([])
    }
  })
}

test "a recall is in its windrow's history, and changes nothing else" with scenarios {
  with_release((_, released) => {
    paths: List<Text> = ["/windrows/north", "/history/{released}"]
    before = paths.map(path => auditor().get(path).body)
    reply = send_recall(released)
    expect reply.status() == 201 and reply.text_at("action") == "recalled"
    expect reply.body.ends_with(
      `"role":"supervisor","release":9,"windrow":"north","reason":"glass"}`
    )
    expect auditor().get("/history/{released + 1}").body == reply.body
    expect entries_in(auditor().get("/windrows/north/history"), "entries").last() == released + 1

    expect paths.map(path => auditor().get(path).body) == before
    expect standing_of(released) == "sound"
    expect refusal(release("north", 61)) == "409 not_enough_mass"
    expect release("north", 60).status() == 201
  })
}

test "a recall needs a release and a reason" with scenarios {
  with_release((north, released) => {
    for body in [`{}`, `{"reason":" "}`] {
      expect supervisor().post("/releases/{released}/recalls", body).status() == 400
    }

    for entry in [north.batch, 1, 9999, send_recall(released).int_at("entry")] {
      expect refusal(send_recall(entry)) == "404 not_found"
    }
  })
}

test "the filter on recalls is true or false" with scenarios {
  with_release((_, _) => {
    for value in ["", "bad", "1", "0", "on", "off", "yes", "True"] {
      expect auditor().get("/releases?recalled={value}").status() == 400
    }
  })
}

fn recall_once(entry: Int) -> Reply {
  send_recall(entry, supervisor().with_header("idempotency-key", "key"))
}

test "whatever fails, a recall that's retried is saved once and kept" with scenarios {
  set_time_limit(5m)
  with_release((_, released) => {
    first = simulate(() => recall_once(released))
    again = recall_once(released)
    expect again.status() == 201
    if first.end is :status(201) { expect again.body == first.body }

    power_loss()
    start([])
    expect auditor().get("/releases/{released}").int_at("recall") == released + 1
    expect auditor().get("/history").int_at("entries.size") == released + 1
  })
}

// The first test has this race too, but its restarts leave time for few orders.
test "of two recalls at the same time, just one is saved" with scenarios {
  with_release((_, released) => {
    replies = race(_ => send_recall(released))  // Here one supervisor sends both.
    expect replies.map(reply => reply.status()) == [201, 409]
  })
}

test "a mistaken recall that's cancelled doesn't hide a later doubt" with scenarios {
  with_release((north, released) => {
    expect refusal(cancel_recall(released)) == "409 not_recalled"
    expect refusal(cancel_recall(north.batch)) == "404 not_found"
    mistake = send_recall(released).int_at("entry")
    for client in [worker(), auditor()] {
      expect refusal(cancel_recall(released, client)) == "403 not_allowed"
    }

    replies = race(client => cancel_recall(released, client))
    expect replies[0].status() == 201 and replies[0].int_at("cancels") == mistake
    expect refusal(replies[1]) == "409 not_recalled"
    cancelled = replies[0].int_at("entry")

    corrected = set_celsius(north.reading_of_3_march, 20).int_at("entry")
    kill()
    start([])
    listed = auditor().get("/releases?standing=in_doubt&recalled=false")
    expect entries_in(listed, "releases") == [released] and not listed.contains("recall")

    again = send_recall(released)
    expect again.status() == 201
    expect auditor().get("/releases/{released}").int_at("recall") == again.int_at("entry")
    expect entries_in(auditor().get("/windrows/north/history"), "entries").last_items(4)
      == [mistake, cancelled, corrected, again.int_at("entry")]
    expect available("north") == 60
    expect refusal(void(cancelled)) == "409 not_correctable"
  })
}

// The test above has this race too, but its restart leaves time for few orders.
test "of two cancellations at the same time, just one is saved" with scenarios {
  with_release((_, released) => {
    _ = send_recall(released)
    replies = race(client => cancel_recall(released, client))
    expect replies.map(reply => reply.status()) == [201, 409]
  })
}

test "a cancellation leaves all as it was before the recall, even in a windrow that's merged away"
    with scenarios {
  with_release((_, released) => {
    open_windrow("south")
    _ = merge(from: "north", into: "south")
    paths: List<Text> = ["/windrows", "/windrows/south", "/releases/{released}"]
    before = paths.map(path => auditor().get(path).body)
    recalled = send_recall(released)

    reply = cancel_recall(released)
    expect reply.status() == 201 and reply.text_at("action") == "recall_cancelled"
    expect reply.body.ends_with(
      `"role":"supervisor","release":9,"cancels":12,"windrow":"north","reason":"wrong number"}`
    )
    expect auditor().get("/history/{released + 3}").body == recalled.body
    expect auditor().get("/history/{released + 4}").body == reply.body
    expect paths.map(path => auditor().get(path).body) == before
  })
}

test "a cancellation needs a release and a reason" with scenarios {
  with_release((_, released) => {
    recalled = send_recall(released).int_at("entry")
    for body in [`{}`, `{"reason":" "}`] {
      expect supervisor().post("/releases/{released}/recall-cancellations", body).status() == 400
    }

    cancelled = cancel_recall(released).int_at("entry")
    for entry in [1, 9999, recalled, cancelled] {
      expect refusal(cancel_recall(entry)) == "404 not_found"
    }

    expect refusal(send_restoration(recalled)) == "409 not_struck_out"
  })
}

test "whatever fails, a cancellation that's retried is saved once and kept" with scenarios {
  set_time_limit(5m)
  with_release((_, released) => {
    _ = send_recall(released)
    client = supervisor().with_header("idempotency-key", "key")
    first = simulate(() => cancel_recall(released, client))
    again = cancel_recall(released, client)
    expect again.status() == 201
    if first.end is :status(201) { expect again.body == first.body }

    // A retry that comes after another recall doesn't cancel that one.
    power_loss()
    start([])
    expect send_recall(released).int_at("entry") == released + 3
    expect cancel_recall(released, client).body == again.body
    expect auditor().get("/releases/{released}").int_at("recall") == released + 3
  })
}
