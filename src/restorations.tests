import tasks
import server/scenarios { Reply, day, kill, move_clock, power_loss, start }
import ./scenes {
  North, add_batch, add_loss, add_reading, add_turn, auditor, available, batches_in, build_windrow,
  enter_batch, enter_reading, entries_in, entry_of, merge, next_day, now_in, progress_of, race,
  refusal, release, reweigh, sanitize, send_restoration, set_policy, standing_of, supervisor, void,
  with_north_and_south, with_release, with_server, worker,
}

// The first batch in "north" is 100 kg, and the second 50 kg.
const two_batches = [100, 50]

fn history_of(name: Str) -> List<Int> {
  entries_in(auditor().get("/windrows/{name}/history"), "entries")
}

test "a restored batch counts again, on its own day and in its old place" with scenarios {
  with_release(two_batches, (north, released) => {
    second = north.batches[1]
    strike = void(second)
    expect available("north") == 60 and batches_in(released) == [north.batch]
    expect auditor().get("/batches/{second}").status() == 404

    reply = send_restoration(second)
    expect reply.status() == 201 and reply.text_at("action") == "restored"
    expect reply.body.ends_with(
      `"by":"sue","role":"supervisor","restores":4,"windrow":"north","reason":"wrong number"}`
    )
    expect available("north") == 110
    expect progress_of("north") == "sanitized from 2027-03-02, days 3, turns 2"
    expect auditor().get("/batches/{second}").text_at("day") == "2027-03-01"
    expect now_in(second) == "north"
    expect standing_of(released) == "sound" and batches_in(released) == north.batches

    expect history_of("north").last_items(2) == [released + 1, released + 2]
    expect auditor().get("/history/{released + 1}").body == strike.body
    expect auditor().get("/history/{released + 2}").body == reply.body
  })
}

test "a restored reading and turn clear a release's doubt" with scenarios {
  with_release(two_batches, (north, released) => {
    _ = (void(north.reading_of_3_march), void(north.turn_of_4_march))
    expect standing_of(released) == `{"cause":"no_readings","day":"2027-03-03"}`
    expect send_restoration(north.reading_of_3_march).status() == 201
    expect standing_of(released) == `{"cause":"too_few_turns"}`
    expect send_restoration(north.turn_of_4_march).status() == 201
    expect standing_of(released) == "sound" and release("north", 10).status() == 201
  })
}

test "a restored cool reading spoils its day again" with scenarios {
  with_release(two_batches, (_, released) => {
    cool = enter_reading("north", of_march: 3, celsius: 45)
    _ = void(cool)
    expect standing_of(released) == "sound"
    expect send_restoration(cool).status() == 201
    expect standing_of(released) == `{"cause":"cool_day","day":"2027-03-03"}`
    expect refusal(release("north", 10)) == "409 not_sanitized"
  })
}

test "a record comes back with the weight that it had at its latest strike" with scenarios {
  with_release(two_batches, (_, _) => {
    loss = add_loss("north", 20).int_at("entry")
    for (kg, left) in [(25, 85), (30, 80)] {
      expect reweigh(loss, kg).status() == 201 and void(loss).status() == 201
      expect send_restoration(loss).status() == 201 and available("north") == left
    }
  })
}

test "a restoration needs a record that's struck out, a supervisor and a reason" with scenarios {
  with_release(two_batches, (north, released) => {
    second = north.batches[1]
    policy_entry = 1
    for entry in [north.batch, released, policy_entry] {
      expect refusal(send_restoration(entry)) == "409 not_struck_out"
    }

    expect refusal(send_restoration(9999)) == "404 not_found"
    strike = void(second).int_at("entry")
    expect refusal(send_restoration(strike)) == "409 not_struck_out"
    for client in [worker(), auditor()] {
      expect refusal(send_restoration(second, client)) == "403 not_allowed"
    }

    for body in [`{}`, `{"reason":" "}`] {
      expect supervisor().post("/history/{second}/restorations", body).status() == 400
    }

    expect available("north") == 60 and history_of("north").last() == strike
  })
}

test "a loss isn't restored once its mass has been released" with scenarios {
  with_release(two_batches, (north, _) => {
    loss = add_loss("north", 20).int_at("entry")
    _ = (void(loss), release("north", 91))
    expect refusal(send_restoration(loss)) == "409 not_enough_mass" and available("north") == 19
    _ = reweigh(north.batches[1], 51)
    expect send_restoration(loss).status() == 201 and available("north") == 0
  })
}

test "a record from when the clock was ahead isn't restored before its day" with scenarios {
  with_release(two_batches, (_, _) => {
    next_day()
    early = add_reading("north", "60").int_at("entry")
    move_clock(-day)
    _ = void(early)
    expect refusal(send_restoration(early)) == "409 future_day"
    next_day()
    expect send_restoration(early).status() == 201
  })
}

test "a strike and its one restoration outlast restarts" with scenarios {
  with_release(two_batches, (north, _) => {
    second = north.batches[1]
    _ = void(second)
    kill()
    start([])
    replies = race(client => send_restoration(second, client))
    expect replies[0].status() == 201 and refusal(replies[1]) == "409 not_struck_out"
    expect available("north") == 110

    kill()
    start([])
    expect available("north") == 110
    expect refusal(void(replies[0].int_at("entry"))) == "409 not_correctable"
  })
}

// The test above has this race too, but its restarts leave time for few orders.
test "of two restorations at the same time, just one is saved" with scenarios {
  with_server(() => {
    batch = build_windrow("a", 5)
    _ = void(batch)
    replies = race(client => send_restoration(batch, client))
    expect replies.map(reply => reply.status()) == [201, 409]
    expect available("a") == 5
  })
}

test "whatever fails, a restoration that's retried is saved once and kept" with scenarios {
  set_time_limit(5m)
  with_server(() => {
    batch = build_windrow("a", 5)
    _ = void(batch)
    client = supervisor().with_header("idempotency-key", "key")
    first = simulate(() => send_restoration(batch, client))
    again = send_restoration(batch, client)
    expect again.status() == 201
    if first.end is :status(201) { expect again.body == first.body }

    power_loss()
    start([])
    expect available("a") == 5 and history_of("a") == [1, 2, 3, 4]

    // A retry that comes after another strike doesn't undo that one.
    _ = void(batch)
    expect send_restoration(batch, client).body == again.body and available("a") == 0
  })
}

// "south" gets 50 kg, "north" is merged into it, and that's struck out. The scene gets what
// `with_release` gives, and the merge's entry.
fn with_struck_merge(scene: fn(North, Int, Int)) {
  with_release(two_batches, (north, released) => {
    _ = build_windrow("south", 50)
    merged = merge(from: "north", into: "south").int_at("entry")
    expect void(merged).status() == 201 and (available("north"), available("south")) == (110, 50)
    scene(north, released, merged)
  })
}

test "a restored merge joins its piles again, and is in both of their histories" with scenarios {
  with_struck_merge((north, _, merged) => {
    reply = send_restoration(merged)
    expect reply.status() == 201 and reply.text_at("windrow") == "south"
    expect reply.text_at("from") == "north"
    expect (available("north"), available("south")) == (0, 160)
    expect auditor().get("/windrows/north").text_at("merged_into") == "south"
    expect now_in(north.batch) == "south"
    for name in ["north", "south"] { expect history_of(name).last() == reply.int_at("entry") }

    expect refusal(add_batch("north", 1)) == "409 merged_away"
    expect void(merged).status() == 201 and (available("north"), available("south")) == (110, 50)
  })
}

test "restored mass follows later merges, as now corrected" with scenarios {
  with_struck_merge((north, _, merged) => {
    second = north.batches[1]
    _ = (build_windrow("east", 1), merge(from: "south", into: "east"))
    _ = (void(second), reweigh(north.batch, 90))
    expect send_restoration(merged).status() == 201 and available("east") == 101
    expect send_restoration(second).status() == 201 and available("east") == 151
    expect now_in(second) == "east"
  })
}

test "fresh material can't join a finished run by way of a restored merge" with scenarios {
  with_struck_merge((_, _, merged) => {
    set_policy(days: 2, turns: 1)
    sanitize(["south"])
    fresh = add_batch("north", 500).int_at("entry")
    refused = send_restoration(merged)
    expect refusal(refused) == "409 source_in_use" and refused.contains("entry {fresh} ")

    // Nor can it by being struck out until the merge is back.
    expect void(fresh).status() == 201 and send_restoration(merged).status() == 201
    expect refusal(send_restoration(fresh)) == "409 merged_away"
    expect refusal(release("south", 161)) == "409 not_enough_mass"
  })
}

test "a merge isn't restored once its source has been in use" with scenarios {
  with_struck_merge((_, _, merged) => {
    _ = build_windrow("east", 1)
    next_day()
    used = match each(0..6) {
      0 => release("north", 1).int_at("entry")
      1 => add_loss("north", 110).int_at("entry")
      2 => enter_batch("north", of_march: 1)
      3 => add_reading("north", "20").int_at("entry")
      4 => merge(from: "east", into: "north").int_at("entry")
      else => merge(from: "south", into: "north").int_at("entry")
    }

    before = auditor().get("/windrows").body
    expect refusal(send_restoration(merged)) == "409 source_in_use"
    expect auditor().get("/windrows").body == before and history_of("north").last() == used
  })
}

test "a merge isn't restored while its source is in another" with scenarios {
  with_struck_merge((_, _, merged) => {
    _ = build_windrow("east", 1)
    again = merge(from: "north", into: each("east", "south")).int_at("entry")
    expect refusal(send_restoration(merged)) == "409 merged_away"
    expect void(again).status() == 201 and send_restoration(merged).status() == 201
  })
}

test "a merge can be struck out to enter a late reading in its source, and then restored"
    with scenarios {
  with_struck_merge((north, released, merged) => {
    _ = void(north.reading_of_3_march)
    _ = enter_reading("north", of_march: 3, celsius: 60)
    _ = (add_reading("north", "20"), add_turn("north"))
    expect send_restoration(merged).status() == 201 and standing_of(released) == "sound"
  })
}

test "of a merge's restoration and a batch for its source at the same time, just one is saved"
    with scenarios {
  with_server(() => {
    _ = (build_windrow("a", 5), build_windrow("b", 5))
    merged = merge(from: "a", into: "b").int_at("entry")
    _ = void(merged)
    statuses = simulate(only: [], () => tasks.map_index(2, i => {
      if i == 0 { send_restoration(merged).status() } else { add_batch("a", 1).status() }
    }))

    expect statuses.sorted() == [201, 409]
    expect (available("a"), available("b")) == if statuses[0] == 201 { (0, 10) } else { (6, 5) }
  })
}

// README.md advises this.
test "a source's later records can be moved to the merged pile, and then still count"
    with scenarios {
  with_struck_merge((north, _, merged) => {
    set_policy(days: 2, turns: 1)
    sanitize(["south"])
    load = release("south", 10).int_at("entry")
    misplaced = enter_reading("north", of_march: 8, celsius: 20)
    expect refusal(send_restoration(merged)) == "409 source_in_use"

    expect void(misplaced).status() == 201 and send_restoration(merged).status() == 201
    _ = enter_reading("south", of_march: 8, celsius: 20)
    expect standing_of(load) == `{"cause":"cool_day","day":"2027-03-08"}`
    expect batches_in(load).starts_with(north.batches)
  })
}

// README.md advises this.
test "a restored batch that was entered again counts twice, until the second entry is struck out"
    with scenarios {
  with_north_and_south((north, _) => {
    expect void(north.batch).status() == 201
    again = enter_batch("north", of_march: 1, kg: 100)
    expect send_restoration(north.batch).status() == 201
    expect available("north") == 200 and progress_of("north").starts_with("counting ")

    expect void(again).status() == 201 and available("north") == 100
    expect progress_of("north") == "sanitized from 2027-03-02, days 3, turns 2"
    released = entry_of(release("north", 100))
    expect standing_of(released) == "sound" and batches_in(released) == [north.batch]
  })
}
