import tasks
import server/scenarios
import ./scenes {
  add_batch, add_loss, add_reading, add_turn, auditor, available, build_windrow, enter_batch,
  entry_of, heat_for_three_days, next_day, open_windrow, progress_of, refusal, release, sanitize,
  set_celsius, set_policy, signed_in, supervisor, with_north_and_south, with_sanitized, with_server,
  worker,
}

test "a release waits for sanitation, and each refusal says what's missing" with scenarios {
  with_server(() => {
    open_windrow("a")
    expect refusal(release("a", 1)) == "409 no_policy"
    set_policy(days: 2, turns: 1)
    expect refusal(release("a", 1)) == "409 no_material"
    _ = add_batch("a", 100)
    expect refusal(release("a", 1)) == "409 not_sanitized"
    expect release("a", 1).text_at("message").starts_with("material was added on 2027-03-01,")

    next_day()
    next_day()
    expect release("a", 1).text_at("message").starts_with("2027-03-02 had no readings,")
    _ = add_reading("a", "40")
    for _ in 0..2 {
      next_day()
      _ = add_reading("a", "60")
    }

    _ = add_turn("a")
    expect release("a", 1).text_at("message")
      == "2027-03-03 had a cool reading, and since then the pile has 1 of 2 whole hot days and 0 of 1 turns"

    next_day()
    expect release("a", 1).json_at("fact.evidence")
      == `{"policy":{"celsius":55.0,"days":2,"turns":1},"first_day":"2027-03-04","days":2,"turns":1}`
  })
}

test "releases take no more than the input less the losses" with scenarios {
  with_sanitized([("a", 1000)], _ => {
    _ = add_loss("a", 400)
    expect refusal(release("a", 601)) == "409 not_enough_mass"
    expect release("a", 500).status() == 201
    expect refusal(add_loss("a", 101)) == "409 not_enough_mass"
    expect release("a", 100).status() == 201
    expect refusal(release("a", 1)) == "409 not_enough_mass"
    expect auditor().get("/windrows/a").int_at("kg.released") == 600
  })
}

test "only a supervisor approves a release" with scenarios {
  with_sanitized([("a", 10)], _ => {
    for client in [worker(), auditor()] {
      expect refusal(release("a", 1, client)) == "403 not_allowed"
    }
  })
}

test "fresh material holds back the whole pile until it's sanitized again" with scenarios {
  with_sanitized([("a", 1000)], _ => {
    _ = add_batch("a", 1)
    expect refusal(release("a", 1)) == "409 not_sanitized"
    sanitize(["a"])
    expect release("a", 1001).status() == 201
  })
}

test "a refusal says so if a late batch has discarded the readings" with scenarios {
  with_sanitized([("a", 10)], _ => {
    _ = enter_batch("a", of_march: 1, kg: 1)
    expect release("a", 1)
      .text_at("message")
      .starts_with(
        "2027-03-03 had readings, but they were logged before the latest batch or merge,"
      )
  })
}

test "a release is judged by the policy that's in force" with scenarios {
  with_sanitized([("a", 10)], _ => {
    set_policy(days: 2, turns: 1, celsius: 61)
    expect refusal(release("a", 1)) == "409 not_sanitized"
    set_policy(days: 2, turns: 1, celsius: 60)
    expect release("a", 1).status() == 201
  })
}

test "simultaneous approvals and losses can't take the same compost" with scenarios {
  with_sanitized([("a", 100)], _ => {
    statuses = simulate(only: [], () => tasks.map_index(3, i => match i {
      0 => release("a", 40).status()
      1 => release("a", 40, signed_in("sam")).status()
      else => add_loss("a", 40).status()
    }))

    expect statuses.sorted() == [201, 201, 409] and available("a") == 20
  })
}

test "a turn that's logged twice is kept twice and counts once" with scenarios {
  with_server(() => {
    set_policy(days: 3, turns: 2)
    turns = heat_for_three_days("a", turns: [2, 0, 0]).turns
    expect turns.size == 2 and turns[0] != turns[1]
    for entry in turns {
      expect auditor().get("/history/{entry}").text_at("fact.type") == "turn"
    }

    expect progress_of("a") == "counting from 2027-03-02, days 3, turns 1"
    refused = release("a", 10)
    expect refusal(refused) == "409 not_sanitized"
    expect refused.text_at("message").ends_with("3 of 3 whole hot days and 1 of 2 turns")

    expect add_reading("a", "60").status() == 201 and add_turn("a").status() == 201
    expect refusal(release("a", 10)) == "409 not_sanitized"
    next_day()
    released = release("a", 10)
    expect released.status() == 201
    expect released.json_at("fact.evidence")
      == `{"policy":{"celsius":55.0,"days":3,"turns":2},"first_day":"2027-03-02","days":4,"turns":2}`
  })
}

test "turns that are logged at the same time count once" with scenarios {
  with_server(() => {
    set_policy(days: 1, turns: 2)
    _ = build_windrow("a", 100)
    next_day()
    _ = add_reading("a", "60")
    statuses = simulate(only: [], () => tasks.map_index(2, _ => add_turn("a").status()))
    expect statuses == [201, 201]
    next_day()
    expect refusal(release("a", 1)) == "409 not_sanitized"
    expect progress_of("a") == "counting from 2027-03-02, days 1, turns 1"
  })
}

test "a release is refused for its sanitation before its mass" with scenarios {
  with_north_and_south((_, _) => {
    expect refusal(release("south", 101)) == "409 not_sanitized"
    expect refusal(release("north", 101)) == "409 not_enough_mass"
  })
}

test "a retry key stands for one request by one person" with scenarios {
  with_north_and_south((_, _) => {
    sue = supervisor().with_header("idempotency-key", "key")
    first = entry_of(release("north", 40, sue))
    expect entry_of(release("north", 40, sue)) == first
    expect refusal(release("north", 41, sue)) == "409 key_reused"

    sam = signed_in("sam").with_header("idempotency-key", "key")
    expect entry_of(release("north", 40, sam)) == first + 1 and available("north") == 20
  })
}

// README.md warns of this.
test "a refusal names the latest setback, and not the one that broke a cured pile's run"
    with scenarios {
  with_north_and_south((north, _) => {
    expect set_celsius(north.reading_of_3_march, 20).status() == 201
    expect release("north", 1).text_at("message").starts_with("2027-03-06 had no readings,")
  })
}
