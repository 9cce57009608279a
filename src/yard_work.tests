import server/scenarios { kill, move_clock, start }
import ./scenes {
  add_batch, add_loss, add_reading, add_turn, auditor, available, build_windrow, enter_batch,
  enter_reading, enter_turn, heat_for_three_days, open_windrow, progress_of, refusal, set_policy,
  supervisor, with_server, worker,
}

test "batches add mass, and losses take no more than there is" with scenarios {
  with_server(() => {
    _ = build_windrow("a", 1000)
    _ = build_windrow("b", 7)
    expect add_batch("a", 500).json_at("fact") == `{"type":"batch","kg":500,"material":"leaves"}`
    expect add_loss("a", 300).status() == 201

    too_much = add_loss("a", 1201)
    expect refusal(too_much) == "409 not_enough_mass"
    expect too_much.text_at("message") == "this takes 1201 kg from a windrow that has 1200 kg"
    expect add_loss("a", 1200).status() == 201
    expect available("a") == 0 and available("b") == 7

    listed = auditor().get("/windrows")
    expect listed.int_at("windrows.0.kg.input") == 1500
      and listed.int_at("windrows.0.kg.lost") == 1500
    expect listed.text_at("windrows.1.name") == "b"
  })
}

test "a weight has to be in range, and its windrow has to exist" with scenarios {
  with_server(() => {
    open_windrow("a")
    for kg in [-1, 0, 1_000_000_001] {
      expect add_batch("a", kg).status() == 400 and add_loss("a", kg).status() == 400
    }

    expect add_batch("b", 1).status() == 404
    expect worker().post("/windrows/a/batches", `{"kg":1,"material":" "}`).status() == 400
  })
}

test "readings and turns are logged for today, and weigh nothing" with scenarios {
  with_server(() => {
    _ = build_windrow("a", 10)
    expect add_reading("a", "55.5").json_at("fact") == `{"type":"reading","celsius":55.5}`
    turn = add_turn("a")
    expect turn.text_at("fact.type") == "turn" and turn.text_at("day") == "2027-03-01"
    expect available("a") == 10
  })
}

test "a temperature is in range, and is never rounded" with scenarios {
  with_server(() => {
    open_windrow("a")
    for celsius in ["-50", "120"] { expect add_reading("a", celsius).status() == 201 }
    for celsius in ["-50.1", "131", "54.96", "null"] {
      expect add_reading("a", celsius).status() == 400
    }
  })
}

fn batch_on(day: Str) -> Text {
  json.object().put("kg", 1).put("material", "leaves").put("day", day).finish()
}

test "only a supervisor records an earlier day, and nobody records a later one" with scenarios {
  with_server(() => {
    open_windrow("a")
    path = "/windrows/a/batches"
    expect worker().post(path, batch_on("2027-03-01")).status() == 201
    expect refusal(worker().post(path, batch_on("2027-02-28"))) == "403 not_allowed"
    expect supervisor().post(path, batch_on("2027-02-28")).text_at("day") == "2027-02-28"
    for day in ["2027-03-02", "9999-12-31", "1999-12-31"] {
      expect refusal(supervisor().post(path, batch_on(day))) == "400 bad_day"
    }
  })
}

test "a day ends at midnight in the yard's time zone" with scenarios {
  with_server(() => {
    open_windrow("a")
    kill()
    start(["TIME_ZONE=Pacific/Auckland"])  // It's 22:00 there.
    expect add_batch("a", 1).text_at("day") == "2027-03-01"
    move_clock(2h)
    expect add_batch("a", 1).text_at("day") == "2027-03-02"
  })
}

test "a turn that a late batch discarded counts once when it's entered again" with scenarios {
  with_server(() => {
    set_policy(days: 3, turns: 2)
    _ = heat_for_three_days("a", turns: [1, 0, 1])
    _ = enter_batch("a", of_march: 1, kg: 1)
    for of_march in 2..=4 { _ = enter_reading("a", of_march, celsius: 60) }

    for _ in 0..2 { _ = enter_turn("a", of_march: 2) }
    expect progress_of("a") == "counting from 2027-03-02, days 3, turns 1"
    _ = enter_turn("a", of_march: 4)
    expect progress_of("a") == "sanitized from 2027-03-02, days 3, turns 2"
  })
}

test "a text's limit is in bytes" with scenarios {
  with_server(() => {
    open_windrow("a")
    longest = "é".repeat(500)
    for (material, status) in [(longest, 201), (longest + "a", 400)] {
      body = json.object().put("kg", 1).put("material", material).finish()
      expect supervisor().post("/windrows/a/batches", body).status() == status
    }
  })
}
