import server/scenarios
import ./scenes {
  add_reading, add_turn, auditor, build_windrow, set_celsius, heat_for_three_days, next_day,
  progress_of, refusal, set_policy, supervisor, with_server, worker,
}

test "there's no policy until a supervisor sets one, and each is kept in the history"
    with scenarios {
  with_server(() => {
    body = `{"celsius":55.0,"days":15,"turns":5}`
    expect refusal(worker().post("/policy", body)) == "403 not_allowed"
    expect auditor().get("/policy").status() == 404

    expect supervisor().post("/policy", body).status() == 201
    expect worker().get("/policy").body == body
    set_policy(days: 3, turns: 0)
    expect worker().get("/policy").int_at("days") == 3
    expect auditor().get("/history/1").int_at("days") == 15
  })
}

test "a policy needs all three of its parts, and at least a day" with scenarios {
  with_server(() => {
    for body in [
      `{"celsius":55,"days":0,"turns":1}`,
      `{"celsius":55,"days":3,"turns":-1}`,
      `{"celsius":55,"days":3}`,
    ] {
      expect supervisor().post("/policy", body).status() == 400
    }
  })
}

fn policy_at(celsius: Str) -> Text { "\{\"celsius\":{celsius},\"days\":3,\"turns\":2}" }

test "a policy is 40 to 120 degrees, and any other saves nothing" with scenarios {
  with_server(() => {
    set_policy(days: 3, turns: 2)
    _ = heat_for_three_days("a", turns: [0, 0, 0])
    history_before = auditor().get("/history").body
    for celsius in ["5.5", "39.9", "-50", "-55", "120.1"] {
      refused = supervisor().post("/policy", policy_at(celsius))
      expect refusal(refused) == "400 bad_request" and refused.text_at("field") == "celsius"
      expect refused.text_at("message") == "celsius: must be 40 to 120"
    }

    expect refusal(worker().post("/policy", policy_at("5.5"))) == "403 not_allowed"
    expect auditor().get("/policy").body == policy_at("55.0")
    expect auditor().get("/history").body == history_before
    for celsius in ["40.0", "120.0"] {
      expect supervisor().post("/policy", policy_at(celsius)).status() == 201
      expect auditor().get("/policy").body == policy_at(celsius)
    }
  })
}

test "a reading or its correction may be colder than any policy" with scenarios {
  with_server(() => {
    set_policy(days: 3, turns: 2)
    _ = build_windrow("a", 100)
    reading = add_reading("a", "5.5")
    expect reading.status() == 201
    expect set_celsius(reading.int_at("entry"), -50).status() == 201
  })
}

test "a policy may ask for more turns than days, and the run goes on until it has them"
    with scenarios {
  with_server(() => {
    set_policy(days: 3, turns: 5)
    _ = heat_for_three_days("a", turns: [2, 2, 2])
    expect progress_of("a") == "counting from 2027-03-02, days 3, turns 3"
    for _ in 0..2 {
      _ = (add_reading("a", "60"), add_turn("a"), add_turn("a"))
      next_day()
    }

    expect progress_of("a") == "sanitized from 2027-03-02, days 5, turns 5"
  })
}
