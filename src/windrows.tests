import server/scenarios { anonymous, kill, start }
import ./scenes {
  add_batch, add_reading, add_turn, auditor, next_day, sanitation_of, set_policy, open_windrow,
  refusal, signed_in, with_server, worker,
}

test "a windrow's name is taken once, even across a crash" with scenarios {
  with_server(() => {
    open_windrow("north-1")
    kill()
    start([])
    expect refusal(worker().post("/windrows", `{"name":"north-1"}`)) == "409 name_taken"
  })
}

test "a name has one spelling, which fits in a path" with scenarios {
  with_server(() => {
    for name in ["", "North", "a b", "a/b", "..", "a".repeat(41)] {
      expect worker().post("/windrows", json.object().put("name", name).finish()).status() == 400
    }
  })
}

test "auditors and strangers can't open a windrow" with scenarios {
  with_server(() => {
    expect refusal(auditor().post("/windrows", `{"name":"a"}`)) == "403 not_allowed"
    expect anonymous().post("/windrows", `{"name":"a"}`).status() == 401
    expect signed_in("eve").post("/windrows", `{"name":"a"}`).status() == 401
  })
}

test "a windrow shows how far its count has got, and what last set it back" with scenarios {
  with_server(() => {
    open_windrow("a")
    expect sanitation_of("a") == `{"state":"no_policy"}`
    set_policy(days: 2, turns: 1)
    expect sanitation_of("a") == `{"state":"no_material"}`
    _ = add_batch("a", 100)
    expect sanitation_of("a")
      == `{"state":"counting","first_day":"2027-03-02","days":0,"turns":0,"starts_after":"material_added"}`

    next_day()
    _ = add_reading("a", "54.9")
    next_day()
    _ = (add_reading("a", "55"), add_turn("a"))
    next_day()
    _ = add_reading("a", "60")
    expect sanitation_of("a")
      == `{"state":"counting","first_day":"2027-03-03","days":1,"turns":1,"starts_after":"cool_day"}`

    next_day()
    expect sanitation_of("a") == `{"state":"sanitized","first_day":"2027-03-03","days":2,"turns":1}`
  })
}
