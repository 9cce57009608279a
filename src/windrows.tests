import server/scenarios { anonymous, kill, start }
import ./scenes { auditor, open_windrow, refusal, signed_in, with_server, worker }

test "a windrow's name is taken once, even across a crash" with scenarios {
  with_server(() => {
    open_windrow("north-1")
    kill()
    start([])
    expect refusal(worker().post("/windrows", `{"name":"north-1"}`)) == "409 name_taken"
  })
}

test "a name has one spelling, which fits in a path" with scenarios {
  with_server(() => {
    for name in ["", "North", "a b", "a/b", "..", "a".repeat(41)] {
      expect worker().post("/windrows", json.object().put("name", name).finish()).status() == 400
    }
  })
}

test "auditors and strangers can't open a windrow" with scenarios {
  with_server(() => {
    expect refusal(auditor().post("/windrows", `{"name":"a"}`)) == "403 not_allowed"
    expect anonymous().post("/windrows", `{"name":"a"}`).status() == 401
    expect signed_in("eve").post("/windrows", `{"name":"a"}`).status() == 401
  })
}
