import server/scenarios { anonymous }
import ./scenes { auditor, open_windrow, supervisor, with_server, worker }

test "an entry says who did what, and when" with scenarios {
  with_server(() => {
    reply = worker().post("/windrows", `{"name":"a"}`)
    expect reply.int_at("entry") == 1 and reply.text_at("at").starts_with("2027-03-01T09:00")
    expect reply.text_at("action") == "opened"
    expect reply.body.ends_with(`"by":"wes","role":"worker","windrow":"a"}`)
    expect auditor().get("/history/1").body == reply.body
    expect auditor().get("/history/2").status() == 404
    expect anonymous().get("/history/1").status() == 401
  })
}

test "the history is read in pages, oldest first, or for one windrow" with scenarios {
  with_server(() => {
    for name in ["c", "b", "a"] { open_windrow(name) }
    expect supervisor().post("/windrows", `{"name":"a"}`).status() == 409  // This leaves no entry.

    first = auditor().get("/history?limit=2")
    expect first.int_at("entries.size") == 2 and first.text_at("entries.0.windrow") == "c"
    rest = auditor().get("/history?limit=2&from={first.text_at("next")}")
    expect rest.int_at("entries.size") == 1 and rest.int_at("entries.0.entry") == 3
    expect not rest.contains("next")

    of_b = auditor().get("/windrows/b/history")
    expect of_b.int_at("entries.size") == 1 and of_b.int_at("entries.0.entry") == 2
    expect auditor().get("/windrows/d/history").status() == 404
  })
}
