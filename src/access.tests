import json
import server/scenarios { anonymous, checkpoint, count_files_containing, start_command }
import server/two_worlds
import ./main
import ./scenes {
  auditor, build_windrow, merge, refusal, release, send_dated, set_policy, signed_in, supervisor,
  void, with_north_and_south, with_server, worker,
}

test "the server won't start with one token in two roles" with scenarios {
  shared_token = each(
    ["WORKER_TOKENS=wes:token-that-belongs-to-sue", "AUDITOR_TOKENS=ada:token-that-belongs-to-ada"],
    ["WORKER_TOKENS=wes:token-that-belongs-to-wes", "AUDITOR_TOKENS=ada:token-that-belongs-to-sue"],
    ["WORKER_TOKENS=wes:token-that-belongs-to-wes", "AUDITOR_TOKENS=ada:token-that-belongs-to-wes"],
  )

  variables: List<Text> = [
    "SUPERVISOR_TOKENS=sue:token-that-belongs-to-sue",
    shared_token[0],
    shared_token[1],
  ]
  scenarios.run(main.main, autostart: false, settings: variables, () => {
    expect start_command("").wait_for_exit(5s) == 2
  })
}

test "someone without a good token can't tell what's in the yard" with scenarios {
  two_worlds.run(with_server, worlds => {
    outsiders = [anonymous(), signed_in("eve")]
    _ = worlds.secretly(owner: worker(), outsiders, () => {
      set_policy(days: 2, turns: 1)
      worker().post("/windrows", `{"name":"north"}`)
    })

    worlds.also_get(["/windrows/north", "/history/2"])
    for outsider in outsiders {
      _ = outsider.post("/history/2/corrections", `{"void":true,"reason":"guess"}`)
    }
  })
}

// Every role reads the history, so a token there would let an auditor approve releases.
test "no token is saved, logged or shown" with scenarios {
  with_server(() => {
    since = checkpoint()
    set_policy(days: 2, turns: 1)
    batch = build_windrow("north", 10)
    for reply in [
      release("north", 1),
      void(batch),
      auditor().post("/windrows", `{"name":"south"}`),
      signed_in("eve").get("/history"),
      auditor().get("/history"),
    ] {
      expect not reply.contains("token-that")
    }

    expect count_files_containing("north") > 0 and count_files_containing("token-that") == 0
    expect not since.was_logged("token-that")
  })
}

test "a bad request is refused before a role, and a role before what isn't there" with scenarios {
  with_north_and_south((_, _) => {
    for (path, body) in [
      ("/history/9999/corrections", `{"void":true,"reason":"guess"}`),
      ("/history/9999/restorations", `{"reason":"guess"}`),
      ("/windrows/west/releases", `{"kg":1,"destination":"farm"}`),
    ] {
      expect refusal(worker().post(path, body)) == "403 not_allowed"
      expect refusal(supervisor().post(path, body)) == "404 not_found"
    }

    turn = send_dated("west", "turns", of_march: 8, json.object(), worker())
    expect refusal(turn) == "400 bad_day"
    expect refusal(merge(from: "west", into: "west")) == "400 same_windrow"
  })
}
