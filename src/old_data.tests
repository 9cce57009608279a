// Opens three sets of data that older versions saved: one from when every turn counted, one with
// strikes and one with shortfalls. Only the zeros that padded the end of state.1 have been cut off.
import server/scenarios { day, move_clock, start }
import ./main
import ./scenes {
  add_loss, add_reading, add_turn, auditor, available, batches_in, cancel_recall, is_short_at,
  next_day, now_in, progress_of, refusal, release, reweigh, send_recall, send_restoration,
  set_policy, standing_of, supervisor, token_settings, void,
}

// This was saved at commit e9bbeef, when every turn counted and a policy could be as cold as a
// reading. Its policy is 5.5 degrees, 3 days and 2 turns. Windrow "a" got 100 kg on 1 March, two
// turns on 2 March and 60 degrees on 2 to 4 March, and released 10 kg on 5 March, which is entry 9.
const saved_turns: [(Str, [u8])] = embed "../test/old_data/saved/"

// What that version answered to GET /history.
const old_history: Str = embed "../test/old_data/history.json"

const cold_policy = `{"celsius":5.5,"days":3,"turns":2}`

// Starts on 5 March, a day after the last reading.
fn with_old_turns(scene: fn()) {
  scenarios.run(main.main, autostart: false, settings: token_settings, files: saved_turns, () => {
    move_clock(4 * day + 1h)
    start([])
    scene()
  })
}

test "old data is shown as it was written, and its piles are judged at one turn a day"
    with scenarios {
  with_old_turns(() => {
    expect auditor().get("/policy").body == cold_policy
    expect auditor().get("/history").body == old_history
    released = auditor().get("/history/9")
    expect released.json_at("fact.evidence.policy") == cold_policy
    expect released.int_at("fact.evidence.days") == 3
      and released.int_at("fact.evidence.turns") == 2

    expect available("a") == 90
    expect progress_of("a") == "counting from 2027-03-02, days 3, turns 1"
    expect refusal(release("a", 10)) == "409 not_sanitized"
  })
}

test "a cold policy that's already saved stays in force until another is set" with scenarios {
  with_old_turns(() => {
    old_release = auditor().get("/history/9").body
    expect refusal(supervisor().post("/policy", cold_policy)) == "400 bad_request"
    expect add_reading("a", "20").status() == 201 and add_turn("a").status() == 201
    next_day()
    expect release("a", 10).json_at("fact.evidence.policy") == cold_policy

    set_policy(days: 3, turns: 2, celsius: 40)
    expect refusal(release("a", 10)) == "409 not_sanitized"
    start([])
    expect auditor().get("/history/9").body == old_release
  })
}

test "an old release that rests on two turns of one day is in doubt, and can be recalled"
    with scenarios {
  with_old_turns(() => {
    listed = auditor().get("/releases")
    expect listed.int_at("releases.size") == 1 and listed.int_at("releases.0.entry") == 9
    expect listed.json_at("releases.0.evidence")
      == auditor().get("/history/9").json_at("fact.evidence")
    expect standing_of(9) == `{"cause":"too_few_turns"}`
    expect auditor().get("/history").body == old_history

    expect send_recall(9).status() == 201
    start([])
    expect auditor().get("/releases/9").int_at("recall") == 10
  })
}

// This was saved at commit 77514ea, before restorations. Windrow "a" got 100 kg and
// lost 20 kg, which is entry 4, and entry 5 merged it into "b". The loss was then corrected to 25
// kg, and both were struck out.
const saved_strikes: [(Str, [u8])] = embed "../test/old_strikes/"

test "records that an older version struck out can be restored" with scenarios {
  scenarios.run(main.main, settings: token_settings, files: saved_strikes, () => {
    expect (available("a"), available("b")) == (100, 0)
    expect send_restoration(5).status() == 201 and send_restoration(4).status() == 201
    start([])
    expect (available("a"), available("b")) == (0, 75)
  })
}

// This was saved at commit af417e0, when a later batch could cover an earlier
// release or loss.
// - "north" got 100 kg (entry 3), released it (11), and got 100 kg twice (12 and 13). Entry 3 was
//   then struck out, and the release recalled (18).
// - "south" got 100 kg (10), lost it (15), and got 50 kg (16). The loss was corrected to 101 kg.
const saved_shortfalls: [(Str, [u8])] = embed "../test/old_shortfalls/"

fn with_old_shortfalls(scene: fn()) {
  scenarios.run(main.main, settings: token_settings, files: saved_shortfalls, scene)
}

test "a windrow that's already short opens, and takes changes that deepen nothing" with scenarios {
  with_old_shortfalls(() => {
    expect available("north") == 100
    expect add_loss("north", 10).status() == 201 and send_restoration(3).status() == 201
    expect available("north") == 190
    expect reweigh(16, 1).status() == 201 and available("south") == 0
  })
}

test "an old shortfall isn't deepened, even by restoring a record straight after its strike"
    with scenarios {
  with_old_shortfalls(() => {
    expect is_short_at(reweigh(10, 99), "south", 15) and is_short_at(reweigh(15, 102), "south", 15)
    expect void(15).status() == 201 and is_short_at(send_restoration(15), "south", 15)

    // Without this batch, "north" would stay below nothing until the next.
    expect is_short_at(void(12), "north", 12)
    expect void(13).status() == 201 and available("north") == 0
  })
}

test "an old release whose only batch was struck out has no material" with scenarios {
  with_old_shortfalls(() => {
    expect standing_of(11) == `{"cause":"no_material"}` and batches_in(11) == []
    expect send_restoration(3).status() == 201
    expect standing_of(11) == "sound" and batches_in(11) == [3] and now_in(12) == "north"
  })
}

test "an old balance of less than nothing begins no new pile" with scenarios {
  with_old_shortfalls(() => {
    expect now_in(10) == "south"
    expect reweigh(15, 100).status() == 201 and now_in(10) is none
  })
}

test "a recall that an older version saved can be cancelled, and made again" with scenarios {
  with_old_shortfalls(() => {
    expect refusal(send_recall(11)) == "409 already_recalled"
    expect cancel_recall(11).status() == 201 and send_recall(11).status() == 201
    start([])
    expect auditor().get("/releases/11").int_at("recall") == 20
  })
}
