import server/scenarios
import ./scenes {
  add_batch, add_loss, add_reading, add_turn, auditor, available, build_windrow,
  heat_for_three_days, merge, next_day, progress_of, refusal, release, reweigh, sanitize,
  set_celsius, set_policy, supervisor, void, with_policy, with_sanitized, with_server, worker,
}

test "a corrected reading is judged afresh, and the history keeps both values" with scenarios {
  with_policy(() => {
    _ = build_windrow("a", 100)
    next_day()
    typo = add_reading("a", "6")
    entry = typo.int_at("entry")
    _ = add_turn("a")
    next_day()
    _ = add_reading("a", "60")
    next_day()
    expect refusal(release("a", 1)) == "409 not_sanitized"

    fixed = set_celsius(entry, 60)
    expect fixed.int_at("corrects") == entry and fixed.text_at("reason") == "misread"
    expect fixed.json_at("was.fact.celsius") == "6.0"
      and fixed.json_at("now.fact.celsius") == "60.0"
    expect auditor().get("/history/{entry}").body == typo.body
    expect auditor().get("/windrows/a/history").contains("misread")
    expect release("a", 1).status() == 201

    expect set_celsius(entry, 50).json_at("was.fact.celsius") == "60.0"
    expect refusal(release("a", 1)) == "409 not_sanitized"
  })
}

test "a corrected weight keeps the count, but can't go below what has left" with scenarios {
  with_sanitized([("a", 1000)], batches => {
    batch = batches[0]
    loss = add_loss("a", 10).int_at("entry")
    _ = release("a", 60)
    expect refusal(reweigh(batch, 69)) == "409 not_enough_mass"
    expect refusal(void(batch)) == "409 not_enough_mass"
    expect reweigh(batch, 100).status() == 201 and available("a") == 30
    expect refusal(reweigh(loss, 41)) == "409 not_enough_mass"
    expect void(loss).status() == 201
    expect release("a", 40).status() == 201 and available("a") == 0
  })
}

test "a corrected weight follows its material through merges" with scenarios {
  with_policy(() => {
    batch = build_windrow("a", 100)
    _ = (build_windrow("b", 10), build_windrow("c", 1), add_loss("a", 20))
    _ = (merge(from: "a", into: "b"), merge(from: "b", into: "c"))
    expect reweigh(batch, 200).status() == 201
    expect (available("a"), available("b"), available("c")) == (0, 0, 191)

    // Each of the windrows that it passed through has to have had enough.
    expect refusal(reweigh(batch, 19)) == "409 not_enough_mass"
    _ = add_loss("c", 190)
    expect refusal(reweigh(batch, 198)) == "409 not_enough_mass"
    expect auditor().get("/windrows/a").int_at("kg.input") == 200
  })
}

test "striking out a mistaken batch or merge gives back what the piles had earned" with scenarios {
  with_sanitized([("a", 100), ("b", 50)], batches => {
    mistakes = [add_batch("a", 5).int_at("entry"), merge(from: "b", into: "a").int_at("entry")]
    _ = reweigh(batches[1], 70)

    expect void(mistakes[0]).status() == 201 and refusal(release("a", 1)) == "409 not_sanitized"
    expect void(mistakes[1]).status() == 201 and (available("a"), available("b")) == (100, 70)
    expect release("a", 100).status() == 201 and release("b", 70).status() == 201
  })
}

test "a merge can't be struck out once its mass has gone" with scenarios {
  with_policy(() => {
    _ = (build_windrow("a", 100), build_windrow("b", 50))
    merged = merge(from: "b", into: "a").int_at("entry")
    sanitize(["a"])
    _ = release("a", 101)
    expect refusal(void(merged)) == "409 not_enough_mass" and available("b") == 0
  })
}

test "fresh material can't stand in for a merge's mass that has gone" with scenarios {
  with_policy(() => {
    _ = (build_windrow("a", 100), build_windrow("b", 50))
    sanitize(["b"])
    merged = merge(from: "b", into: "a").int_at("entry")
    sanitize(["a"])
    expect release("a", 150).status() == 201

    // This is all that's in the yard, and it has never been hot.
    _ = add_batch("a", 50)
    undone = void(merged)
    expect release("b", 50).status() == 409
    expect refusal(undone) == "409 not_enough_mass" and (available("a"), available("b")) == (50, 0)
  })
}

test "a release is final, and a correction has to fit its record" with scenarios {
  with_sanitized([("a", 100)], batches => {
    batch = batches[0]
    released = release("a", 10).int_at("entry")
    expect refusal(void(released)) == "409 release_is_final"
    expect refusal(reweigh(released, 1)) == "409 release_is_final"

    turn = add_turn("a").int_at("entry")
    expect refusal(reweigh(turn, 1)) == "409 wrong_field"
      and refusal(set_celsius(batch, 1)) == "409 wrong_field"
    voided = void(turn).int_at("entry")
    for entry in [1, turn, voided] { expect refusal(void(entry)) == "409 not_correctable" }
    expect void(voided + 1).status() == 404

    path = "/history/{batch}/corrections"
    expect refusal(worker().post(path, `{"kg":200,"reason":"typo"}`)) == "403 not_allowed"
    for body in [`{"kg":200}`, `{"reason":"typo"}`, `{"kg":200,"void":true,"reason":"typo"}`] {
      expect supervisor().post(path, body).status() == 400
    }
  })
}

test "a day stays turned until the last of its turns is struck out" with scenarios {
  with_server(() => {
    set_policy(days: 3, turns: 2)
    turns = heat_for_three_days("a", turns: [2, 0, 3]).turns
    expect progress_of("a") == "sanitized from 2027-03-02, days 3, turns 2"
    expect void(turns[0]).status() == 201
    expect progress_of("a") == "sanitized from 2027-03-02, days 3, turns 2"
    expect void(turns[1]).status() == 201
    expect progress_of("a") == "counting from 2027-03-02, days 3, turns 1"
  })
}
