import tasks
import server/scenarios
import ./scenes {
  add_batch, add_loss, add_reading, auditor, available, build_windrow, merge, refusal, release,
  sanitation_of, sanitize, set_policy, with_server,
}

fn with_two_sanitized_piles(scene: fn()) {
  with_server(() => {
    set_policy(days: 2, turns: 1)
    _ = (build_windrow("a", 100), build_windrow("b", 50))
    sanitize(["a", "b"])
    scene()
  })
}

test "a merge starts the count over, and carries only what's left of each part" with scenarios {
  with_two_sanitized_piles(() => {
    expect release("a", 10).status() == 201 and release("b", 20).status() == 201
    expect add_loss("b", 5).status() == 201
    expect merge(from: "b", into: "a").json_at("fact") == `{"type":"merge","from":"b","kg":25}`
    expect refusal(release("a", 1)) == "409 not_sanitized"

    sanitize(["a"])
    expect refusal(release("a", 116)) == "409 not_enough_mass"
    expect release("a", 115).status() == 201
  })
}

test "a windrow that was merged away takes nothing more, and says where it went" with scenarios {
  with_two_sanitized_piles(() => {
    _ = merge(from: "b", into: "a")
    for reply in [
      release("b", 1),
      add_batch("b", 1),
      add_loss("b", 1),
      add_reading("b", "60"),
      merge(from: "b", into: "a"),
      merge(from: "a", into: "b"),
    ] {
      expect refusal(reply) == "409 merged_away"
    }

    shown = auditor().get("/windrows/b")
    expect shown.text_at("merged_into") == "a" and sanitation_of("b") == `{"state":"no_material"}`
    expect shown.json_at("kg")
      == `{"input":50,"merged_in":0,"lost":0,"released":0,"merged_out":50,"available":0}`
    expect auditor().get("/windrows/b/history").contains(`"type":"merge"`)
  })
}

test "a merge takes two windrows that exist" with scenarios {
  with_two_sanitized_piles(() => {
    expect refusal(merge(from: "a", into: "a")) == "400 same_windrow"
    expect merge(from: "a", into: "c").status() == 404
      and merge(from: "c", into: "a").status() == 404
    expect available("a") == 100
  })
}

test "a release and opposite merges at the same time count each kilogram once" with scenarios {
  with_two_sanitized_piles(() => {
    statuses = simulate(only: [], () => tasks.map_index(3, i => match i {
      0 => release("b", 50).status()
      1 => merge(from: "b", into: "a").status()
      else => merge(from: "a", into: "b").status()
    }))

    expect statuses[1..].sorted() == [201, 409]
    expect available("a") + available("b") == if statuses[0] == 201 { 100 } else { 150 }
  })
}
