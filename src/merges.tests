import tasks
import server/scenarios
import ./scenes {
  add_batch, add_loss, add_reading, add_turn, auditor, available, batches_in, enter_batch,
  enter_loss, enter_reading, enter_turn, merge, merge_on, now_in, open_windrow, progress_of,
  refusal, release, releases_with, sanitation_of, sanitize, send_restoration, standing_of,
  supervisor, void, with_north_and_south, with_sanitized, worker,
}

test "a merge starts the count over, and carries only what's left of each part" with scenarios {
  with_sanitized([("a", 100), ("b", 50)], _ => {
    expect release("a", 10).status() == 201 and release("b", 20).status() == 201
    expect add_loss("b", 5).status() == 201
    expect merge(from: "b", into: "a").json_at("fact") == `{"type":"merge","from":"b","kg":25}`
    expect refusal(release("a", 1)) == "409 not_sanitized"

    sanitize(["a"])
    expect refusal(release("a", 116)) == "409 not_enough_mass"
    expect release("a", 115).status() == 201
  })
}

test "a windrow that was merged away takes nothing more, and says where it went" with scenarios {
  with_sanitized([("a", 100), ("b", 50)], _ => {
    _ = merge(from: "b", into: "a")
    for reply in [
      release("b", 1),
      add_batch("b", 1),
      add_loss("b", 1),
      add_reading("b", "60"),
      merge(from: "b", into: "a"),
      merge(from: "a", into: "b"),
    ] {
      expect refusal(reply) == "409 merged_away"
    }

    shown = auditor().get("/windrows/b")
    expect shown.text_at("merged_into") == "a" and sanitation_of("b") == `{"state":"no_material"}`
    expect shown.json_at("kg")
      == `{"input":50,"merged_in":0,"lost":0,"released":0,"merged_out":50,"available":0}`
    expect auditor().get("/windrows/b/history").contains(`"type":"merge"`)
  })
}

test "a merge takes two windrows that exist" with scenarios {
  with_sanitized([("a", 100), ("b", 50)], _ => {
    expect refusal(merge(from: "a", into: "a")) == "400 same_windrow"
    expect merge(from: "a", into: "c").status() == 404
      and merge(from: "c", into: "a").status() == 404
    expect available("a") == 100
  })
}

test "a release and opposite merges at the same time count each kilogram once" with scenarios {
  with_sanitized([("a", 100), ("b", 50)], _ => {
    statuses = simulate(only: [], () => tasks.map_index(3, i => match i {
      0 => release("b", 50).status()
      1 => merge(from: "b", into: "a").status()
      else => merge(from: "a", into: "b").status()
    }))

    expect statuses[1..].sorted() == [201, 409]
    expect available("a") + available("b") == if statuses[0] == 201 { 100 } else { 150 }
  })
}

test "a merge that's logged late puts a release in doubt, and is traced to it" with scenarios {
  with_north_and_south((north, south_batch) => {
    released = release("north", 40).int_at("entry")
    expect refusal(merge_on(6, from: "south", into: "north", client: worker())) == "403 not_allowed"
    expect refusal(merge_on(8, from: "south", into: "north")) == "400 bad_day"
    expect refusal(merge_on(4, from: "south", into: "north")) == "409 source_in_use"

    merged = merge_on(6, from: "south", into: "north")
    expect merged.status() == 201 and merged.text_at("day") == "2027-03-06"
    expect available("north") == 160 and refusal(release("north", 1)) == "409 not_sanitized"
    expect standing_of(released) == `{"cause":"material_added","day":"2027-03-06"}`
    expect batches_in(released) == [north.batch, south_batch]
    expect releases_with("batch={south_batch}") == [released]

    expect void(merged.int_at("entry")).status() == 201
    expect standing_of(released) == "sound" and batches_in(released) == [north.batch]
    expect merge_on(7, from: "south", into: "north", client: each(supervisor(), worker())).status()
      == 201
    expect standing_of(released) == "sound" and batches_in(released) == [north.batch]
    expect releases_with("batch={south_batch}") == []
  })
}

test "a merge isn't dated before its source's cool reading, in any order" with scenarios {
  with_north_and_south((_, _) => {
    cool = enter_reading("south", of_march: 6, celsius: 20)
    refused = merge_on(5, from: "south", into: "north")
    expect refusal(refused) == "409 source_in_use" and refused.contains("entry {cool} ")

    _ = void(cool)
    merged = merge_on(5, from: "south", into: "north")
    expect merged.status() == 201 and refusal(send_restoration(cool)) == "409 merged_away"
    expect void(merged.int_at("entry")).status() == 201 and send_restoration(cool).status() == 201
    expect refusal(send_restoration(merged.int_at("entry"))) == "409 source_in_use"
  })
}

test "a late merge brings its source's last pile, and what was merged into that" with scenarios {
  with_north_and_south((north, south_batch) => {
    released = release("north", 40).int_at("entry")
    open_windrow("east")
    gone = enter_batch("east", of_march: 1, kg: 5)
    _ = enter_loss("east", of_march: 2, kg: 5)
    expect merge_on(6, from: "south", into: "east").status() == 201
    expect refusal(merge_on(5, from: "east", into: "north")) == "409 source_in_use"
    expect merge_on(6, from: "east", into: "north").status() == 201

    expect batches_in(released) == [north.batch, south_batch] and now_in(south_batch) == "north"
    expect releases_with("batch={south_batch}") == [released]
    expect releases_with("batch={gone}") == []
  })
}

test "a late merge discards the readings and turns that were logged before it" with scenarios {
  with_north_and_south((_, _) => {
    released = release("north", 40).int_at("entry")
    open_windrow("east")
    expect merge_on(1, from: "east", into: "north").status() == 201
    expect standing_of(released) == `{"cause":"readings_discarded","day":"2027-03-02"}`
    for of_march in 2..=4 {
      _ = enter_reading("north", of_march, celsius: 60)
      _ = enter_turn("north", of_march)
    }

    expect standing_of(released) == "sound"
    expect progress_of("north") == "sanitized from 2027-03-02, days 3, turns 3"
  })
}

test "of a late merge and a reading in its source at the same time, just one is saved"
    with scenarios {
  with_north_and_south((_, _) => {
    statuses = simulate(only: [], () => tasks.map_index(2, i => {
      if i == 0 {
        merge_on(6, from: "south", into: "north").status()
      } else {
        add_reading("south", "20").status()
      }
    }))

    expect statuses.sorted() == [201, 409]
  })
}

test "a later turn doesn't block a late merge, and nor does a reading for its own day"
    with scenarios {
  with_north_and_south((_, _) => {
    expect add_turn("south").status() == 201
    _ = enter_reading("south", of_march: 5, celsius: 20)
    expect merge_on(5, from: "south", into: "north").status() == 201
    expect available("north") == 200 and progress_of("north").starts_with("counting ")
  })
}
