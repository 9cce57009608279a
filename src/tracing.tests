import server/scenarios
import ./scenes {
  add_batch, add_loss, add_reading, add_turn, auditor, batches_in, build_windrow, enter_batch,
  enter_run, entries_in, entry_of, merge, next_day, now_in, open_windrow, refusal, release,
  releases_with, reweigh, send_recall, set_celsius, standing_of, void, with_north_and_south,
  with_release,
}

fn releases_of(batch: Int) -> List<Int> { releases_with("batch={batch}") }

// Reads and turns the pile on the next three days, and releases 10 kg on the fourth.
fn heat_and_release(name: Str) -> Int {
  for _ in 0..3 {
    next_day()
    _ = (add_reading(name, "60"), add_turn(name))
  }

  next_day()
  release(name, 10).int_at("entry")
}

test "a release holds the batches that were in its pile, and none that came later" with scenarios {
  with_release((north, released) => {
    expect reweigh(north.batch, 90).status() == 201
    shown = `{"entry":3,"windrow":"north","day":"2027-03-01","kg":90,"material":"leaves","now_in":"north"}`
    expect auditor().get("/batches/{north.batch}").body == shown

    later = add_batch("north", 10).int_at("entry")
    expect auditor().get("/releases/{released}/batches").json_at("batches") == "[{shown}]"
    expect releases_of(north.batch) == [released]
    expect auditor().get("/releases?batch={later}").body == `{"releases":[]}`
  })
}

test "a release holds a batch that's entered late for an earlier day" with scenarios {
  with_release((north, released) => {
    held = [north.batch, enter_batch("north", of_march: 1), enter_batch("north", of_march: 6)]
    for entry in held { expect releases_of(entry) == [released] }
    expect releases_of(enter_batch("north", of_march: 7)) == []
    expect batches_in(released) == held
  })
}

test "a batch is followed through a chain of merges" with scenarios {
  with_release((north, first) => {
    south_batch = build_windrow("south", 50)
    open_windrow("east")
    _ = (merge(from: "north", into: "south"), merge(from: "south", into: "east"))
    second = heat_and_release("east")
    expect releases_of(north.batch) == [first, second] and releases_of(south_batch) == [second]
    expect auditor().get("/batches/{north.batch}").text_at("windrow") == "north"
    expect now_in(north.batch) == "east"
    expect batches_in(first) == [north.batch] and batches_in(second) == [north.batch, south_batch]

    _ = set_celsius(north.reading_of_3_march, 45)
    expect standing_of(first) == `{"cause":"cool_day","day":"2027-03-03"}`
    expect standing_of(second) == "sound"
    expect send_recall(first).status() == 201
    expect releases_with("batch={north.batch}&standing=sound&limit=1") == [second]
    expect releases_with("batch={north.batch}&standing=in_doubt&recalled=true") == [first]
    expect releases_with("batch={south_batch}&recalled=true") == []
  })
}

test "a batch begins a new pile only at exactly 0 kg, as corrected" with scenarios {
  with_release((north, first) => {
    loss = add_loss("north", 60).int_at("entry")
    expect now_in(north.batch) is none
    new_batch = add_batch("north", 50).int_at("entry")
    second = heat_and_release("north")
    expect releases_of(north.batch) == [first] and releases_of(new_batch) == [second]
    expect now_in(north.batch) is none and batches_in(second) == [new_batch]

    expect reweigh(loss, 59).status() == 201  // This leaves 1 kg.
    expect releases_of(north.batch) == [first, second] and now_in(north.batch) == "north"
    expect batches_in(second) == [north.batch, new_batch]
  })
}

test "a merge brings its source's last pile, unless the source had nothing left" with scenarios {
  with_release((north, first) => {
    _ = add_loss("north", 60)
    last_batch = add_batch("north", 5).int_at("entry")
    loss = add_loss("north", 5).int_at("entry")
    south_batch = build_windrow("south", 50)
    _ = merge(from: "north", into: "south")
    second = heat_and_release("south")
    expect releases_of(last_batch) == [] and now_in(last_batch) is none
    expect releases_of(south_batch) == [second] and batches_in(second) == [south_batch]

    expect reweigh(loss, 4).status() == 201
    expect releases_of(last_batch) == [second] and now_in(last_batch) == "south"
    expect releases_of(north.batch) == [first] and now_in(north.batch) is none
    expect batches_in(second) == [last_batch, south_batch]
  })
}

test "a merge that's struck out carries nothing, and its source can go elsewhere" with scenarios {
  with_release((north, _) => {
    for name in ["south", "east"] { open_windrow(name) }
    expect void(merge(from: "north", into: "south").int_at("entry")).status() == 201
    expect now_in(north.batch) == "north"
    expect merge(from: "north", into: "east").status() == 201
    expect now_in(north.batch) == "east"
  })
}

test "an entry that isn't a batch, or is struck out, never reads as having gone nowhere"
    with scenarios {
  with_release((north, released) => {
    struck = enter_batch("north", of_march: 1)
    expect void(struck).status() == 201 and batches_in(released) == [north.batch]
    for entry in [struck, released, 1, 9999] {
      expect refusal(auditor().get("/batches/{entry}")) == "404 not_found"
      expect refusal(auditor().get("/releases?batch={entry}")) == "404 not_found"
    }

    for value in ["", "A", "3.0", "3,10"] {
      expect auditor().get("/releases?batch={value}").status() == 400
    }
  })
}

test "a release's batches come in pages, lowest entry first" with scenarios {
  with_release((north, _) => {
    (second, third) = (build_windrow("south", 5), add_batch("north", 5).int_at("entry"))
    _ = (build_windrow("east", 5), merge(from: "north", into: "south"))
    path = "/releases/{heat_and_release("south")}/batches?limit=2"
    page = auditor().get(path)
    expect entries_in(page, "batches") == [north.batch, second]
    rest = auditor().get("{path}&from={page.text_at("next")}")
    expect entries_in(rest, "batches") == [third] and not rest.contains("next")

    for entry in [north.batch, 9999] {
      expect refusal(auditor().get("/releases/{entry}/batches")) == "404 not_found"
    }
  })
}

test "a late batch that arrives at 0 kg begins a new pile, whatever its day" with scenarios {
  with_north_and_south((north, _) => {
    expect add_loss("north", 100).status() == 201
    late = enter_batch("north", of_march: 1, kg: 200)
    enter_run("north")
    released = entry_of(release("north", 50))
    expect standing_of(released) == "sound" and batches_in(released) == [late]
    expect now_in(north.batch) is none and releases_of(north.batch) == []
  })
}
