import server/scenarios
import ./scenes {
  add_batch, auditor, build_windrow, enter_batch, enter_reading, enter_run, enter_turn, entries_in,
  merge, next_day, refusal, release, releases_with, set_celsius, set_policy, standing_of, void,
  with_release,
}

test "a release stays sound through a new policy, later material and passing days" with scenarios {
  with_release((_, released) => {
    shown = `{"entry":9,"windrow":"north","day":"2027-03-07","kg":40,"destination":"farm","evidence":{"policy":{"celsius":55.0,"days":3,"turns":2},"first_day":"2027-03-02","days":3,"turns":2},"standing":"sound"}`
    expect auditor().get("/releases/{released}").body == shown

    set_policy(days: 3, turns: 2, celsius: 65)
    expect add_batch("north", 10).status() == 201
    expect standing_of(released) == "sound"
    next_day()
    _ = build_windrow("south", 10)
    expect merge(from: "south", into: "north").status() == 201
    expect auditor().get("/releases").json_at("releases") == "[{shown}]"
  })
}

test "corrections put a release in doubt, and any run makes it sound again" with scenarios {
  with_release((north, released) => {
    evidence = auditor().get("/releases/{released}").json_at("evidence")
    _ = set_celsius(north.reading_of_3_march, 45)
    expect standing_of(released) == `{"cause":"cool_day","day":"2027-03-03"}`
    expect auditor().get("/releases/{released}").json_at("evidence") == evidence

    _ = void(north.reading_of_3_march)
    expect standing_of(released) == `{"cause":"no_readings","day":"2027-03-03"}`
    _ = enter_reading("north", of_march: 3, celsius: 58)
    expect standing_of(released) == "sound"

    _ = void(north.turn_of_4_march)
    expect standing_of(released) == `{"cause":"too_few_turns"}`
    _ = enter_reading("north", of_march: 5, celsius: 60)
    _ = enter_turn("north", of_march: 5)
    expect standing_of(released) == "sound"
    expect auditor().get("/releases/{released}").json_at("evidence") == evidence
  })
}

test "a batch that's entered late puts a release in doubt" with scenarios {
  with_release((_, released) => {
    _ = enter_batch("north", of_march: 1)
    expect standing_of(released) == `{"cause":"readings_discarded","day":"2027-03-02"}`
    enter_run("north")
    expect standing_of(released) == "sound"

    _ = enter_batch("north", of_march: 6)
    expect standing_of(released) == `{"cause":"material_added","day":"2027-03-06"}`
  })
}

test "added material comes before other causes, with its latest day before the release's"
    with scenarios {
  with_release((north, released) => {
    _ = (set_celsius(north.reading_of_3_march, 45), enter_batch("north", of_march: 2))
    expect standing_of(released) == `{"cause":"material_added","day":"2027-03-02"}`
    for day in [7, 5, 3] { _ = enter_batch("north", day) }
    expect standing_of(released) == `{"cause":"material_added","day":"2027-03-05"}`
  })
}

test "each release is judged by its own policy, and filtered before paging" with scenarios {
  with_release((north, first) => {
    var later = List<Int>()
    for turns in [1, 2, 1] {
      set_policy(days: 3, turns)
      later.push(release("north", 1).int_at("entry"))
    }

    _ = void(north.turn_of_4_march)
    expect releases_with("") == [first] + later
    expect releases_with("standing=sound") == [later[0], later[2]]

    page = auditor().get("/releases?standing=in_doubt&limit=1")
    expect entries_in(page, "releases") == [first]
    rest = auditor().get("/releases?standing=in_doubt&limit=1&from={page.text_at("next")}")
    expect entries_in(rest, "releases") == [later[1]] and not rest.contains("next")
  })
}

test "only a release has a standing, and only a standing filters by one" with scenarios {
  with_release((north, _) => {
    for entry in [north.batch, 1, 0, -1, 9999] {
      expect refusal(auditor().get("/releases/{entry}")) == "404 not_found"
    }

    for value in ["bad", "Sound", ""] {
      expect auditor().get("/releases?standing={value}").status() == 400
    }
  })
}
