// What the scenes share. They run the real server on a simulated network, disk and clock, starting
// on 2027-03-01 just after 09:00 UTC.
import json
import tasks
import time { Date }
import server/scenarios { Reply, TestClient, as_user, day, move_clock }
import ./main
import ./model { Degrees }

pub const token_settings: List<Text> = [
  "SUPERVISOR_TOKENS=sue:[REDACTED]sue,sam:[REDACTED]sam",
  "WORKER_TOKENS=wes:[REDACTED]wes",
  "AUDITOR_TOKENS=ada:[REDACTED]ada",
]

pub fn with_server(scene: fn()) { scenarios.run(main.main, settings: token_settings, scene) }

pub fn signed_in(name: Str) -> TestClient {
  as_user(name).with_header("authorization", "Bearer [REDACTED]{name}")
}

pub fn supervisor() -> TestClient { signed_in("sue") }
pub fn worker() -> TestClient { signed_in("wes") }
pub fn auditor() -> TestClient { signed_in("ada") }

// Returns a refusal's status and code, as in "409 name_taken".
pub fn refusal(reply: Reply) -> Text { "{reply.status()} {reply.text_at("error")}" }

// Expects that a write was saved, and returns its entry.
pub fn entry_of(reply: Reply) -> Int {
  expect reply.status() == 201
  reply.int_at("entry")
}

// Whether the reply refuses a change for leaving that windrow short at that entry.
pub fn is_short_at(reply: Reply, name: Str, entry: Int) -> Bool {
  if reply.status() != 409 or reply.text_at("error") != "not_enough_mass" { return false }
  message = reply.text_at("message")
  message.contains(" {name} ") and message.ends_with(" entry {entry}")
}

pub fn open_windrow(name: Str) {
  expect worker().post("/windrows", json.object().put("name", name).finish()).status() == 201
}

pub fn add_batch(name: Str, kg: Int) -> Reply {
  body = json.object().put("kg", kg).put("material", "leaves").finish()
  worker().post("/windrows/{name}/batches", body)
}

pub fn add_loss(name: Str, kg: Int) -> Reply {
  body = json.object().put("kg", kg).put("reason", "screening").finish()
  worker().post("/windrows/{name}/losses", body)
}

// Opens a windrow with one batch in it, and returns that batch's entry.
pub fn build_windrow(name: Str, kg: Int) -> Int {
  open_windrow(name)
  add_batch(name, kg).int_at("entry")
}

pub fn available(name: Str) -> Int { auditor().get("/windrows/{name}").int_at("kg.available") }

pub fn add_reading(name: Str, celsius: Str) -> Reply {
  worker().post("/windrows/{name}/readings", "\{\"celsius\":{celsius}}")
}

pub fn add_turn(name: Str) -> Reply { worker().post("/windrows/{name}/turns", `{}`) }

pub fn set_policy(days: Int, turns: Int, celsius: Degrees = 55) {
  body = json.object().put("celsius", celsius).put("days", days).put("turns", turns).finish()
  expect supervisor().post("/policy", body).status() == 201
}

pub fn next_day() { move_clock(day) }

pub fn sanitation_of(name: Str) -> Text { auditor().get("/windrows/{name}").json_at("sanitation") }

// Takes the windrows through two whole days at 60 degrees, with one turn.
pub fn sanitize(names: [Str]) {
  next_day()
  for name in names {
    expect add_reading(name, "60").status() == 201 and add_turn(name).status() == 201
  }

  next_day()
  for name in names { expect add_reading(name, "60").status() == 201 }
  next_day()
}

// Starts with a policy that `sanitize` just meets.
pub fn with_policy(scene: fn()) {
  with_server(() => {
    set_policy(days: 2, turns: 1)
    scene()
  })
}

// Builds each windrow with that many kilograms, and goes on to 4 March, when they're all sanitized.
// The scene gets the entries of their batches.
pub fn with_sanitized(windrows: [(Str, Int)], scene: fn(List<Int>)) {
  with_policy(() => {
    batches = windrows.map(((name, kg)) => build_windrow(name, kg))
    sanitize(windrows.map(((name, _)) => name))
    scene(batches)
  })
}

// The entries of a windrow's records, each in the order logged.
pub data Heated { batches: List<Int>, readings: List<Int>, turns: List<Int> }

// Opens a windrow with these batches on 1 March, and goes on to 5 March. It's read at 60 degrees on
// the three days between, and turned as often as `turns` says.
pub fn heat_for_three_days(name: Str, turns: [Int; 3], batch_kgs: [Int] = [100]) -> Heated {
  open_windrow(name)
  batches = batch_kgs.map(kg => entry_of(add_batch(name, kg)))
  var heated = Heated { batches, readings: [], turns: [] }
  next_day()
  for count in turns {
    heated.readings.push(entry_of(add_reading(name, "60")))
    for _ in 0..count { heated.turns.push(entry_of(add_turn(name))) }
    next_day()
  }

  heated
}

// Returns how far a windrow has got, as in "counting from 2027-03-02, days 3, turns 1".
pub fn progress_of(name: Str) -> Text {
  shown = auditor().get("/windrows/{name}")
  (state, first_day) = (shown.text_at("sanitation.state"), shown.text_at("sanitation.first_day"))
  (days, turns) = (shown.int_at("sanitation.days"), shown.int_at("sanitation.turns"))
  "{state} from {first_day}, days {days}, turns {turns}"
}

pub fn release(name: Str, kg: Int, client: TestClient = supervisor()) -> Reply {
  body = json.object().put("kg", kg).put("destination", "farm").finish()
  client.post("/windrows/{name}/releases", body)
}

pub fn send_recall(entry: Int, client: TestClient = supervisor()) -> Reply {
  client.post("/releases/{entry}/recalls", `{"reason":"glass"}`)
}

pub fn cancel_recall(entry: Int, client: TestClient = supervisor()) -> Reply {
  client.post("/releases/{entry}/recall-cancellations", `{"reason":"wrong number"}`)
}

// Has two supervisors send the same request at once, and returns their replies by status.
pub fn race(send: fn(TestClient) -> Reply) -> List<Reply> {
  supervisors = [signed_in("sue"), signed_in("sam")]
  simulate(only: [], () => tasks.map_index(2, i => send(supervisors[i])))
    .sorted_by(reply => reply.status())
}

pub fn merge(from: Str, into: Str) -> Reply {
  worker().post("/windrows/{into}/merges", json.object().put("from", from).finish())
}

pub fn reweigh(entry: Int, kg: Int) -> Reply {
  body = json.object().put("kg", kg).put("reason", "typo").finish()
  supervisor().post("/history/{entry}/corrections", body)
}

pub fn void(entry: Int) -> Reply {
  supervisor().post("/history/{entry}/corrections", `{"void":true,"reason":"wrong windrow"}`)
}

pub fn send_restoration(entry: Int, client: TestClient = supervisor()) -> Reply {
  client.post("/history/{entry}/restorations", `{"reason":"wrong number"}`)
}

pub fn set_celsius(entry: Int, celsius: Degrees) -> Reply {
  body = json.object().put("celsius", celsius).put("reason", "misread").finish()
  supervisor().post("/history/{entry}/corrections", body)
}

// The entries that scenes refer to in "north". `batch` is the first of its `batches`.
pub data North { batch: Int, batches: List<Int>, reading_of_3_march: Int, turn_of_4_march: Int }

// Goes on to 7 March, under a policy of 55 degrees, 3 days and 2 turns. "north" got these batches
// on 1 March, and has a run from 2 to 4 March with turns on its first and last days.
fn set_up_north(batch_kgs: [Int] = [100]) -> North {
  set_policy(days: 3, turns: 2)
  heated = heat_for_three_days("north", turns: [1, 0, 1], batch_kgs)
  move_clock(2 * day)
  North {
    batch: heated.batches[0],
    batches: heated.batches,
    reading_of_3_march: heated.readings[1],
    turn_of_4_march: heated.turns[1],
  }
}

// "north" has also just released 40 kg, and the scene gets that entry too.
pub fn with_release(batch_kgs: [Int] = [100], scene: fn(North, Int)) {
  with_server(() => {
    north = set_up_north(batch_kgs)
    scene(north, entry_of(release("north", 40)))
  })
}

// "south" has also had a batch of 100 kg since 5 March, and the scene gets that entry too.
pub fn with_north_and_south(scene: fn(North, Int)) {
  with_server(() => {
    north = set_up_north()
    open_windrow("south")
    scene(north, enter_batch("south", of_march: 5, kg: 100))
  })
}

// Returns a day of March 2027, as in "2027-03-05". Days past either end run into other months.
pub fn march(number: Int) -> Text {
  "{Date.of(2027, 3, 1)?.plus_days(number - 1) else panic("that's a date")}"
}

// Sends a record for a day of March. `kind` is the end of its route, such as "batches".
pub fn send_dated(
  name: Str,
  kind: Str,
  of_march: Int,
  take body: json.Writer,
  client: TestClient = supervisor(),
) -> Reply {
  client.post("/windrows/{name}/{kind}", body.put("day", march(of_march)).finish())
}

pub fn merge_on(of_march: Int, from: Str, into: Str, client: TestClient = supervisor()) -> Reply {
  send_dated(into, "merges", of_march, json.object().put("from", from), client)
}

// Has a supervisor enter a record for a day of March, and returns its entry.
fn enter_late(name: Str, kind: Str, of_march: Int, take body: json.Writer) -> Int {
  entry_of(send_dated(name, kind, of_march, body))
}

pub fn enter_batch(name: Str, of_march: Int, kg: Int = 10) -> Int {
  enter_late(name, "batches", of_march, json.object().put("kg", kg).put("material", "manure"))
}

pub fn enter_loss(name: Str, of_march: Int, kg: Int) -> Int {
  enter_late(name, "losses", of_march, json.object().put("kg", kg).put("reason", "screening"))
}

pub fn enter_reading(name: Str, of_march: Int, celsius: Degrees) -> Int {
  enter_late(name, "readings", of_march, json.object().put("celsius", celsius))
}

pub fn enter_turn(name: Str, of_march: Int) -> Int {
  enter_late(name, "turns", of_march, json.object())
}

// Enters 60 degrees for 2 to 4 March, and turns for the first and last of those days.
pub fn enter_run(name: Str) {
  for of_march in 2..=4 { _ = enter_reading(name, of_march, celsius: 60) }
  for of_march in [2, 4] { _ = enter_turn(name, of_march) }
}

// Returns "sound", or else the release's doubt as JSON.
pub fn standing_of(entry: Int) -> Text {
  shown = auditor().get("/releases/{entry}")
  if shown.text_at("standing") == "in_doubt" { return shown.json_at("doubt") }
  expect not shown.contains("doubt")
  shown.text_at("standing")
}

// Returns the entries of the items on a page.
pub fn entries_in(page: Reply, list: Str) -> List<Int> {
  List.filled_by(page.int_at("{list}.size"), i => page.int_at("{list}.{i}.entry"))
}

pub fn releases_with(filter: Str) -> List<Int> {
  entries_in(auditor().get("/releases?{filter}"), "releases")
}

pub fn batches_in(released: Int) -> List<Int> {
  entries_in(auditor().get("/releases/{released}/batches"), "batches")
}

pub fn now_in(batch: Int) -> Text? {
  shown = auditor().get("/batches/{batch}")
  expect shown.status() == 200
  if shown.contains("now_in") { shown.text_at("now_in") } else { none }
}
