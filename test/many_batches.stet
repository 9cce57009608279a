// Tries the built server with a windrow of many batches.
import exec
import json
import settings
import tasks
import web
import ./harness { available, client, save, start, stop }

const wordy_batches = 140_000  // Two copies of their text are more than a request's memory.

fn sanitize(api: web.Client, name: Str) {
  _ = save(api, "/windrows/{name}/turns", `{"day":"2020-01-02"}`)
  for day in 2..=16 {
    reading = json.object().put("celsius", 60).put("day", "2020-01-{day.zero_pad(2)}")
    _ = save(api, "/windrows/{name}/readings", reading.finish())
  }
}

// Returns the first batch's entry.
fn fill_with_batches(api: web.Client) -> Int {
  _ = save(api, "/windrows", `{"name":"wordy"}`)
  batch =
    json.object().put("kg", 1).put("material", "a".repeat(1000)).put("day", "2020-01-01").finish()
  entries =
    tasks.map_index(wordy_batches, max_tasks: 64, _ => save(api, "/windrows/wordy/batches", batch))
  entries.min() else panic("there are batches")
}

// A strike has to look at the balance after every later batch.
fn merge_late_and_take_back(api: web.Client, first_batch: Int) {
  _ = save(api, "/windrows", `{"name":"small"}`)
  _ = save(api, "/windrows/small/batches", `{"kg":1,"material":"leaves","day":"2020-01-01"}`)
  sanitize(api, "small")
  released = save(api, "/windrows/small/releases", `{"kg":1,"destination":"farm"}`)
  merge = save(api, "/windrows/small/merges", `{"from":"wordy","day":"2020-01-20"}`)
  held = api.get("/releases/{released}/batches?limit=200").json()
  if held.at("batches").items().count() != 200 { panic("a late merge has lost its batches") }

  for entry in [first_batch, merge] {
    _ = save(api, "/history/{entry}/corrections", `{"void":true,"reason":"wrong number"}`)
  }

  _ = save(api, "/history/{first_batch}/restorations", `{"reason":"wrong number"}`)
}

// Nothing limits a windrow's batches, so they mustn't keep it from being judged.
fn release_after_many_batches(api: web.Client) {
  sanitize(api, "wordy")
  released = save(api, "/windrows/wordy/releases", `{"kg":1,"destination":"farm"}`)
  _ = save(
    api,
    "/releases/{released}/recalls",
    json.object().put("reason", "a".repeat(1000)).finish(),
  )
  held = api.get("/releases/{released}/batches?limit=200").json()
  if held.at("batches").items().count() != 200 { panic("a release has lost its batches") }
  if available(api, "wordy") != wordy_batches - 1 { panic("a batch is lost") }
}

fn main() {
  api = client(settings.url("URL") else panic("URL isn't set"), "sue")
  var server = start()
  _ = save(api, "/policy", `{"celsius":55,"days":15,"turns":1}`)
  merge_late_and_take_back(api, first_batch: fill_with_batches(api))
  release_after_many_batches(api)

  // All of that is really on the disk.
  _ = exec.stop(server, :kill, 0s)
  server = start()
  recalled = api.get("/releases?standing=sound&recalled=true").json()
  if recalled.at("releases").items().count() != 1 { panic("the recall is lost") }
  stop(server)
}
