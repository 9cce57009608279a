// Tries the built server with a windrow of many batches.
import exec
import json
import settings
import tasks
import web
import ./harness { available, client, save, start }

const wordy_batches = 140_000  // Two copies of their text are more than a request's memory.

// Nothing limits a windrow's batches, so they mustn't keep it from being judged.
fn release_after_many_batches(api: web.Client) {
  _ = save(api, "/windrows", `{"name":"wordy"}`)
  batch =
    json.object().put("kg", 1).put("material", "a".repeat(1000)).put("day", "2020-01-01").finish()
  _ = tasks.map_index(
    wordy_batches,
    max_tasks: 64,
    _ => save(api, "/windrows/wordy/batches", batch),
  )
  _ = save(api, "/windrows/wordy/turns", `{"day":"2020-01-02"}`)
  for day in 2..=16 {
    reading = json.object().put("celsius", 60).put("day", "2020-01-{day.zero_pad(2)}")
    _ = save(api, "/windrows/wordy/readings", reading.finish())
  }

  released = save(api, "/windrows/wordy/releases", `{"kg":1,"destination":"farm"}`)
  _ = save(
    api,
    "/releases/{released}/recalls",
    json.object().put("reason", "a".repeat(1000)).finish(),
  )
  held = api.get("/releases/{released}/batches?limit=200").json()
  if held.at("batches").items().count() != 200 { panic("a release has lost its batches") }
  if available(api, "wordy") != wordy_batches - 1 { panic("a batch is lost") }
}

fn main() {
  api = client(settings.url("URL") else panic("URL isn't set"), "sue")
  var server = start()
  _ = save(api, "/policy", `{"celsius":55,"days":15,"turns":1}`)
  release_after_many_batches(api)

  // All of that is really on the disk.
  _ = exec.stop(server, :kill, 0s)
  server = start()
  recalled = api.get("/releases?standing=sound&recalled=true").json()
  if recalled.at("releases").items().count() != 1 { panic("the recall is lost") }
  if exec.stop(server, :term, 10s) is not :exited(0) { panic("the server didn't stop cleanly") }
}
