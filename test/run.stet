// Tries the built server on real sockets and files, with a windrow that's full, one of many batches
// and a long chain of merges. It runs in an empty folder, with the program's path in PROGRAM and
// its address in URL.
import exec
import json
import settings
import tasks
import time { Date }
import web

const max_records = 100_000
const wordy_batches = 140_000  // Two copies of their text are more than a request's memory.
const chain_length = 2000

// Starts the server, and waits until it says that it's ready.
fn start() -> exec.Child {
  program = settings.program("PROGRAM") else panic("PROGRAM isn't set")
  options = exec.Start {
    output: :pipe,
    error: :discard,
    overrides: exec.any_environment(),
    settings: [
      exec.EnvVar { name: "SUPERVISOR_TOKENS", value: "sue:token-that-belongs-to-sue" },
      exec.EnvVar { name: "WORKER_TOKENS", value: "wes:token-that-belongs-to-wes" },
    ],
  }

  :started(server) = exec.start(program, options) else panic("the server didn't start")
  if Exec.stream(server, :output)?.next() is none { panic("the server didn't start") }
  server
}

fn client(url: Url, name: Str) -> web.Client {
  web.Client {
    site: web.site(url),
    auth: web.bearer_from_secret("token-that-belongs-to-{name}", url),
  }
}

fn post(api: web.Client, path: Url, body: Str) -> web.Response {
  call = web.Request { method: "POST", body: :bytes("application/json", body.bytes) }
  :response(response) = api.send(path, call) else panic("the server didn't answer")
  response
}

// Returns the number of the new entry.
fn save(api: web.Client, path: Url, body: Str) -> Int {
  response = post(api, path, body)
  if response.status != 201 { panic("a write got {response.status}") }
  response.json().at("entry").int()
}

fn available(api: web.Client, name: Str) -> Int {
  api.get("/windrows/{name}").json().at("kg").at("available").int()
}

// Spreads the readings over every day since 2000, with the only turn at the end, so that judging
// has the most to do.
fn fill_windrow(api: web.Client) {
  first = Date.of(2000, 1, 1) else panic("that's a date")
  days = time.days_between(first, time.date(Clock.now()))
  _ = save(api, "/windrows", `{"name":"full"}`)
  batch = json.object().put("kg", 1_000_000_000).put("material", "a".repeat(1000)).put("day", first)
  _ = save(api, "/windrows/full/batches", batch.finish())

  yesterday = Date.from_day_number(first.day_number() + days - 1)
  _ = save(api, "/windrows/full/turns", json.object().put("day", yesterday).finish())
  _ = tasks.map_index(max_records - 2, max_tasks: 64, i => {
    day = Date.from_day_number(first.day_number() + i % days)
    save(api, "/windrows/full/readings", json.object().put("celsius", 60).put("day", day).finish())
  })
}

fn add_to_full_windrow(api: web.Client, worker: web.Client) {
  // Midnight may come between two of these, but then not between the other two.
  replies = [1, 2, 3].map(_ => post(worker, "/windrows/full/readings", `{"celsius":40}`))
  if replies[0].status != 201 { panic("a cool reading is held back") }
  refused = replies.first_where(reply => reply.status != 201) else panic("the windrow isn't full")
  if refused.json().at("error").text() != "windrow_full" { panic("the windrow isn't full") }
  _ = save(api, "/windrows/full/readings", `{"celsius":40}`)
  _ = save(worker, "/windrows/full/turns", `{}`)
  _ = save(worker, "/windrows/full/losses", `{"kg":1,"reason":"water"}`)
}

fn release_all_at_once(api: web.Client) {
  body = `{"kg":300000000,"destination":"farm"}`
  statuses = tasks.map_index(8, _ => post(api, "/windrows/full/releases", body).status)
  if statuses.sorted() != [201, 201, 201, 409, 409, 409, 409, 409] {
    panic("eight approvals didn't share the mass for three")
  }
}

// Nothing limits a windrow's batches, so they mustn't keep it from being judged.
fn release_after_many_batches(api: web.Client) {
  _ = save(api, "/windrows", `{"name":"wordy"}`)
  batch =
    json.object().put("kg", 1).put("material", "a".repeat(1000)).put("day", "2020-01-01").finish()
  _ = tasks.map_index(
    wordy_batches,
    max_tasks: 64,
    _ => save(api, "/windrows/wordy/batches", batch),
  )
  _ = save(api, "/windrows/wordy/turns", `{"day":"2020-01-02"}`)
  for day in 2..=16 {
    reading = json.object().put("celsius", 60).put("day", "2020-01-{day.zero_pad(2)}")
    _ = save(api, "/windrows/wordy/readings", reading.finish())
  }

  _ = save(api, "/windrows/wordy/releases", `{"kg":1,"destination":"farm"}`)
  if available(api, "wordy") != wordy_batches - 1 { panic("a batch is lost") }
}

fn correct_through_chain(api: web.Client) {
  _ = tasks.map_index(chain_length + 1, max_tasks: 64, i => {
    save(api, "/windrows", json.object().put("name", "w{i}").finish())
  })

  batch = save(api, "/windrows/w0/batches", `{"kg":5,"material":"leaves"}`)
  for i in 0..chain_length {
    _ = save(api, "/windrows/w{i + 1}/merges", json.object().put("from", "w{i}").finish())
  }

  _ = save(api, "/history/{batch}/corrections", `{"kg":7,"reason":"typo"}`)
}

fn main() {
  url = settings.url("URL") else panic("URL isn't set")
  (api, worker) = (client(url, "sue"), client(url, "wes"))
  var server = start()
  _ = save(api, "/policy", `{"celsius":55,"days":15,"turns":1}`)
  fill_windrow(api)
  add_to_full_windrow(api, worker)
  release_all_at_once(api)
  release_after_many_batches(api)
  correct_through_chain(api)

  // All of that is really on the disk.
  _ = exec.stop(server, :kill, 0s)
  server = start()
  if available(api, "full") != 99_999_999 { panic("a release is lost") }
  if available(api, "w{chain_length}") != 7 { panic("the correction is lost") }
  _ = (api.get("/windrows?limit=200"), api.get("/windrows/full/history?limit=200"))
  if exec.stop(server, :term, 10s) is not :exited(0) { panic("the server didn't stop cleanly") }
}
