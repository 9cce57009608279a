// Tries the built server on real sockets and files, with a windrow that's full and a long chain of
// merges. It runs in an empty folder, with the program's path in PROGRAM and its address in URL.
import exec
import json
import settings
import tasks
import time { Date }
import web
import ./harness { available, client, post, save, start, stop }

const max_records = 100_000
const chain_length = 2000

// Spreads the readings over every day since 2000, with the only turn at the end, so that judging
// has the most to do.
fn fill_windrow(api: web.Client) {
  first = Date.of(2000, 1, 1) else panic("that's a date")
  days = time.days_between(first, time.date(Clock.now()))
  _ = save(api, "/windrows", `{"name":"full"}`)
  batch = json.object().put("kg", 1_000_000_000).put("material", "a".repeat(1000)).put("day", first)
  _ = save(api, "/windrows/full/batches", batch.finish())

  yesterday = Date.from_day_number(first.day_number() + days - 1)
  _ = save(api, "/windrows/full/turns", json.object().put("day", yesterday).finish())
  _ = tasks.map_index(max_records - 2, max_tasks: 64, i => {
    day = Date.from_day_number(first.day_number() + i % days)
    save(api, "/windrows/full/readings", json.object().put("celsius", 60).put("day", day).finish())
  })
}

fn add_to_full_windrow(api: web.Client, worker: web.Client) {
  // Midnight may come between two of these, but then not between the other two.
  replies = [1, 2, 3].map(_ => post(worker, "/windrows/full/readings", `{"celsius":40}`))
  if replies[0].status != 201 { panic("a cool reading is held back") }
  refused = replies.first_where(reply => reply.status != 201) else panic("the windrow isn't full")
  if refused.json().at("error").text() != "windrow_full" { panic("the windrow isn't full") }
  _ = save(api, "/windrows/full/readings", `{"celsius":40}`)
  _ = save(worker, "/windrows/full/turns", `{}`)
  _ = save(worker, "/windrows/full/losses", `{"kg":1,"reason":"water"}`)
}

fn release_all_at_once(api: web.Client) {
  body = `{"kg":300000000,"destination":"farm"}`
  statuses = tasks.map_index(8, _ => post(api, "/windrows/full/releases", body).status)
  if statuses.sorted() != [201, 201, 201, 409, 409, 409, 409, 409] {
    panic("eight approvals didn't share the mass for three")
  }
}

fn strike_and_restore(api: web.Client, entry: Int) {
  _ = save(api, "/history/{entry}/corrections", `{"void":true,"reason":"wrong number"}`)
  _ = save(api, "/history/{entry}/restorations", `{"reason":"wrong number"}`)
}

fn correct_through_chain(api: web.Client) {
  _ = tasks.map_index(chain_length + 1, max_tasks: 64, i => {
    save(api, "/windrows", json.object().put("name", "w{i}").finish())
  })

  batch = save(api, "/windrows/w0/batches", `{"kg":5,"material":"leaves"}`)
  merges = List.filled_by(chain_length, i => {
    save(api, "/windrows/w{i + 1}/merges", json.object().put("from", "w{i}").finish())
  })

  _ = save(api, "/history/{batch}/corrections", `{"kg":7,"reason":"typo"}`)
  for entry in [batch, merges[0]] { strike_and_restore(api, entry) }
  now_in = api.get("/batches/{batch}").json().at("now_in").text()
  if now_in != "w{chain_length}" { panic("a merge has lost the batch") }

  // The last pile is emptied and refilled, so the first batch can't be any lighter.
  _ = save(api, "/windrows/w{chain_length}/losses", `{"kg":7,"reason":"water"}`)
  _ = save(api, "/windrows/w{chain_length}/batches", `{"kg":7,"material":"leaves"}`)
  refused = post(api, "/history/{batch}/corrections", `{"kg":6,"reason":"typo"}`)
  if not refused.json().at("message").text().contains(" w{chain_length} ") {
    panic("a later batch has covered for a loss")
  }
}

fn main() {
  url = settings.url("URL") else panic("URL isn't set")
  (api, worker) = (client(url, "sue"), client(url, "wes"))
  var server = start()
  _ = save(api, "/policy", `{"celsius":55,"days":15,"turns":1}`)
  fill_windrow(api)
  add_to_full_windrow(api, worker)
  release_all_at_once(api)
  correct_through_chain(api)

  // All of that is really on the disk.
  _ = exec.stop(server, :kill, 0s)
  server = start()
  if available(api, "full") != 99_999_999 { panic("a release is lost") }
  if available(api, "w{chain_length}") != 7 { panic("the correction is lost") }
  _ = (api.get("/windrows?limit=200"), api.get("/windrows/full/history?limit=200"))
  doubted = api.get("/releases?standing=in_doubt").json()
  if doubted.at("releases").items().count() != 0 { panic("a sound release is in doubt") }
  stop(server)
}
