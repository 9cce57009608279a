// Times the built server's lists with 200 windrows, 60,000 readings and 4,000 releases.
import json
import settings
import tasks
import time { Date }
import web
import ./harness { client, save, start, stop }

// Checks that a page has `size` items in its `list`, and comes within two seconds.
fn check_page(api: web.Client, path: Url, list: Str, size: Int) {
  asked = Clock.monotonic()
  page = api.get(path).json()
  if Clock.monotonic() - asked > 2s { panic("a page took over two seconds") }
  if page.at(list).items().count() != size { panic("a page doesn't have {size} items") }
}

// Gives the windrow 300 days of readings, and 20 releases that rest on the last day's turn. Returns
// the entries of its batch and that turn.
fn release_often(api: web.Client, name: Str) -> (Int, Int) {
  first = Date.of(2020, 1, 1) else panic("that's a date")
  days = List.filled_by(300, i => Date.from_day_number(first.day_number() + 1 + i))
  _ = save(api, "/windrows", json.object().put("name", name).finish())
  batch = save(api, "/windrows/{name}/batches", `{"kg":100,"material":"leaves","day":"2020-01-01"}`)
  for day in days {
    _ = save(
      api,
      "/windrows/{name}/readings",
      json.object().put("celsius", 60).put("day", day).finish(),
    )
  }

  turn = save(api, "/windrows/{name}/turns", json.object().put("day", days[299]).finish())
  for _ in 0..20 {
    _ = save(api, "/windrows/{name}/releases", `{"kg":1,"destination":"farm"}`)
  }

  (batch, turn)
}

fn main() {
  api = client(settings.url("URL") else panic("URL isn't set"), "sue")
  server = start()
  _ = save(api, "/policy", `{"celsius":55,"days":15,"turns":1}`)
  built = tasks.map_index(200, max_tasks: 64, i => release_often(api, "busy{i}"))
  for i in 0..199 {
    _ = save(api, "/windrows/busy{i + 1}/merges", json.object().put("from", "busy{i}").finish())
  }

  (batch, turn) = built[0]
  _ = save(api, "/history/{turn}/corrections", `{"void":true,"reason":"not done"}`)
  check_page(api, "/releases?limit=200", "releases", 200)

  // A filter that few releases pass has the most to do.
  check_page(api, "/releases?standing=in_doubt&recalled=false", "releases", 20)
  check_page(api, "/releases?recalled=true", "releases", 0)
  check_page(api, "/releases?batch={batch}", "releases", 20)
  stop(server)
}
