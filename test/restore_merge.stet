// Has the built server restore a merge whose source has been filled with readings since its strike.
// An index finds the latest of them, so their number mustn't get in the way.
import settings
import tasks
import ./harness { available, client, save, start, stop }

const max_records = 100_000

fn main() {
  api = client(settings.url("URL") else panic("URL isn't set"), "sue")
  server = start()
  _ = (save(api, "/windrows", `{"name":"full"}`), save(api, "/windrows", `{"name":"pile"}`))
  _ = save(api, "/windrows/full/batches", `{"kg":5,"material":"leaves","day":"2020-01-01"}`)
  merge = save(api, "/windrows/pile/merges", `{"from":"full"}`)
  _ = save(api, "/history/{merge}/corrections", `{"void":true,"reason":"late readings"}`)
  _ = tasks.map_index(max_records, max_tasks: 64, _ => {
    save(api, "/windrows/full/readings", `{"celsius":60,"day":"2020-01-02"}`)
  })

  _ = save(api, "/history/{merge}/restorations", `{"reason":"they're entered"}`)
  if available(api, "pile") != 5 { panic("the merge has lost its mass") }
  stop(server)
}
