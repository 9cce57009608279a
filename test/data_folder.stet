// Follows README.md's advice on the data folder: DATA_THERE=1, and copies made while it's stopped.
import exec
import io
import settings
import web
import ./harness { available, client, launch, save, start, stop }

fn data_there(folder: Setting) -> List<exec.EnvVar> {
  [exec.EnvVar { name: "DATA_THERE", value: "1" }, exec.EnvVar { name: "DATA", value: folder }]
}

fn sanitize_north(api: web.Client) {
  _ = save(api, "/policy", `{"celsius":55,"days":1,"turns":0}`)
  _ = save(api, "/windrows", `{"name":"north"}`)
  _ = save(api, "/windrows/north/batches", `{"kg":100,"material":"leaves","day":"2020-01-01"}`)
  _ = save(api, "/windrows/north/readings", `{"celsius":60,"day":"2020-01-02"}`)
}

fn copy_folder(from: Path, to: Path) {
  io.make_private_folders(to)
  for name in io.list_names(from) { io.copy_file("{from}/{name}", "{to}/{name}") }
}

fn main() {
  api = client(settings.url("URL") else panic("URL isn't set"), "sue")
  var server = start()
  sanitize_north(api)
  stop(server)
  copy_folder(from: "data", to: "backup")

  if Exec.wait(launch(data_there("missing"))) is not :exited(2) or io.exists("missing") {
    panic("a missing folder has begun an empty history")
  }

  server = start(data_there("data"))
  _ = save(api, "/windrows/north/releases", `{"kg":40,"destination":"farm"}`)
  stop(server)

  io.remove_tree("data")
  copy_folder(from: "backup", to: "data")
  server = start(data_there("data"))
  releases = api.get("/releases").json().at("releases").items().count()
  if available(api, "north") != 100 or releases != 0 { panic("the copy isn't back in place") }
  stop(server)
}
