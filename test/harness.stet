// What the scripts share.
import exec
import settings
import web

// Runs the server with two tokens and any `more` settings.
pub fn launch(more: [exec.EnvVar]) -> exec.Child {
  program = settings.program("PROGRAM") else panic("PROGRAM isn't set")
  tokens: List<exec.EnvVar> = [
    exec.EnvVar { name: "SUPERVISOR_TOKENS", value: "sue:token-that-belongs-to-sue" },
    exec.EnvVar { name: "WORKER_TOKENS", value: "wes:token-that-belongs-to-wes" },
  ]

  options = exec.Start {
    output: :pipe,
    error: :discard,
    overrides: exec.any_environment(),
    settings: tokens + more,
  }

  :started(server) = exec.start(program, options) else panic("the server didn't start")
  server
}

// Launches the server, and waits until it says that it's ready.
pub fn start(more: [exec.EnvVar] = []) -> exec.Child {
  server = launch(more)
  if Exec.stream(server, :output)?.next() is none { panic("the server didn't start") }
  server
}

pub fn stop(server: exec.Child) {
  if exec.stop(server, :term, 10s) is not :exited(0) { panic("the server didn't stop cleanly") }
}

pub fn client(url: Url, name: Str) -> web.Client {
  web.Client {
    site: web.site(url),
    auth: web.bearer_from_secret("token-that-belongs-to-{name}", url),
  }
}

pub fn post(api: web.Client, path: Url, body: Str) -> web.Response {
  call = web.Request { method: "POST", body: :bytes("application/json", body.bytes) }
  :response(response) = api.send(path, call) else panic("the server didn't answer")
  response
}

// Returns the number of the new entry.
pub fn save(api: web.Client, path: Url, body: Str) -> Int {
  response = post(api, path, body)
  if response.status != 201 { panic("a write got {response.status}") }
  response.json().at("entry").int()
}

pub fn available(api: web.Client, name: Str) -> Int {
  api.get("/windrows/{name}").json().at("kg").at("available").int()
}
