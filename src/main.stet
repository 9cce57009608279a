// A compost yard's pathogen control log. README.md has its routes and settings, and NOTES.md has
// what must always hold. `State.rules`, in state.stet, holds every route to that.

import cores
import settings
import system
import server/config
import server/http
import server/saved_state
import ./access
import ./batches
import ./calendar
import ./corrections
import ./history
import ./merges
import ./policy
import ./recalls
import ./releases
import ./restorations
import ./state { database }
import ./windrows
import ./yard_work

fn add_routes(edit router: http.Router<Text>) {
  // Someone without a token can only ask whether the server is up.
  claim before http.Router.adds(_, route, _) {
    route.entry is :credential or route.text == "GET /healthz"
  }

  policy.add_routes(edit router)
  windrows.add_routes(edit router)
  yard_work.add_routes(edit router)
  merges.add_routes(edit router)
  releases.add_routes(edit router)
  recalls.add_routes(edit router)
  batches.add_routes(edit router)
  corrections.add_routes(edit router)
  restorations.add_routes(edit router)
  history.add_routes(edit router)
  router.health("/healthz", () => true)
}

fn main() {
  system.private_file_modes()  // so that this machine's other users can't read what it saves
  host = settings.host("HOST") else "127.0.0.1"
  port = settings.port("PORT") else 8080
  tokens = access.tokens_from_env()
  time_zone = calendar.zone_from_env()
  http_config = http.Config { max_body: 65_536 }

  // Check the settings first, since opening the data may upgrade it, and that can't be undone.
  http_config.validate(host)
  with saved_state.Store = database.open(), settings.Given = settings.give(time_zone) {
    cores.each(config.core_count(port), _ => {
      http.serve(
        host,
        port,
        http_config,
        request => tokens.sign_in(request),
        http.coded_errors,
        add_routes,
        store: database.upkeep(),
      )
    })
  }
}
