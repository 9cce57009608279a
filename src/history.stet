// The routes that read the history.
import error
import format { Flat }
import json { Json }
import server/http { Created, Reply, Request, Response, SignedIn }
import server/verbs { Verbs }
import ./access { Role }
import ./paging { Wanted }
import ./records { Entry, Event }
import ./state { database, State }
import ./yard

pub fn add_routes(edit router: http.Router<Text>) {
  router.read("GET /history", list_all)
  router.read("GET /history/:entry", show)
  router.read("GET /windrows/:name/history", list_for_windrow)
}

data EntryView is Json { entry: Int, at: Moment, by: Text, role: Role, event: Flat<Event> }

fn view(number: Int, entry: Entry) -> EntryView {
  EntryView {
    entry: number,
    at: entry.at,
    by: entry.by,
    role: entry.role,
    event: Flat(entry.event),
  }
}

// Every write is answered with the entry that it added.
pub fn created(state: State, number: Int) -> Response {
  entry = state.history.get(number) else panic("the change has just logged it")
  Created(view(number, entry)).respond()
}

data EntryPage is Json { entries: List<EntryView>, next: Text? }

fn list_all(_: SignedIn<Text>, request: Request, wanted: Wanted) -> EntryPage {
  (from, limit) = wanted.checked(request)
  database.read(request, state => {
    page = state.history.all().page(from, limit, (number, entry) => view(number, entry))
    EntryPage { entries: page.items, next: page.next }
  })
}

fn list_for_windrow(_: SignedIn<Text>, request: Request, name: Str, wanted: Wanted) -> EntryPage {
  (from, limit) = wanted.checked(request)
  database.read(request, state => {
    _ = yard.find_windrow(state, name)
    entries = state.history.all_with_key(it => it.windrow, name)
    page = entries.page(from, limit, (number, entry) => view(number, entry))
    EntryPage { entries: page.items, next: page.next }
  })
}

fn show(_: SignedIn<Text>, entry: Int) -> EntryView {
  view(entry, error.found(database.state().history.get(entry)))
}
