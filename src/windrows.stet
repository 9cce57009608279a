// The routes that open windrows, and show how they stand.
import json { Json }
import server/http { Request, Response, SignedIn }
import server/verbs { Verbs }
import ./history { Wanted }
import ./records { WindrowName }
import ./state { database, Windrow }
import ./yard

pub fn add_routes(edit router: http.Router<Text>) {
  router.write("POST /windrows", open)
  router.read("GET /windrows", list)
  router.read("GET /windrows/:name", show)
}

data NewWindrow is Json { name: WindrowName }

fn open(caller: SignedIn<Text>, request: Request, new: NewWindrow) -> Response {
  database.write(request, caller, (state, tx) => {
    number = yard.open_windrow(edit state, tx, new.name)
    history.created(state, number)
  })
}

data MassView { input: Int, lost: Int, available: Int }
data WindrowView is Json { name: Text, kg: MassView }

fn view(name: Str, windrow: Windrow) -> WindrowView {
  mass = windrow.mass
  WindrowView {
    name,
    kg: MassView { input: mass.input, lost: mass.lost, available: mass.remaining() },
  }
}

data WindrowPage is Json { windrows: List<WindrowView>, next: Text? }

fn list(_: SignedIn<Text>, request: Request, wanted: Wanted) -> WindrowPage {
  database.read(request, state => {
    page =
      state.windrows.all().page(wanted.from, wanted.limit, (name, windrow) => view(name, windrow))
    WindrowPage { windrows: page.items, next: page.next }
  })
}

fn show(_: SignedIn<Text>, request: Request, name: Str) -> WindrowView {
  database.read(request, state => view(name, yard.find_windrow(state, name)))
}
