// The route that puts back a record that was struck out by mistake. The strike stays in the
// history.
import json { Json }
import server/http { Request, Response, SignedIn }
import server/verbs { Verbs }
import ./calendar
import ./history
import ./records { Words }
import ./state { database }
import ./yard

pub fn add_routes(edit router: http.Router<Text>) {
  router.write("POST /history/:entry/restorations", restore)
}

data NewRestoration is Json { reason: Words }

fn restore(caller: SignedIn<Text>, request: Request, entry: Int, new: NewRestoration) -> Response {
  database.write(request, caller, (state, tx) => {
    number = yard.restore(edit state, tx, entry, calendar.date_at(tx.now), new.reason)
    history.created(state, number)
  })
}
