// The route that releases compost from the yard.
import json { Json }
import server/http { Request, Response, SignedIn }
import server/verbs { Verbs }
import ./calendar
import ./history
import ./records { Kg, Words }
import ./state { database }
import ./yard

pub fn add_routes(edit router: http.Router<Text>) {
  router.write("POST /windrows/:name/releases", approve)
}

data NewRelease is Json { kg: Kg, destination: Words }

// The checks and the release are one change, so two approvals can't both take the same compost.
fn approve(caller: SignedIn<Text>, request: Request, name: Str, new: NewRelease) -> Response {
  database.write(request, caller, (state, tx) => {
    number = yard.release(edit state, tx, name, calendar.date_at(tx.now), new.kg, new.destination)
    history.created(state, number)
  })
}
