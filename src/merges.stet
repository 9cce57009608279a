// The route that merges one windrow into another.
import json { Json }
import server/http { Request, Response, SignedIn }
import server/verbs { Verbs }
import ./calendar
import ./history
import ./records { WindrowName }
import ./state { database }
import ./yard

pub fn add_routes(edit router: http.Router<Text>) {
  router.write("POST /windrows/:name/merges", record_merge)
}

// A merge can't be given an earlier day, which might be before either part's latest batch.
data NewMerge is Json { from: WindrowName }

fn record_merge(caller: SignedIn<Text>, request: Request, name: Str, new: NewMerge) -> Response {
  database.write(request, caller, (state, tx) => {
    number = yard.merge(edit state, tx, from: new.from, into: name, today: calendar.date_at(tx.now))
    history.created(state, number)
  })
}
