// The route that merges one windrow into another.
import json { Json }
import time { Date }
import server/http { Request, Response, SignedIn }
import server/verbs { Verbs }
import ./calendar
import ./history
import ./records { WindrowName }
import ./state { database }
import ./yard

pub fn add_routes(edit router: http.Router<Text>) {
  router.write("POST /windrows/:name/merges", record_merge)
}

data NewMerge is Json { from: WindrowName, day: Date? }

fn record_merge(caller: SignedIn<Text>, request: Request, name: Str, new: NewMerge) -> Response {
  database.write(request, caller, (state, tx) => {
    day = calendar.day_for_record(tx, new.day)
    number = yard.merge(edit state, tx, from: new.from, into: name, day)
    history.created(state, number)
  })
}
