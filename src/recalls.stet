// The routes that record that a customer was told not to use a load, and that take that back if it
// was a mistake. The history keeps both.
import json { Json }
import server/http { Request, Response, SignedIn }
import server/verbs { Verbs }
import ./history
import ./records { Words }
import ./state { database }
import ./yard

pub fn add_routes(edit router: http.Router<Text>) {
  router.write("POST /releases/:entry/recalls", recall)
  router.write("POST /releases/:entry/recall-cancellations", cancel)
}

data NewRecall is Json { reason: Words }

fn recall(caller: SignedIn<Text>, request: Request, entry: Int, new: NewRecall) -> Response {
  database.write(request, caller, (state, tx) => {
    number = yard.recall(edit state, tx, entry, new.reason)
    history.created(state, number)
  })
}

data NewCancellation is Json { reason: Words }

fn cancel(caller: SignedIn<Text>, request: Request, entry: Int, new: NewCancellation) -> Response {
  database.write(request, caller, (state, tx) => {
    number = yard.cancel_recall(edit state, tx, entry, new.reason)
    history.created(state, number)
  })
}
