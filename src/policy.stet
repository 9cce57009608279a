// The routes for what sanitation requires.
import error
import server/http { Request, Response, SignedIn }
import server/verbs { Verbs }
import ./history
import ./records { Policy }
import ./state { database }
import ./yard { NewPolicy }

pub fn add_routes(edit router: http.Router<Text>) {
  router.read("GET /policy", show)

  // allow(mass-assignment): a supervisor sets the whole policy.
  router.write("POST /policy", set)
}

fn show(_: SignedIn<Text>) -> Policy {
  database.state().policy else fail error.not_found("no supervisor has set the policy yet")
}

fn set(caller: SignedIn<Text>, request: Request, new: NewPolicy) -> Response {
  database.write(request, caller, (state, tx) => {
    number = yard.set_policy(edit state, tx, new)
    history.created(state, number)
  })
}
