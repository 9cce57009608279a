// The routes that open windrows.
import error
import json { Json }
import server/http { Request, Response, SignedIn }
import server/verbs { Verbs }
import ./access
import ./history
import ./records { Opening, WindrowName }
import ./state { database, Windrow }

pub fn add_routes(edit router: http.Router<Text>) { router.write("POST /windrows", open) }

data NewWindrow is Json { name: WindrowName }

fn open(caller: SignedIn<Text>, request: Request, new: NewWindrow) -> Response {
  database.write(request, caller, (state, tx) => {
    role = access.require_role(tx, :worker)
    if state.windrows.has(new.name) {
      fail error.conflict("a windrow already has that name", code: "name_taken")
    }

    state.windrows.insert(new.name, Windrow {})
    number = state.log(tx, role, :opened(Opening { windrow: new.name }))
    history.created(state, number)
  })
}
