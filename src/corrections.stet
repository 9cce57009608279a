// The route that corrects a mistake. The wrong entry stays in the history, and a new one says what
// the record was, what it is now and why.
import error
import json { Json }
import server/http { Request, Response, SignedIn }
import server/verbs { Verbs }
import ./history
import ./records { Celsius, Kg, Words }
import ./state { database }
import ./yard { Fix }

pub fn add_routes(edit router: http.Router<Text>) {
  router.write("POST /history/:entry/corrections", correct)
}

data NewCorrection is Json { reason: Words, kg: Kg?, celsius: Celsius?, void: Bool = false }

fn NewCorrection.fix(self) -> Fix {
  match (@kg, @celsius, @void) {
    (some(kg), none, false) => :weight(kg)
    (none, some(celsius), false) => :temperature(celsius)
    (none, none, true) => :void
    else => fail error.bad_request("give just one of kg, celsius and void", code: "bad_correction")
  }
}

fn correct(caller: SignedIn<Text>, request: Request, entry: Int, new: NewCorrection) -> Response {
  fix = new.fix()
  database.write(request, caller, (state, tx) => {
    number = yard.correct(edit state, tx, entry, fix, new.reason)
    history.created(state, number)
  })
}
