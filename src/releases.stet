// The route that releases compost from the yard.
import error { Sentence }
import json { Json }
import time { Date }
import server/http { Request, Response, SignedIn }
import server/verbs { Verbs }
import ./access
import ./calendar
import ./history
import ./records { Evidence, Kg, Policy, Record, Release, Words }
import ./sanitation { Run, Setback }
import ./state { database, State }
import ./yard

pub fn add_routes(edit router: http.Router<Text>) {
  router.write("POST /windrows/:name/releases", approve)
}

data NewRelease is Json { kg: Kg, destination: Words }

// The checks and the release are one change, so two approvals can't both take the same compost.
fn approve(caller: SignedIn<Text>, request: Request, name: Str, new: NewRelease) -> Response {
  database.write(request, caller, (state, tx) => {
    _ = access.require_role(tx, :supervisor)
    _ = yard.find_standing_windrow(state, name)
    today = calendar.date_at(tx.now)
    evidence = find_evidence(state, name, today)
    release = Release { kg: new.kg, destination: new.destination, evidence }
    number =
      yard.add_record(edit state, tx, Record { windrow: name, day: today, fact: :release(release) })
    history.created(state, number)
  })
}

// Fails with the reason if the windrow isn't sanitized.
fn find_evidence(state: State, name: Str, today: Date) -> Evidence {
  policy =
    state.policy else fail error.conflict("no supervisor has set the policy yet", code: "no_policy")
  match sanitation.judge(policy, state.records_of(name), today.day_number()) {
    :no_material => fail error.conflict("the windrow has no material", code: "no_material")
    :counting(run, setback) =>
      fail error.conflict(shortfall(policy, run, setback), code: "not_sanitized")
    :sanitized(run) => Evidence {
      policy,
      first_day: Date.from_day_number(run.first_day),
      days: run.days,
      turns: run.turns,
    }
  }
}

fn shortfall(policy: Policy, run: Run, setback: Setback) -> Sentence {
  day = in_words(Date.from_day_number(run.first_day - 1))
  cause: Sentence = match setback {
    :material_added => "material was added on {day}"
    :cool_day => "{day} had a cool reading"
    :no_readings => "{day} had no readings"
  }

  "{cause}, and since then the pile has {run.days} of {policy.days} whole hot days and {run.turns} of {policy.turns} turns"
}

// A Sentence takes numbers, but not a Date or padded text.
fn in_words(date: Date) -> Sentence {
  "{date.year}-{date.month / 10}{date.month % 10}-{date.day / 10}{date.day % 10}"
}
