// The routes that open windrows, and show their balances and sanitation.
import format { Flat }
import json { Json }
import time { Date }
import server/http { Request, Response, SignedIn }
import server/verbs { Verbs }
import ./calendar
import ./history
import ./paging { Wanted }
import ./records { WindrowName }
import ./sanitation { Setback }
import ./state { database, State, Windrow }
import ./yard

pub fn add_routes(edit router: http.Router<Text>) {
  router.write("POST /windrows", open)
  router.read("GET /windrows", list)
  router.read("GET /windrows/:name", show)
}

data NewWindrow is Json { name: WindrowName }

fn open(caller: SignedIn<Text>, request: Request, new: NewWindrow) -> Response {
  database.write(request, caller, (state, tx) => {
    number = yard.open_windrow(edit state, tx, new.name)
    history.created(state, number)
  })
}

data MassView {
  input: Int,
  merged_in: Int,
  lost: Int,
  released: Int,
  merged_out: Int,
  available: Int,
}

data WindrowView is Json { name: Text, merged_into: Text?, kg: MassView }

fn view(name: Str, windrow: Windrow) -> WindrowView {
  kg = MassView {
    input: windrow.mass.input,
    merged_in: windrow.mass.merged_in,
    lost: windrow.mass.lost,
    released: windrow.mass.released,
    merged_out: windrow.merged_out(),
    available: windrow.available(),
  }

  WindrowView { name, merged_into: windrow.merged_into, kg }
}

data WindrowPage is Json { windrows: List<WindrowView>, next: Text? }

fn list(_: SignedIn<Text>, request: Request, wanted: Wanted) -> WindrowPage {
  (from, limit) = wanted.checked(request)
  database.read(request, state => {
    page = state.windrows.all().page(from, limit, (name, windrow) => view(name, windrow))
    WindrowPage { windrows: page.items, next: page.next }
  })
}

data Counting { first_day: Date, days: Int, turns: Int, starts_after: Setback }
data Sanitized { first_day: Date, days: Int, turns: Int }

type SanitationView = no_policy | no_material | counting(Counting) | sanitized(Sanitized)
SanitationView is Json { tag = :member("state") }

fn sanitation_view(state: State, name: Str, today: Date) -> SanitationView {
  if yard.find_windrow(state, name).merged_into is not none { return :no_material }
  policy = state.policy else return :no_policy
  match sanitation.judge(policy, state.marks_of(name), today.day_number()) {
    :no_material => :no_material
    :counting(run, setback) => :counting(Counting {
      first_day: Date.from_day_number(run.first_day),
      days: run.days,
      turns: run.turns,
      starts_after: setback,
    })
    :sanitized(run) => :sanitized(Sanitized {
      first_day: Date.from_day_number(run.first_day),
      days: run.days,
      turns: run.turns,
    })
  }
}

data WindrowDetail is Json { windrow: Flat<WindrowView>, sanitation: SanitationView }

fn show(_: SignedIn<Text>, request: Request, name: Str) -> WindrowDetail {
  today = calendar.date_at(Clock.now())
  database.read(request, state => WindrowDetail {
    windrow: Flat(view(name, yard.find_windrow(state, name))),
    sanitation: sanitation_view(state, name, today),
  })
}
