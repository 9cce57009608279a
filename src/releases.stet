// The routes that release compost from the yard, and show how each release stands.
import json { Json }
import time { Date }
import server/http { Request, Response, SignedIn }
import server/verbs { Verbs }
import ./calendar
import ./history
import ./paging { Wanted }
import ./records { Evidence, Kg, Record, Words }
import ./sanitation { Doubt }
import ./standing { Review }
import ./state { database }
import ./tracing { Tracer }
import ./yard

pub fn add_routes(edit router: http.Router<Text>) {
  router.write("POST /windrows/:name/releases", approve)
  router.read("GET /releases", list)
  router.read("GET /releases/:entry", show)
}

data NewRelease is Json { kg: Kg, destination: Words }

// The checks and the release are one change, so two approvals can't both take the same compost.
fn approve(caller: SignedIn<Text>, request: Request, name: Str, new: NewRelease) -> Response {
  database.write(request, caller, (state, tx) => {
    number = yard.release(edit state, tx, name, calendar.date_at(tx.now), new.kg, new.destination)
    history.created(state, number)
  })
}

type Standing = sound | in_doubt

data DoubtView { cause: Text, day: Date? = none }

fn doubt_view(doubt: Doubt) -> DoubtView {
  match doubt {
    :no_material => DoubtView { cause: "no_material" }
    :set_back(setback, day) => DoubtView { cause: setback.name, day: Date.from_day_number(day) }
    :too_few_turns => DoubtView { cause: "too_few_turns" }
  }
}

data ReleaseView is Json {
  entry: Int,
  windrow: Text,
  day: Date,
  kg: Int,
  destination: Text,
  evidence: Evidence,
  standing: Standing,
  doubt: DoubtView?,
  recall: Int?,
}

fn view(edit review: Review, entry: Int, record: Record) -> ReleaseView {
  :release(release) = record.fact else panic("only releases are shown here")
  doubt = review.doubt(entry, record, release.evidence)
  ReleaseView {
    entry,
    windrow: record.windrow,
    day: record.day,
    kg: release.kg,
    destination: release.destination,
    evidence: release.evidence,
    standing: if doubt is none { :sound } else { :in_doubt },
    doubt: doubt.map(doubt_view),
    recall: review.state.recall_of(entry),
  }
}

fn show(_: SignedIn<Text>, request: Request, entry: Int) -> ReleaseView {
  database.read(request, state => {
    var review = Review(state)
    view(edit review, entry, yard.find_release(state, entry))
  })
}

// A query's Bool would also take other spellings, such as 1.
type Flag = Text where it == "true" or it == "false", "has to be true or false"

// An empty value is refused, or a blank that was meant to be filled would list every release.
data Filter { standing: Standing?, recalled: Flag?, batch: Int? }
Filter is http.Query { null_is_none = false }

data ReleasePage is Json { releases: List<ReleaseView>, next: Text? }

fn list(_: SignedIn<Text>, request: Request, filter: Filter, wanted: Wanted) -> ReleasePage {
  (from, limit) = wanted.checked(request, filters: ["standing", "recalled", "batch"])
  database.read(request, state => {
    var review = Review(state), tracer = Tracer(state)
    trail = filter.batch.map(entry => tracer.trail(entry, yard.find_batch(state, entry)))
    releases = state.records.all_by(it => it.release)
    page = releases.page<ReleaseView>(from, limit, (entry, record) => {
      if trail is some(asked) and not asked.reaches(entry, record) { return none }
      is_recalled = state.recall_of(entry) is not none
      if filter.recalled is some(asked) and (asked == "true") != is_recalled { return none }
      shown = view(edit review, entry, record)
      if filter.standing is some(asked) and asked != shown.standing { return none }
      shown
    })

    ReleasePage { releases: page.items, next: page.next }
  })
}
