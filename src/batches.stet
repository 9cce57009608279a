// The routes that show batches, and where they are now.
import json { Json }
import time { Date }
import server/http { Request, SignedIn }
import server/verbs { Verbs }
import ./paging { Wanted }
import ./records { Record }
import ./state { database }
import ./tracing { Tracer }
import ./yard

pub fn add_routes(edit router: http.Router<Text>) {
  router.read("GET /batches/:entry", show)
  router.read("GET /releases/:entry/batches", list_for_release)
}

data BatchView is Json {
  entry: Int,
  windrow: Text,
  day: Date,
  kg: Int,
  material: Text,
  now_in: Text?,
}

fn view(edit tracer: Tracer, entry: Int, record: Record) -> BatchView {
  :batch(batch) = record.fact else panic("only batches are shown here")
  BatchView {
    entry,
    windrow: record.windrow,
    day: record.day,
    kg: batch.kg,
    material: batch.material,
    now_in: tracer.trail(entry, record).now_in,
  }
}

fn show(_: SignedIn<Text>, request: Request, entry: Int) -> BatchView {
  database.read(request, state => {
    var tracer = Tracer(state)
    view(edit tracer, entry, yard.find_batch(state, entry))
  })
}

data BatchPage is Json { batches: List<BatchView>, next: Text? }

fn list_for_release(_: SignedIn<Text>, request: Request, entry: Int, wanted: Wanted) -> BatchPage {
  (from, limit) = wanted.checked(request)
  database.read(request, state => {
    load = tracing.load_of(state, entry, yard.find_release(state, entry))
    var tracer = Tracer(state)
    batches = state.records.all_by(it => it.batch)
    page = batches.page<BatchView>(from, limit, (number, record) => {
      if load.has(number) { view(edit tracer, number, record) } else { none }
    })

    BatchPage { batches: page.items, next: page.next }
  })
}
