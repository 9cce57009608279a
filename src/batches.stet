// The routes that show batches, and where they are now.
import json { Json }
import time { Date }
import server/http { Request, SignedIn }
import server/verbs { Verbs }
import ./records { Record }
import ./state { database }
import ./tracing { Tracer }
import ./yard

pub fn add_routes(edit router: http.Router<Text>) { router.read("GET /batches/:entry", show) }

data BatchView is Json {
  entry: Int,
  windrow: Text,
  day: Date,
  kg: Int,
  material: Text,
  now_in: Text?,
}

fn view(edit tracer: Tracer, entry: Int, record: Record) -> BatchView {
  :batch(batch) = record.fact else panic("only batches are shown here")
  trail = tracer.trail(entry, record)
  BatchView {
    entry,
    windrow: record.windrow,
    day: record.day,
    kg: batch.kg,
    material: batch.material,
    now_in: trail.now_in(tracer.state),
  }
}

fn show(_: SignedIn<Text>, request: Request, entry: Int) -> BatchView {
  database.read(request, state => {
    var tracer = Tracer(state)
    view(edit tracer, entry, yard.find_batch(state, entry))
  })
}
