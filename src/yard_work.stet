// The routes that record what's done in the yard.
import json { Json }
import time { Date }
import server/http { Request, Response, SignedIn }
import server/verbs { Verbs }
import ./calendar
import ./history
import ./records { Batch, Celsius, Kg, Loss, Reading, Words }
import ./state { database }
import ./yard { Work }

pub fn add_routes(edit router: http.Router<Text>) {
  router.write("POST /windrows/:name/batches", record_batch)
  router.write("POST /windrows/:name/readings", record_reading)
  router.write("POST /windrows/:name/turns", record_turn)
  router.write("POST /windrows/:name/losses", record_loss)
}

data NewBatch is Json { kg: Kg, material: Words, day: Date? }

fn record_batch(caller: SignedIn<Text>, request: Request, name: Str, new: NewBatch) -> Response {
  save(caller, request, name, new.day, :batch(Batch { kg: new.kg, material: new.material }))
}

data NewReading is Json { celsius: Celsius, day: Date? }

fn record_reading(
  caller: SignedIn<Text>,
  request: Request,
  name: Str,
  new: NewReading,
) -> Response {
  save(caller, request, name, new.day, :reading(Reading { celsius: new.celsius }))
}

data NewTurn is Json { day: Date? }

fn record_turn(caller: SignedIn<Text>, request: Request, name: Str, new: NewTurn) -> Response {
  save(caller, request, name, new.day, :turn)
}

data NewLoss is Json { kg: Kg, reason: Words, day: Date? }

fn record_loss(caller: SignedIn<Text>, request: Request, name: Str, new: NewLoss) -> Response {
  save(caller, request, name, new.day, :loss(Loss { kg: new.kg, reason: new.reason }))
}

fn save(caller: SignedIn<Text>, request: Request, name: Str, day: Date?, work: Work) -> Response {
  database.write(request, caller, (state, tx) => {
    number = yard.record_work(edit state, tx, name, calendar.day_for_record(tx, day), work)
    history.created(state, number)
  })
}
