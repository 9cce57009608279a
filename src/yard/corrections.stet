// Changes a record's weight or temperature, or strikes it out.
part of yard

pub type Fix = weight(Kg) | temperature(Celsius) | void

pub fn correct(edit state: State, tx: Tx, entry: Int, fix: Fix, reason: Words) -> Int {
  role = access.require_role(tx, :supervisor)
  if not state.history.has(entry) { fail error.not_found("no entry has that number") }
  was = state.records.get(entry) else fail error.conflict(
    "that entry isn't a windrow's record, or has been struck out",
    code: "not_correctable",
  )

  now = fixed(was.fact, fix).map(fact => Record { ..was, fact })
  kg_kept = if now is some(record) { state.kg_added(record.fact) } else { 0 }
  refuse_shortfall(state, was.windrow, entry, kg_taken: state.kg_added(was.fact) - kg_kept)
  if now is some(record) {
    state.records.put(entry, record)
    totals.amend(edit state.windrows, was, record)
  } else {
    state.records.remove(entry)
    totals.take_back(edit state.windrows, was)
  }

  state.log(tx, role, :corrected(Correction { corrects: entry, reason, was, now }))
}

// Returns none for a fact that's struck out.
fn fixed(fact: Fact, fix: Fix) -> Fact? {
  match (fact, fix) {
    (:release(_), _) => fail error.conflict("a release can't be changed", code: "release_is_final")
    (_, :void) => none
    (:batch(batch), :weight(kg)) => :batch(Batch { ..batch, kg })
    (:loss(loss), :weight(kg)) => :loss(Loss { ..loss, kg })
    (:reading(_), :temperature(celsius)) => :reading(Reading { celsius })
    else => fail error.conflict(
      "kg corrects a batch or a loss, and celsius a reading",
      code: "wrong_field",
    )
  }
}

fn refuse_shortfall(state: State, name: Str, entry: Int, kg_taken: Int) {
  short = shortfalls.find(state, name, entry, kg_taken) else return

  // A windrow's name is safe to log and to show, since it's only letters, digits and hyphens.
  reason = error.any_text("this would leave {short.windrow} short at entry {short.entry}")
  fail error.conflict(reason, code: "not_enough_mass")
}
