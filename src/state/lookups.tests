import ../no_server { day, tx_for }
import ../records { Reading }
import ../rule_breaking { sample_yard }
import ../yard

// The proof of `marks_of` takes the store's word for its index, so this tries the real one.
test "a windrow's records come once each and in order, and a corrected one keeps its place" {
  var state = sample_yard()
  tx = tx_for(:supervisor)
  _ = yard.correct(edit state, tx, 8, :temperature(70), "misread")
  _ = yard.record_work(edit state, tx, "hot", day(0), :turn)
  expect state.marks_of("hot").map(mark => mark.kind) == [
    :batch,
    :reading(Reading { celsius: 70 }),
    :reading(Reading { celsius: 60 }),
    :release,
    :loss,
    :turn,
  ]
}
