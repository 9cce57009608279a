// The indexes of the history and of the records.
part of state

pub data HistoryIndexes {
  windrow: store.Index<Text>,
  recall: store.Index<Int>,        // by its release's number
  strike: store.Index<Int>,        // by the number of the record that it struck out
  cancellation: store.Index<Int>,  // by its recall's number
}

pub HistoryIndexes is store.Indexes<Int, Entry> {
  fn add_keys(edit self, _number: Int, entry: Entry) {
    claim every release: Int {
      @recall.has(release) == ((old @recall).has(release) or recalls(entry, release))
    }

    claim every record: Int {
      @strike.has(record) == ((old @strike).has(record) or struck_by(entry, record) is not none)
    }

    claim every recall: Int {
      @cancellation.has(recall) == ((old @cancellation).has(recall) or cancels(entry, recall))
    }

    for name in entry.event.windrows() { @windrow.add(name) }
    if entry.event is :recalled(recall) { @recall.add(recall.release) }
    if entry.event is :recall_cancelled(cancellation) { @cancellation.add(cancellation.cancels) }
    if entry.event is :corrected(correction) and correction.now is none {
      @strike.add(correction.corrects)
    }
  }
}

// A reading is found by its windrow, its day and its temperature in tenths of a degree. Days are
// numbered here, since a proof can follow the order of those keys.
pub data RecordIndexes {
  windrow: store.Index<Text>,
  reading: store.Index<(Text, Int, Int)>,
  movement: store.Index<Text>,             // a record that moves mass, by its windrow
  movement_day: store.Index<(Text, Int)>,  // the same, by its windrow and its day
  batch: store.Index<Int>,                 // by its own number
  release: store.Index<Int>,               // by its own number
  merge: store.Index<Text>,                // by its source
}

pub RecordIndexes is store.Indexes<Int, Record> {
  fn add_keys(edit self, number: Int, record: Record) {
    day = record.day.day_number()
    @windrow.add(record.windrow)
    if record.fact.moves_mass() {
      @movement.add(record.windrow)
      @movement_day.add((record.windrow, day))
    }

    if record.fact is :batch(_) { @batch.add(number) }
    if record.fact is :release(_) { @release.add(number) }
    if record.fact is :merge(merge) { @merge.add_unique(merge.from) }
    if record.fact is :reading(reading) {
      @reading.add((record.windrow, day, reading.celsius.units))
    }
  }
}
