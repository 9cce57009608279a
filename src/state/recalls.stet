// Finds a release's current recall in the history.
part of state

// Returns the entry of a release's current recall.
pub fn State.recall_of(self, release: Int) -> Int? {
  claim if result is some(number) {
    @is_current_recall(number, release)
  } else {
    every number: Int { not @is_current_recall(number, release) }
  }

  for row in @history.all_with_key(it => it.recall, release).reversed() {
    if @history.count_by(it => it.cancellation, row.key()) == 0 { return row.key() }
  }

  none
}

// Whether that entry recalls the release, and no entry cancels it.
spec fn State.is_current_recall(self, number: Int, release: Int) -> Bool {
  @history.row(number) is some(entry) and recalls(entry, release) and every at: Int {
    not (@history.row(at) is some(other) and cancels(other, number))
  }
}

spec fn State.has_one_recall_at_most(self) -> Bool {
  every release: Int {
    every first: Int {
      every second: Int {
        if @is_current_recall(first, release) and @is_current_recall(second, release) {
          first == second
        }
      }
    }
  }
}

pub proof fn new_state_has_no_second_recall() { claim State {}.has_one_recall_at_most() }

spec fn recalls(entry: Entry, release: Int) -> Bool {
  entry.event is :recalled(recall) and recall.release == release
}

spec fn cancels(entry: Entry, recall: Int) -> Bool {
  entry.event is :recall_cancelled(cancellation) and cancellation.cancels == recall
}
