// Judges releases again, on their windrows' records as now corrected.
import ./diary { Diary }
import ./records { Evidence, Record }
import ./sanitation { Doubt }
import ./state { State }

// Keeps each windrow's diary for its other releases. It borrows the state, so none can go stale.
pub type Review { pub readonly state: read State, diaries: Map<Text, Diary> }

pub fn Review.new(state: State) -> Review { Review { state, diaries: Map() } }

// Returns none if the release is sound.
pub fn Review.doubt(edit self, entry: Int, release: Record, evidence: Evidence) -> Doubt? {
  (state, name) = (@state, release.windrow)
  diary = @diaries.get_or_insert_by(name, () => Diary(state.marks_of(name)))
  sanitation.find_doubt(evidence, diary, state.count_before(name, entry), release.day.day_number())
}
