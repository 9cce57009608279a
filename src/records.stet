// What the log is made of. Auditors are sent every field of these.
import json { Json }
import time { Date }
import ./access { Role }
import ./mass { Movement }

const name_characters = ascii_set("abcdefghijklmnopqrstuvwxyz0123456789-")

// Capitals are refused, so that "North" and "north" can't be two piles.
pub type WindrowName = Text
  where 1 <= it.size <= 40 and it.bytes.all(byte => name_characters.has(byte)),
    "has to be 1 to 40 lower-case letters, digits or hyphens"

pub type Kg = Int where 1 <= it <= 1_000_000_000

// The range also refuses a hot pile's temperature in Fahrenheit, such as 131.
pub type Celsius = Decimal(1) where -50 <= it <= 120

pub type Words = Text
  where not it.is_blank() and it.size <= 1000, "can't be blank, or over 1,000 bytes"

pub type RequiredDays = Int where it >= 1
pub type RequiredTurns = Int where it >= 0

// Sanitation takes `days` days in a row at `celsius` or more, and `turns` turns during them.
pub data Policy { celsius: Celsius, days: RequiredDays, turns: RequiredTurns }
pub Policy is Json

pub data Batch { kg: Kg, material: Words }
pub data Reading { celsius: Celsius }
pub data Loss { kg: Kg, reason: Words }

// `kg` is what the other windrow had at the time.
pub data Merge { from: Text, kg: Int }

// The run that a release was approved on, and the policy at the time.
pub data Evidence { policy: Policy, first_day: Date, days: Int, turns: Int }
pub data Release { kg: Kg, destination: Words, evidence: Evidence }

// Something that happened to a windrow.
pub type Fact =
  | batch(Batch)
  | reading(Reading)
  | turn
  | merge(Merge)
  | loss(Loss)
  | release(Release)

pub Fact is Json { tag = :member("type") }

pub data Record { windrow: Text, day: Date, fact: Fact }
pub Record is Json

// All that sanitation needs of a record. A windrow is judged on every record that it has ever had,
// so this leaves out their text.
pub data Mark { day: Date, kind: Kind }
pub type Kind = batch | reading(Reading) | turn | merge | loss | release

pub fn Record.mark(self) -> Mark {
  // Nothing that's judged is lost or made up on the way.
  claim result.day == @day
  claim (result.kind is :batch | :merge) == (@fact is :batch(_) | :merge(_))
  claim (result.kind is :turn) == (@fact is :turn)
  claim every reading: Reading {
    (result.kind == :reading(reading)) == (@fact == :reading(reading))
  }

  kind: Kind = match @fact {
    :batch(_) => :batch
    :reading(reading) => :reading(reading)
    :turn => :turn
    :merge(_) => :merge
    :loss(_) => :loss
    :release(_) => :release
  }

  Mark { day: @day, kind }
}

// An *arrival* is a batch or a merge: a record that brings material to a windrow.
pub table Kind.is_arrival(self) -> Bool {
  :batch or :merge                          => true
  :reading(_) or :turn or :loss or :release => false
}

pub table Fact.moves_mass(self) -> Bool {
  :batch(_) or :merge(_) or :loss(_) or :release(_) => true
  :reading(_) or :turn                              => false
}

pub fn Fact.movement(self) -> Movement {
  match self {
    :batch(batch) => Movement { input: batch.kg }
    :merge(merge) => Movement { merged_in: merge.kg }
    :loss(loss) => Movement { lost: loss.kg }
    :release(release) => Movement { released: release.kg }
    :reading(_) | :turn => Movement {}
  }
}

// Returns the windrow that a merge took away.
pub fn Record.source(self) -> Text? {
  if @fact is :merge(merge) { merge.from } else { none }
}

fn Record.windrows(self) -> List<Text> {
  if @fact is :merge(merge) { [@windrow, merge.from] } else { [@windrow] }
}

pub data Opening { windrow: WindrowName }

// `corrects` is the number of the record's own entry. A record that was struck out has no `now`.
pub data Correction { corrects: Int, reason: Words, was: Record, now: Record? }

// A record that was struck out counts again. `restores` is the number of the record's own entry,
// and `from` is a merge's source.
pub data Restoration { restores: Int, windrow: Text, from: Text?, reason: Words }

// The customer was told not to use a load. `release` is the number of that release's entry.
pub data Recall { release: Int, windrow: Text, reason: Words }

// A recall no longer counts. `cancels` is the number of that recall's entry.
pub data Cancellation { release: Int, cancels: Int, windrow: Text, reason: Words }

// What one change did.
pub type Event =
  | set_policy(Policy)
  | opened(Opening)
  | recorded(Record)
  | corrected(Correction)
  | recalled(Recall)
  | restored(Restoration)
  | recall_cancelled(Cancellation)

pub Event is Json { tag = :member("action") }

pub data Entry { at: Moment, by: Text, role: Role, event: Event }

// Returns the windrows whose histories show this event.
pub fn Event.windrows(self) -> List<Text> {
  match self {
    :set_policy(_) => []
    :opened(opening) => [opening.windrow]
    :recorded(record) => record.windrows()
    :corrected(correction) => correction.was.windrows()
    :recalled(recall) => [recall.windrow]
    :recall_cancelled(cancellation) => [cancellation.windrow]
    :restored(restoration) => if restoration.from is some(source) {
      [restoration.windrow, source]
    } else {
      [restoration.windrow]
    }
  }
}
