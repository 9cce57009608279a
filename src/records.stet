// What the log is made of.
import json { Json }
import ./access { Role }

const name_characters = ascii_set("abcdefghijklmnopqrstuvwxyz0123456789-")

// Capitals are refused, so that "North" and "north" can't be two piles.
pub type WindrowName = Text
  where 1 <= it.size <= 40 and it.bytes.all(byte => name_characters.has(byte)),
    "has to be 1 to 40 lower-case letters, digits or hyphens"

pub data Opening { windrow: WindrowName }

// What one change did. Auditors are sent all of it.
pub type Event = opened(Opening)
pub Event is Json { tag = :member("action") }

pub data Entry { at: Moment, by: Text, role: Role, event: Event }

// Returns the windrows whose histories show this event.
pub fn Event.windrows(self) -> List<Text> {
  match self {
    :opened(opening) => [opening.windrow]
  }
}
