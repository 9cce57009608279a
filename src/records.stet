// What the log is made of.

const name_characters = ascii_set("abcdefghijklmnopqrstuvwxyz0123456789-")

// Capitals are refused, so that "North" and "north" can't be two piles.
pub type WindrowName = Text
  where 1 <= it.size <= 40 and it.bytes.all(byte => name_characters.has(byte)),
    "has to be 1 to 40 lower-case letters, digits or hyphens"
