// The names that clients choose. Each is checked once, where it's read from a line or from disk.

// Names are lower case, so that one link can't go by two spellings that differ only in case.
pub type Name = Text where is_name(it)

pub type Site = Name
pub type Link = Name

// A round's label is its series' name, an @ and its due time, so no client can choose it.
pub type Label = Text where is_name(it) or is_round_label(it)

fn is_name(text: Str) -> Bool {
  1 <= text.size <= 64 and text.bytes.all(c => c is 'a'..='z' | '0'..='9' | '-' | '.' | '_')
}

fn is_round_label(text: Str) -> Bool {
  (name, due) = text.cut('@')
  is_name(name) and due?.to_int() is not none
}
