// The names that clients choose. Each is checked once, where it's read from a line or from disk.

// Names are lower case, so that one link can't go by two spellings that differ only in case.
pub type Name = Text where is_name(it)

pub type Site = Name
pub type Link = Name

fn is_name(text: Str) -> Bool {
  1 <= text.size <= 64 and text.bytes.all(c => c is 'a'..='z' | '0'..='9' | '-' | '.' | '_')
}
