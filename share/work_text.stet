// The text that a student hands in.

// An unfinished text has the same limit. The message below can't name it, so change both.
pub const max_characters = 50_000

pub type WorkText = Text
  where not it.is_blank() and it.char_count() <= max_characters,
    "Enter your work, in up to 50,000 characters."
