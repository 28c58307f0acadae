// The names that people give to things.

const name_chars = ascii_set_where(c => c is 'a'..='z' | '0'..='9' | '-' | '_' | '.')

// There are no capitals, so that "LON" and "lon" can't be taken for two places.
pub type Name = Text
  where 1 <= it.size <= 64 and it.bytes.all(c => name_chars.has(c)),
    "must be 1 to 64 lower-case letters, digits, dashes, underscores or dots"
