// The names, dates and amounts that callers send, each with its limits.

// The id of a site, a meter or a supply. It's safe in a path, and has only one spelling.
pub type Name = Text where is_name(it), "must be 1 to 64 lower-case letters, digits, - or _"

fn is_name(text: Str) -> Bool {
  1 <= text.size <= 64 and text.bytes.all(byte => byte is 'a'..='z' | '0'..='9' | '-' | '_')
}

expect is_name("uk-grid_2") and not is_name("") and not is_name("Leeds") and not is_name("a/b")

// A short text for people to read.
pub type Label = Text where not it.is_blank() and it.size <= 500, "must have 1 to 500 bytes"
