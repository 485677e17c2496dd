// The names that callers choose.

const name_chars = ascii_set_where(c => c is 'a'..='z' | 'A'..='Z' | '0'..='9' | '-' | '_' | '.')

// A serial number, a model or a customer. It can stand in a URL's path as it is.
pub type Name = Text
  where is_name(it), "must be 1 to 64 letters, digits, '-', '_' or '.', and not begin with '.'"

fn is_name(text: Str) -> Bool {
  1 <= text.size <= 64 and not text.starts_with(".") and text.bytes.all(c => name_chars.has(c))
}

expect ["FZ-500", "4711", "mueller_gmbh.2"].all(text => is_name(text))
expect not ["", "..", "a/b", "a b", "müller", "a".repeat(65)].any(text => is_name(text))

// An alarm's code as its controller spells it, such as "700012" or "SV0401".
pub type Code = Text where is_code(it), "must be 1 to 64 bytes, with no control characters"

fn is_code(text: Str) -> Bool {
  1 <= text.size <= 64 and text.bytes.all(c => c >= ' ' and c != 127)
}

expect ["700012", "Kühlmittel fehlt", "a".repeat(64)].all(text => is_code(text))
expect not ["", "a\nb", "a\u{7f}", "a".repeat(65)].any(text => is_code(text))
