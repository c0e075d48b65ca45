// The names that callers choose for things. They're in lower case, so each has just one spelling,
// and fits in a path as it is.

pub type Name = Text
  where is_name(it),
    "must be 1 to 64 lower-case letters, digits, dots, hyphens or underscores, and not begin with a dot"

pub type Title = Text
  where not it.is_blank() and it.size <= 400, "must be 1 to 400 bytes, and not blank"

fn is_name(text: Str) -> Bool {
  1 <= text.size <= 64
    and not text.starts_with(".")
    and text.bytes.all(byte => byte is 'a'..='z' | '0'..='9' | '.' | '-' | '_')
}

pub fn has_repeats(names: [Name]) -> Bool { Set.of(names).size < names.size }

expect is_name("screen-reader") and is_name("24.04_rc1") and is_name("a".repeat(64))
expect not is_name(each("", "..", "Wifi", "a/b", "a b")) and not is_name("a".repeat(65))
