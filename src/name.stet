// The names of institutions, projects, tiles, exposures and stacks.

const name_chars =
  ascii_set_where(c => c is 'a'..='z' | 'A'..='Z' | '0'..='9' | '-' | '_' | '.' | '+' | ':')

// A name has to work as one segment of a path, so it can't be "..", or have a slash.
pub type Name = Text
  where is_name(it), "must be 1 to 64 letters, digits or -_.+: and not begin with a dot"

fn is_name(text: Str) -> Bool {
  1 <= text.size <= 64 and text[0] != '.' and text.bytes.all(c => name_chars.has(c))
}

test is_name {
  "DES0219-0458" => true
  "J1234+56.7_r" => true
  ""             => false
  ".."           => false
  "a/b"          => false
  "a b"          => false
}
