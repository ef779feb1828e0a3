// Reads a character that a URL, a program's string or HTML has spelled out.

const named = [("+", ' '), (`\t`, '\t'), (`\/`, '/'), ("&nbsp;", '\u{a0}')]

// The character that `chars` starts by spelling, and the length of that spelling.
pub fn escape_at(chars: [Char]) -> (Char, Size)? {
  if chars.first() is not some('+' | '\\' | '&' | '%') { return none }
  text = Text.from_chars(chars.first_items(longest_escape))
  for (spelling, c) in named {
    if text.starts_with(spelling) { return (c, spelling.size) }
  }

  hex_escape_at(text) else url_escape_at(text)
}

const longest_escape = "%F0%9F%98%80".size

// A program's string spells a character as \xa0 or \u00a0.
pub fn hex_escape_at(text: Str) -> (Char, Size)? {
  if hex_after(text, `\x`, 2) is some(code) { return (try Char.of(code), 4) }
  (try Char.of(try hex_after(text, `\u`, 4)), 6)
}

// A URL spells each of a character's bytes.
fn url_escape_at(text: Str) -> (Char, Size)? {
  var bytes = List<u8>()
  loop {
    bytes.push(u8(try hex_after(text[3 * bytes.size..], "%", 2)))
    if bytes.utf8() is some(whole) { return (whole.char_list()[0], 3 * bytes.size) }
  }
}

fn hex_after(text: Str, prefix: Str, size: Int) -> u32? {
  digits = (try text.strip_prefix(prefix)).first_bytes(size)
  if digits.size == size { u32.of(try digits.parse_digits(16)) } else { none }
}
