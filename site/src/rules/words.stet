// What the words of a scrubbed line are made of.
import ./accounts { bullet }

pub const digits = ascii_set("0123456789")
pub const letters = ascii_set_where(c => c is 'a'..='z' | 'A'..='Z')

// The name of a class or a call, with its package.
pub const name_bytes =
  ascii_set_where(c => c is 'a'..='z' | 'A'..='Z' | '0'..='9' | '_' | '$' | '.')

// A log is masked before it's read. So any number in a trace may have lost its digits, if it's
// very long, or makes a long one with the timestamp beside it.
pub const masked_digit: Text = "{bullet}"

pub fn starts_masked(text: Str) -> Bool { text.starts_with(masked_digit) }

pub fn is_number_or_masked(word: Str) -> Bool { word.to_int() is not none or starts_masked(word) }
