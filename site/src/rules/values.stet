// Finds the values in a trace that change from one crash to the next.
import ./accounts { Masked, Replacement, mask_and_replace, only_has_safe_digits }
import ./words { digits, masked_digit }

pub type Value = time | id | address | number | account

// A stretch of text, with the kind of value that it is, if it's one.
pub data Piece { text: Text, value: Value? = none }

const hex_digits = ascii_set("0123456789abcdef")
const value_starts = ascii_set("0123456789abcdefABCDEF")
const word_bytes = ascii_set_where(c => c is 'a'..='z' | 'A'..='Z' | '0'..='9')
const longest_path = 260

// In a shape, 9 stands for a digit and x for a hex digit.
const uuid_shape = "xxxxxxxx-xxxx-xxxx-xxxx-xxxxxxxxxxxx"
const date_shapes = ["2099-99-99", "2099/99/99", "2099.99.99", "99/99/2099", "99.99.2099"]
const clock_shapes = ["99:99:99", "9:99:99"]
const zone_shapes = ["Z", "+99:99", "-99:99", "+9999", "-9999"]

// Masks account numbers, and puts a marker such as <time> in place of each timestamp, id and
// network address. The masking sees the whole text, since part of an account number can pass for a
// date.
pub fn scrub(text: Str) -> Masked {
  // No digit that masking hides is left, whatever is taken for a timestamp or an id.
  claim only_has_safe_digits(result, text)

  mask_and_replace(text, changing_values_in(text))
}

fn changing_values_in(text: Str) -> List<Replacement> {
  var replacements = List<Replacement>(), from = 0
  for piece in split(text, changing_value_at) {
    to = from + piece.text.char_count()
    if piece.value is some(value) {
      replacements.push(Replacement { from, to, marker: marker(value).char_list() })
    }

    from = to
  }

  replacements
}

// Splits a scrubbed message for showing. Durations and long numbers count as values here too.
pub fn pieces_of(message: Str) -> List<Piece> { split(message, masked_value_at) }

fn marker(value: Value) -> Text { "<{value.name}>" }

// `value_at` gives the kind of value that starts at a position, and where it ends.
fn split(text: Str, value_at: fn([u8], Int) -> (Value, Int)?) -> List<Piece> {
  var pieces = List<Piece>(), start = 0, at = 0
  while at < text.size {
    if value_at(text.bytes, at) is some((value, end)) {
      if start < at { pieces.push(Piece { text: text[start..at] }) }
      pieces.push(Piece { text: text[at..end], value })
      (start, at) = (end, end)
    } else {
      at += 1
    }
  }

  if start < text.size { pieces.push(Piece { text: text[start..] }) }
  pieces
}

fn changing_value_at(text: [u8], at: Int) -> (Value, Int)? {
  // Every value starts with a digit, if only a hex one.
  if not value_starts.has(text[at]) or is_word_byte(text, at - 1) { return none }
  if whole_word(text, time_end(text, at)) is some(end) { return (:time, end) }
  if whole_word(text, id_end(text, at)) is some(end) { return (:id, end) }
  (:address, try whole_word(text, address_end(text, at)))
}

fn masked_value_at(text: [u8], at: Int) -> (Value, Int)? {
  if text[at] == '<' {
    value = try Value.all.first_where(value => text[at..].starts_with(marker(value)))
    return (value, at + marker(value).size)
  }

  if bullets_end(text, at) is some(end) { return (:account, end) }
  (:number, try number_end(text, at))
}

fn time_end(text: [u8], at: Int) -> Int? {
  if clock_end(text, at) is some(end) {
    return if ends_a_path(text, at) { none } else { end }
  }

  date = try any_shape_end(text, at, date_shapes)
  if text.get(date) is some('T' | ' ') { clock_end(text, date + 1) else date } else { date }
}

// In app.js?v=2:12:34, what looks like a time is the end of a path, a line and a column.
fn ends_a_path(text: [u8], at: Int) -> Bool {
  before = text[max(at - longest_path, 0)..at]
  word = before[(before.find_last_where(byte => byte.is_space()) else 0)..]
  not word.ends_with(":") and word.any(byte => byte is '/' | '\\' | '?')
}

fn clock_end(text: [u8], at: Int) -> Int? {
  var end = try any_shape_end(text, at, clock_shapes)
  if any_shape_end(text, end, [".9", ",9"]) is not none { end = text.skip(end + 1, digits) }
  any_shape_end(text, end, zone_shapes) else end
}

// A UUID, a memory address, a long hash, or the hash that Java prints after an object's @.
fn id_end(text: [u8], at: Int) -> Int? {
  if shape_end(text, at, uuid_shape) is some(end) { return end }
  if text[at..].starts_with("0x") {
    return shape_end(text, at + 2, "xxxxxxxxx").map(end => text.skip(end, word_bytes))
  }

  end = text.skip(at, hex_digits)
  shortest = if text.get(at - 1) == '@' { 6 } else { 12 }
  if end - at >= shortest and text.skip(at, digits) < end { end } else { none }
}

fn address_end(text: [u8], at: Int) -> Int? {
  var end = try any_shape_end(text, at, ["999", "99", "9"])
  for _ in 0..3 { end = try any_shape_end(text, end, [".999", ".99", ".9"]) }

  if shape_end(text, end, ":9") is none { end } else { text.skip(end + 1, digits) }
}

// The groups of one masked account number are a single value.
fn bullets_end(text: [u8], at: Int) -> Int? {
  var end = try shape_end(text, at, masked_digit)
  loop {
    after_gap = any_shape_end(text, end, [" ", "-", "."]) else end
    end = shape_end(text, after_gap, masked_digit) else return end
  }
}

// Short numbers and those in a name stay, since they're usually codes, as in 503 or ORA-00060.
fn number_end(text: [u8], at: Int) -> Int? {
  if is_word_byte(text, at - 1) or text.get(at - 1) is some('-' | '.' | '_') { return none }
  end = text.skip(at, digits)
  is_duration = end > at and any_shape_end(text, end, ["ms", " ms"]) is not none
  if is_duration or end - at >= 4 { end } else { none }
}

fn any_shape_end(text: [u8], at: Int, shapes: [Str]) -> Int? {
  for shape in shapes {
    if shape_end(text, at, shape) is some(end) { return end }
  }

  none
}

fn shape_end(text: [u8], at: Int, shape: Str) -> Int? {
  for offset, wanted in shape.bytes {
    byte = try text.get(at + offset)
    fits = match wanted {
      '9' => byte.is_digit()
      'x' => byte.to_digit(16) is not none
      else => byte == wanted
    }

    if not fits { return none }
  }

  at + shape.size
}

fn whole_word(text: [u8], end: Int?) -> Int? {
  if is_word_byte(text, try end) { none } else { end }
}

fn is_word_byte(text: [u8], at: Int) -> Bool { text.get(at) is some(byte) and word_bytes.has(byte) }
