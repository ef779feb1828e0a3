// Reads one line of a trace as a frame. A log may have put anything in front of it.
import ./trace { Frame, Language }

const name_bytes = ascii_set_where(c => c is 'a'..='z' | 'A'..='Z' | '0'..='9' | '_' | '$' | '.')
const digits = ascii_set("0123456789")
const error_endings = ["Exception", "Error", "Throwable", "Failure", "Fault"]

// A compiler or a runtime numbers the code that it generates, and the number follows one of these.
const before_serial_numbers = ["$", "$Proxy", "jdk.proxy", "Accessor", "__", "DisplayClass"]

pub fn read_frame(line: Str) -> (Language, Frame)? {
  call = try after_at(line)
  (:java, try java_frame(call))
}

// Whether a word could be a class's name, such as `Timeout` or `java.io.IOException`.
pub fn is_class_name(word: Str) -> Bool {
  class = word.cut_last('.').1 else word
  word.bytes.all(byte => name_bytes.has(byte))
    and class.get(0) is some('A'..='Z')
    and class.bytes.any(byte => byte is 'a'..='z')
}

pub fn is_error_name(word: Str) -> Bool {
  is_class_name(word) and error_endings.any(ending => word.ends_with(ending))
}

// What follows the word "at", unless that word is in an error's message.
fn after_at(line: Str) -> Str? {
  var rest = line
  loop {
    (word, some(after)) = rest.trim().cut(' ') else return none
    if word == "at" { return after.trim() }
    if word.strip_suffix(":") is some(name) and is_error_name(name) { return none }
    rest = after
  }
}

// java.base/java.util.ArrayList.forEach(ArrayList.java:1511) ~[na:na]
fn java_frame(text: Str) -> Frame? {
  (name, some(rest)) = text.cut('(') else return none
  (place, some(_)) = rest.cut(')') else return none
  is_place = place is "Native Method" | "Unknown Source" | "<generated>"
    or (not place.has(' ') and (place.has('.') or place.has(':')))
  if name.has(' ') or not name.has('.') or not is_place { return none }
  Frame { call: java_call(name), place }
}

// Leaves out the module in front of a call, and what a proxy or a lambda adds to its class's name.
fn java_call(name: Str) -> Text {
  (owner, method) = name.cut_last('.')
  class = owner.cut_text("$$").0.cut_text("/<id>").0
  without_serial_numbers("{class.cut_last('/').1 else class}.{method else ""}")
}

fn without_serial_numbers(name: Str) -> Text {
  var kept = ""
  for c in name.chars {
    is_serial = c.is_digit() and before_serial_numbers.any(before => kept.ends_with(before))
    if not is_serial { kept.push_char(c) }
  }

  kept
}
