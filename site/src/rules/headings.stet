// Finds the line that names an error, among a log's other lines.
import ./frames { heading_name, is_class_name, is_error_name }
import ./log_line { without_last_timestamp }
import ./trace { Cause }

// An error, and which of the lines names it.
pub data Named { at: Size, cause: Cause }

// The line before the frames names their error, unless it's the rest of a message. That would be
// indented, or be a sentence that ends in a class's name.
pub fn heading_before_frames(lines: [Str]) -> Named? {
  line = try lines.last()
  cause = heading_in(line) else return last_heading(lines)
  before = line.cut_text(cause.kind).0.trim_end()
  ends_a_sentence = cause.message.is_empty() and before.bytes.last() is some('a'..='z')
  if line.starts_with("  ") or ends_a_sentence { return last_heading(lines) }
  Named { at: lines.size - 1, cause }
}

pub fn last_heading(lines: [Str]) -> Named? {
  find_heading(lines, is_error_name) else find_heading(lines, is_qualified_class)
}

pub fn heading_in(line: Str) -> Cause? { last_heading([line])?.cause }

// Whatever follows this text on its line is an error's message.
pub fn names_an_error(text: Str) -> Bool { find_heading([text], is_error_name) is not none }

pub fn starts_a_trace(line: Str) -> Bool {
  heading_in(line) is not none or is_traceback(line) or is_dotnet_overflow(line)
}

// This heading has no class in it.
pub fn is_dotnet_overflow(line: Str) -> Bool { line.ends_with("Stack overflow.") }

// Python prints no heading above a script's syntax error, and its one frame has no function.
pub fn is_syntax_error(frame: Str) -> Bool {
  frame.contains(`File "`) and not frame.contains(", in ")
}

// Whether the lines under a heading may be more of its message. Logback prints "null" for none.
pub fn may_go_on(heading: Str) -> Bool {
  heading_name(heading.trim()) is some(name)
    and is_class_name(name)
    and heading.cut(':').1 is some(message)
    and without_last_timestamp(message).trim() != "null"
}

pub fn is_traceback(line: Str) -> Bool { line.contains("Traceback (most recent call last)") }

pub fn has_message(line: Str) -> Bool {
  find_heading([line], is_class_name) is some(named) and not named.cause.message.is_empty()
}

fn is_qualified_class(word: Str) -> Bool { word.has('.') and is_class_name(word) }

fn find_heading(lines: [Str], is_name: fn(Str) -> Bool) -> Named? {
  for at, line in reverse lines {
    var rest = line.trim()
    while not rest.is_empty() {
      if heading_name(rest) is some(name) and is_name(name) {
        return Named { at, cause: cause_from(rest) }
      }

      rest = rest.cut(' ').1 else ""
    }
  }

  none
}

pub fn cause_from(heading: Str) -> Cause {
  (kind, message) = heading.cut(':')
  Cause { kind: kind.trim().cut(' ').0, message: (message else "").trim() }
}
