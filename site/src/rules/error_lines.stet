// Finds the line that names an error, among a log's other lines.
import ./frames {
  could_name_an_error, heading_name, is_class_name, is_error_name, prefix_of, read_frame,
}
import ./timestamps { without_last_timestamp }
import ./trace { Cause }

// An error, and which of the lines names it.
pub data Named { at: Size, cause: Cause }

// The line before the frames names their error, unless it's the rest of a message. That would be
// indented, or be a sentence that ends in a class's name.
pub fn heading_before_frames(lines: [Str], frame: Str) -> Named? {
  line = try lines.last()
  if heading_in(line) is some(cause) {
    ends_a_sentence = cause.message.is_empty() and is_in_a_sentence(cause, line)
    if line.starts_with("  ") or ends_a_sentence { return last_heading(lines) }
    return Named { at: lines.size - 1, cause }
  }

  cause = heading_above(line, frame) else return last_heading(lines)
  named = Named { at: lines.size - 1, cause }
  if may_end_a_message(lines, frame) { last_heading(lines) else named } else { named }
}

// A name such as AccessDenied is only known for an error's by its place, straight above a frame.
// With no message it needs two capitals and no colon, unlike a log's "Done" or "StackTrace:".
pub fn heading_above(line: Str, frame: Str) -> Cause? {
  own = after_prefix(line, frame)
  cause = try find_heading([own], could_name_an_error)?.cause
  if not cause.message.is_empty() { return cause }
  capitals = cause.kind.bytes.count(byte => byte is 'A'..='Z')
  is_bare_name = own.trim_end().ends_with(cause.kind) and not is_in_a_sentence(cause, own)
  if is_bare_name and capitals >= 2 { cause } else { none }
}

// Whether the last line, such as "Position: 12", is indented, or is joined to an error's line by
// nothing but blank lines, indented ones and others like it.
fn may_end_a_message(lines: [Str], frame: Str) -> Bool {
  for at, line in reverse lines {
    own = after_prefix(line, frame)
    if heading_in(own) is some(cause) {
      return not is_in_a_sentence(cause, own) and may_go_on(own[own.cut_text(cause.kind).0.size..])
    }

    if own.starts_with("  ") {
      if at == lines.size - 1 { return true }
    } else if not own.is_blank() and heading_above(line, frame) is none {
      break
    }
  }

  false
}

// A blank line may have lost the end of its prefix, which was taken for a timestamp.
pub fn after_prefix(line: Str, frame: Str) -> Str {
  prefix = prefix_of(frame)
  if prefix.starts_with(line) { "" } else { line.trim_prefix(prefix) }
}

fn is_in_a_sentence(cause: Cause, line: Str) -> Bool {
  line.cut_text(cause.kind).0.trim_end().bytes.last() is some('a'..='z')
}

pub fn last_heading(lines: [Str]) -> Named? {
  find_heading(lines, is_error_name) else find_heading(lines, is_qualified_class)
}

pub fn heading_in(line: Str) -> Cause? { last_heading([line])?.cause }

// Whatever follows this text on its line is an error's message.
pub fn names_an_error(text: Str) -> Bool { find_heading([text], is_error_name) is not none }

pub fn starts_a_trace(line: Str, next: Str?) -> Bool {
  if heading_in(line) is not none or is_traceback(line) or is_dotnet_overflow(line) { return true }
  next is some(frame)
    and read_frame(frame) is some((language, _))
    and language is not :python
    and heading_above(line, frame) is not none
}

// This heading has no class in it.
pub fn is_dotnet_overflow(line: Str) -> Bool { line.ends_with("Stack overflow.") }

// Python prints no heading above a script's syntax error, and its one frame has no function.
pub fn is_syntax_error(frame: Str) -> Bool {
  frame.contains(`File "`)
    and not frame.contains(", in ")
    and read_frame(frame) is some((:python, _))
}

// Whether the lines under a heading may be more of its message. Logback prints "null" for none, and
// Java's OutOfMemoryError, which often has no frames, has a message of one line.
pub fn may_go_on(heading: Str) -> Bool {
  heading_name(heading.trim()) is some(name)
    and is_class_name(name)
    and name != "java.lang.OutOfMemoryError"
    and heading.cut(':').1 is some(message)
    and without_last_timestamp(message).trim() != "null"
}

pub fn is_traceback(line: Str) -> Bool { line.contains("Traceback (most recent call last)") }

pub fn has_message(line: Str) -> Bool {
  find_heading([line], could_name_an_error) is some(named) and not named.cause.message.is_empty()
}

fn is_qualified_class(word: Str) -> Bool { word.has('.') and is_class_name(word) }

fn find_heading(lines: [Str], is_name: fn(Str) -> Bool) -> Named? {
  for at, line in reverse lines {
    var rest = line.trim()
    while not rest.is_empty() {
      if heading_name(rest) is some(name) and is_name(name) {
        return Named { at, cause: cause_from(rest) }
      }

      rest = rest.cut(' ').1 else ""
    }
  }

  none
}

pub fn cause_from(heading: Str) -> Cause {
  (kind, message) = heading.cut(if heading.trim().cut(' ').0.ends_with(";") { ';' } else { ':' })
  Cause { kind: kind.trim().cut(' ').0, message: (message else "").trim() }
}
