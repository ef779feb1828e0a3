// Decides which of a log's lines name an error. Any line may mention a class, so an error's line is
// known in one of three ways:
// - `error_by_name`: anywhere, if its name ends in a word such as Error, or has a package.
// - `error_by_place`: straight above a frame, where any class's name will do.
// - `python_error`: under Python's frames, where it has to be the line's first word.
import ./frames { read_frame }
import ./prefixes { after_prefix, after_python_prefix }
import ./timestamps { without_last_timestamp }
import ./trace { Cause }
import ./words { name_bytes }

// An error, and which of the lines names it.
pub data Named { at: Size, cause: Cause }

pub fn error_by_name(line: Str) -> Cause? { last_error_by_name([line])?.cause }

pub fn last_error_by_name(lines: [Str]) -> Named? {
  last_named(lines, is_error_class) else last_named(lines, is_class_in_a_package)
}

// A name such as AccessDenied is only known for an error's by its place. With no message it needs
// two capitals and no colon, unlike a log's "Done" or "StackTrace:".
pub fn error_by_place(line: Str, frame: Str) -> Cause? {
  own = after_prefix(line, frame)
  cause = try last_named([own], is_any_class_or_error)?.cause
  if not cause.message.is_empty() { return cause }
  capitals = cause.kind.bytes.count(byte => byte is 'A'..='Z')
  is_bare_name = own.trim_end().ends_with(cause.kind) and not follows_a_word(cause, own)
  if is_bare_name and capitals >= 2 { cause } else { none }
}

// The lines of source between Python's frames can name errors too, but they're indented further.
pub fn python_error(line: Str, frame: Str) -> Cause? {
  own = try after_python_prefix(line, frame)
  if is_python_class(own.cut(':').0.trim()) { cause_from(own) } else { none }
}

// Which of the lines above a frame names the error that it belongs to. It's the last line, unless
// that's the rest of a message. That would be indented, or be a sentence that ends in a class's
// name.
pub fn owner_of_frames(lines: [Str], frame: Str) -> Named? {
  line = try lines.last()
  if error_by_name(line) is some(cause) {
    is_mentioned = cause.message.is_empty() and follows_a_word(cause, line)
    if line.starts_with("  ") or is_mentioned { return last_error_by_name(lines) }
    return Named { at: lines.size - 1, cause }
  }

  cause = error_by_place(line, frame) else return last_error_by_name(lines)
  named = Named { at: lines.size - 1, cause }
  if may_end_a_message(lines, frame) { last_error_by_name(lines) else named } else { named }
}

// A last line such as "Position: 12" looks like an error's. It may be the end of a message if it's
// indented, or if each line between it and an earlier error's is blank, indented or of the same
// form.
fn may_end_a_message(lines: [Str], frame: Str) -> Bool {
  for at, line in reverse lines {
    own = after_prefix(line, frame)
    if error_by_name(own) is some(cause) {
      return not follows_a_word(cause, own)
        and message_may_go_on(own[own.cut_text(cause.kind).0.size..])
    }

    if own.starts_with("  ") {
      if at == lines.size - 1 { return true }
    } else if not own.is_blank() and error_by_place(line, frame) is none {
      break
    }
  }

  false
}

// Whether the lines under an error's may be more of its message. Logback prints "null" for none,
// and Java's OutOfMemoryError, which often has no frames, has a message of one line.
pub fn message_may_go_on(heading: Str) -> Bool {
  leading_name(heading.trim()) is some(name)
    and is_class_name(name)
    and name != "java.lang.OutOfMemoryError"
    and heading.cut(':').1 is some(message)
    and without_last_timestamp(message).trim() != "null"
}

// Whether a lower-case word comes straight before the error's name, as in "of type a.Rates".
fn follows_a_word(cause: Cause, line: Str) -> Bool {
  line.cut_text(cause.kind).0.trim_end().bytes.last() is some('a'..='z')
}

// Whether a line could be the first of a trace, in any runtime.
pub fn starts_a_trace(line: Str, next: Str?) -> Bool {
  if error_by_name(line) is not none or is_traceback(line) or is_dotnet_overflow(line) {
    return true
  }

  next is some(frame)
    and read_frame(frame) is some((language, _))
    and language is not :python
    and error_by_place(line, frame) is not none
}

pub fn is_traceback(line: Str) -> Bool { line.contains("Traceback (most recent call last)") }

// This error's line has no class in it.
pub fn is_dotnet_overflow(line: Str) -> Bool { line.ends_with("Stack overflow.") }

// If the start of a line has such a class, the rest of it is that error's message.
pub fn has_error_class(text: Str) -> Bool { last_named([text], is_error_class) is not none }

pub fn has_message(line: Str) -> Bool {
  last_named([line], is_any_class_or_error) is some(named) and not named.cause.message.is_empty()
}

// The last line that has such a name, in the place where an error's would be.
fn last_named(lines: [Str], is_name: fn(Str) -> Bool) -> Named? {
  for at, line in reverse lines {
    var rest = line.trim()
    while not rest.is_empty() {
      if leading_name(rest) is some(name) and is_name(name) {
        return Named { at, cause: cause_from(rest) }
      }

      rest = rest.cut(' ').1 else ""
    }
  }

  none
}

// The first word, if it's placed as an error's name is: alone, or before ":", an XML error's ";",
// Node's " [CODE]:" or .NET's " (CODE):".
pub fn leading_name(text: Str) -> Str? {
  (word, after) = text.cut(' ')
  code = (after else "").cut(' ').0
  has_code = (code.starts_with("[") and code.ends_with("]:"))
    or (code.starts_with("(") and code.ends_with("):"))
  if after is none or has_code { return word.trim_suffix(":") }
  word.strip_suffix(":") else word.strip_suffix(";")
}

// A heading is an error's line from its name on.
pub fn cause_from(heading: Str) -> Cause {
  (kind, message) = heading.cut(if heading.trim().cut(' ').0.ends_with(";") { ';' } else { ':' })
  Cause { kind: kind.trim().cut(' ').0, message: (message else "").trim() }
}

// `Timeout` or `java.io.IOException`. The kinds of name below are all built on this.
fn is_class_name(word: Str) -> Bool {
  class = word.cut_last('.').1 else word
  word.bytes.all(byte => name_bytes.has(byte))
    and class.get(0) is some('A'..='Z')
    and class.bytes.any(byte => byte is 'a'..='z')
}

const error_endings = ["Exception", "Error", "Throwable", "Failure", "Fault"]

pub fn is_error_class(word: Str) -> Bool {
  is_class_name(word) and error_endings.any(ending => word.ends_with(ending))
}

fn is_class_in_a_package(word: Str) -> Bool { word.has('.') and is_class_name(word) }

// Any class can be thrown, and some of Node's packages call theirs `error`.
fn is_any_class_or_error(word: Str) -> Bool {
  is_class_name(word)
    or (word.bytes.all(byte => name_bytes.has(byte)) and word.lower_ascii().ends_with("error"))
}

// These common errors of Python's own library have no capital. They're listed by name, since any
// other lower-case word under a frame may be a line of source that has lost its indent.
const lower_case_python_errors = [
  "socket.gaierror", "socket.timeout", "re.error", "struct.error", "zlib.error",
]

// A class that's defined in a function is printed as `load.<locals>.Stale`.
fn is_python_class(word: Str) -> Bool {
  is_class_name(word.replace("<locals>.", "")) or lower_case_python_errors.has(word)
}
