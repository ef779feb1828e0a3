// Undoes what a log, a terminal or a chat has done to a trace's text.
import ./escapes { hex_escape_at }
import ./frames { read_frame }
import ./error_lines { has_error_class }
import ./timestamps { without_timestamp }

const color_parameters = ascii_set("0123456789;")

// A log with no colors, in which each escaped trace is on lines of its own. `has_lost_fields` says
// that a trace was taken out of its quotes, and the rest of that line dropped. `origins` has the
// line of the log that each line came from.
pub data Unwrapped {
  text: Text = "",
  has_lost_fields: Bool = false,
  origins: List<Int> = [],
  records: List<Record> = [],
}

// The lines `from..to` came from one record, which holds a trace and not just a line of one.
pub data Record { from: Int, to: Int }

pub fn unwrap(log: Str) -> Unwrapped {
  lines = log.lines()
  has_bare_frames = lines.any(is_wrapped) and lines.any(is_bare_frame)
  var whole = Unwrapped {}
  for at, line in lines {
    if not is_wrapped(line) or (has_bare_frames and is_heading(lines, at)) {
      whole.text.add("{without_colors(line)}\n")
      whole.origins.push(at)
      continue
    }

    // A saved trace is unwrapped again when it's read, so that has to change nothing.
    quoted = quoted_traces_in(line)
    inner = unwrap(unescaped(quoted else line))
    whole.text.add(inner.text)
    from = whole.origins.size
    whole.origins.grow_by(inner.origins.size, at)
    if is_whole_trace(inner.text) { whole.records.push(Record { from, to: whole.origins.size }) }
    if quoted is not none or inner.has_lost_fields { whole.has_lost_fields = true }
  }

  whole
}

// An error's message may quote another service's trace, and that isn't the one to read.
fn is_heading(lines: [Str], at: Int) -> Bool {
  (line, next) = (lines[at], lines.get(at + 1) else "")
  before_quote = line.cut('"').0.cut('\'').0
  is_bare_frame(next)
    or without_timestamp(plain(next)).trim_start().starts_with("---> ")
    or (quoted_traces_in(line) is not none and has_error_class(plain(before_quote)))
}

fn is_bare_frame(line: Str) -> Bool { read_frame(plain(line)) is not none and not is_wrapped(line) }

fn is_wrapped(line: Str) -> Bool {
  has_escaped_frames(line) or quoted_traces_in(line) is not none
}

// A Windows path may have \n in it too, but no frame after that.
fn has_escaped_frames(text: Str) -> Bool {
  text.contains(`\n`)
    and plain(unescaped(text)).lines()[1..].any(line => read_frame(line) is not none)
}

// Some logs have a record for each frame, with its line of source.
fn is_whole_trace(text: Str) -> Bool {
  plain(text).lines()[1..].any(line => read_frame(line) is not none or has_error_class(line))
}

// If a trace is in quotes, what's outside them belongs to the log.
fn quoted_traces_in(line: Str) -> Text? {
  is_record = line.contains(`":`)
  if not is_record and not line.contains(`\n`) { return none }
  for quote in `"'`.bytes {
    traces = strings_in(line, quote).filter(string => has_escaped_frames(string))
    if not traces.is_empty() { return traces.join("\n") }
  }

  // A record's trace may have just one frame, and nothing before it.
  if not is_record { return none }
  frames = strings_in(line, '"').filter(string => starts_with_frame(string, line))
  if frames.is_empty() { none } else { frames.join("\n") }
}

// A short field such as "caller" isn't a trace, unless its whole line would be read as a frame.
fn starts_with_frame(string: Str, line: Str) -> Bool {
  read_frame(plain(unescaped(string)).cut('\n').0) is not none
    and (string.contains(`\n`) or read_frame(plain(line)) is not none)
}

fn strings_in(line: Str, quote: u8) -> List<Text> {
  var strings = List<Text>(), start: Int? = none, at = 0
  while at < line.size {
    if line[at] == quote {
      if start is some(from) { strings.push(line[from..at]) }
      start = if start is none { at + 1 } else { none }
    }

    at += if line[at] == '\\' { 2 } else { 1 }
  }

  // A log may cut a long record off in the middle of a field.
  if start is some(from) and line[..from - 1].trim_end().ends_with(`":`) {
    strings.push(line[from..])
  }

  strings
}

fn unescaped(text: Str) -> Text {
  var kept = "", rest = text
  while rest.find('\\') is some(at) {
    (c, size) = first_escape(rest[at..]) else ('\\', 1)
    kept.add(rest[..at])
    kept.push_char(c)
    rest = rest[at + size..]
  }

  kept + rest
}

fn first_escape(text: Str) -> (Char, Size)? {
  match try text.get(1) {
    'n' => ('\n', 2)
    'r' => ('\r', 2)
    't' => ('\t', 2)
    '\\' | '/' | '"' | '\'' => (Char(text[1]), 2)
    else => hex_escape_at(text)
  }
}

fn plain(text: Str) -> Text { with_plain_spaces(without_colors(text)) }

// A chat may have put no-break spaces in, and newer runtimes put a narrow one before "AM".
pub fn with_plain_spaces(text: Str) -> Text {
  text.replace("\t", "    ").replace("\u{a0}", " ").replace("\u{202f}", " ")
}

pub fn without_colors(text: Str) -> Text {
  var kept = "", rest = text
  while rest.cut_text("\u{1b}[") is (before, some(code)) {
    kept.add(before)
    command = code.trim_start_chars(color_parameters)

    // A code ends in a letter. If it was cut short, these digits may start an account number.
    is_whole = command.get(0) is some('a'..='z' | 'A'..='Z')
    rest = if is_whole { command.strip_prefix("m") else command.trim_prefix("K") } else { code }
  }

  kept + rest
}
