// Undoes what a log, a terminal or a chat has done to a trace's text.
import ./frames { read_frame }
import ./log_line { without_timestamp }

const color_parameters = ascii_set("0123456789;")

pub fn plain_text(log: Str) -> Text {
  lines = log.lines()
  var text = ""
  for at, line in lines {
    is_escaped = has_escaped_frames(line) and not follows_a_heading(lines.get(at + 1) else "")
    text.add(
      if is_escaped { without_colors(escaped_traces_in(line)) } else { without_colors(line) }
    )
    text.push('\n')
  }

  text
}

// An error's message may quote another service's trace, and that isn't the one to read.
fn follows_a_heading(line: Str) -> Bool {
  without_timestamp(plain(line)).trim_start().starts_with("---> ")
    or (read_frame(plain(line)) is not none and not has_escaped_frames(line))
}

// A Windows path may have \n in it too, but no frame after that.
fn has_escaped_frames(text: Str) -> Bool {
  text.contains(`\n`)
    and plain(unescaped(text)).lines()[1..].any(line => read_frame(line) is not none)
}

// If a trace is in quotes, what's outside them belongs to the log.
fn escaped_traces_in(line: Str) -> Text {
  for quote in `"'`.bytes {
    traces = strings_in(line, quote).filter(string => has_escaped_frames(string))
    if not traces.is_empty() { return traces.map(trace => unescaped(trace)).join("\n") }
  }

  unescaped(line)
}

fn strings_in(line: Str, quote: u8) -> List<Text> {
  var strings = List<Text>(), start: Int? = none, at = 0
  while at < line.size {
    if line[at] == quote {
      if start is some(from) { strings.push(line[from..at]) }
      start = if start is none { at + 1 } else { none }
    }

    at += if line[at] == '\\' { 2 } else { 1 }
  }

  strings
}

fn unescaped(text: Str) -> Text {
  var kept = "", rest = text
  while rest.find('\\') is some(at) {
    (c, size) = first_escape(rest[at..]) else ('\\', 1)
    kept.add(rest[..at])
    kept.push_char(c)
    rest = rest[at + size..]
  }

  kept + rest
}

fn first_escape(text: Str) -> (Char, Int)? {
  match try text.get(1) {
    'n' => ('\n', 2)
    'r' => ('\r', 2)
    't' => ('\t', 2)
    '\\' | '/' | '"' | '\'' => (Char(text[1]), 2)
    'x' => (try char_in_hex(text, 4), 4)
    'u' => (try char_in_hex(text, 6), 6)
    else => none
  }
}

fn char_in_hex(escape: Str, size: Int) -> Char? {
  whole = escape.first_bytes(size)
  if whole.size < size { return none }
  Char.of(u32(try whole[2..].parse_digits(16)))
}

fn plain(text: Str) -> Text { with_plain_spaces(without_colors(text)) }

// A chat may have put no-break spaces in.
pub fn with_plain_spaces(text: Str) -> Text { text.replace("\t", "    ").replace("\u{a0}", " ") }

fn without_colors(text: Str) -> Text {
  var kept = "", rest = text
  while rest.cut_text("\u{1b}[") is (before, some(code)) {
    kept.add(before)
    command = code.trim_start_chars(color_parameters)
    rest = command.strip_prefix("m") else command.trim_prefix("K")
  }

  kept + rest
}
