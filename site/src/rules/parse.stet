// Finds the traces in pasted text. A trace's first frame shows which runtime printed it, and that
// runtime's reader, in readers/, separates its causes.
import ./accounts { Masked, only_has_safe_digits }
import ./error_lines { has_message, last_error_by_name }
import ./frames { read_frame }
import ./log_text { Record, Unwrapped, unwrap, with_plain_spaces }
import ./readers/dotnet
import ./readers/java_and_node
import ./readers/node_fields
import ./readers/python
import ./readers/reading { Reading }
import ./timestamps { without_last_timestamp, without_timestamp }
import ./trace { Language, Trace }
import ./values

// A log can have a whole document on one line, but a frame or a heading is near its line's start.
const longest_line = 2000

// A log that's been read. The readings count the lines of `masked`, and `origins` has the pasted
// line that each of those came from. `has_lost_fields` says that a record's other fields aren't
// there.
pub data Parsed {
  masked: Masked,
  readings: List<Reading>,
  origins: List<Int>,
  has_lost_fields: Bool,
}

// All pasted text is read through here, since this order is what keeps account numbers out:
// 1. Unwrap it, since a color or an escape could hide a number from the masking.
// 2. Scrub all of it, so that no later cut can make a number too short to be masked.
// 3. Read what's left, so that a Trace has no timestamps or account numbers.
pub fn parse_log(text: Str, most_traces: Int = Int.max_value()) -> Parsed {
  claim only_has_safe_digits(result.masked, unwrap(text).text)

  Unwrapped { text: plain, records, origins, has_lost_fields } = unwrap(text)
  masked = values.scrub(plain)
  Parsed { readings: read_traces(masked, records, most_traces), masked, origins, has_lost_fields }
}

pub fn Parsed.first(self) -> Reading {
  @readings.first() else Reading { trace: Trace {}, from: 0, to: 0 }
}

// The text's first trace.
pub fn parse(text: Str) -> Trace { parse_log(text, most_traces: 1).first().trace }

// Each trace is read as if the log began where the one before it ended. If there's none, the last
// error that the log names is the only reading.
fn read_traces(log: Masked, records: [Record], most: Int) -> List<Reading> {
  spaced = with_plain_spaces(log.text)
  printed = spaced.lines()
  whole_lines = printed.map(without_timestamp)
  lines = whole_lines.map(line => without_end_stamp(line.first_bytes(longest_line)))
  var readings = List<Reading>(), start = 0
  while readings.size < most {
    (offset, language) = first_frame_in(lines[start..]) else break
    end = next_record(records, start + offset) else lines.size
    (rest, printed_rest) = (lines[start..end], printed[start..end])
    next = read_first(rest, printed_rest, offset, language)

    is_wrapper =
      readings.last()?.trace.language == Language.python and python.starts_with_a_wrapper(rest)
    if not is_wrapper {
      readings.push(Reading { ..next, from: start + next.from, to: start + next.to })
    }

    start += after_later_errors(language, rest, printed_rest, next.to)
  }

  if readings.is_empty() and last_error_by_name(lines) is some(named) {
    return [Reading { trace: Trace { causes: [named.cause] }, from: named.at, to: named.at + 1 }]
  }

  readings
}

fn first_frame_in(lines: [Str]) -> (Int, Language)? {
  for at, line in lines {
    if read_frame(line) is some((language, _)) { return (at, language) }
  }

  none
}

// A trace that starts in one record doesn't go on into the next, even if that names no error.
fn next_record(records: [Record], frame: Int) -> Int? {
  next = records.partition_point(record => record.from <= frame)
  if frame < (try records.get(next - 1)).to { records.get(next)?.from } else { none }
}

// `printed` has the same lines, with their timestamps still on.
fn read_first(lines: [Str], printed: [Str], first_frame: Int, language: Language) -> Reading {
  match language {
    :java => java_and_node.read(lines, first_frame, :java)
    :node => {
      bare = java_and_node.read(lines, first_frame, :node)
      node_fields.with_closing_brackets(bare, printed, lines[first_frame])
    }
    :dotnet => dotnet.read(lines, first_frame)
    :python => python.read(lines, printed, first_frame)
  }
}

// Where the next trace may start, after one was read up to the line `to`. A group's later errors
// aren't read, and aren't traces of their own.
fn after_later_errors(language: Language, lines: [Str], printed: [Str], to: Int) -> Int {
  match language {
    :java => to
    :node => node_fields.after_later_errors(lines, printed, to)
    :dotnet => dotnet.after_later_errors(lines, to)
    :python => python.after_later_errors(lines, printed, to)
  }
}

// A message keeps a time or a number that it ends in.
fn without_end_stamp(line: Str) -> Str {
  shorter = without_last_timestamp(line)
  if shorter.size == line.size or read_frame(shorter) is not none { return shorter }
  if has_message(line) { line } else { shorter }
}
