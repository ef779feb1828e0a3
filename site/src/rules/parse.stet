// Finds the traces in pasted text, and separates their causes.
import ./accounts { Masked }
import ./error_lines {
  Named, cause_from, error_by_name, error_by_place, has_message, last_error_by_name,
  message_may_go_on, owner_of_frames, starts_a_trace,
}
import ./frames { is_syntax_error, read_frame }
import ./groups { after_later_errors }
import ./log_text { Record, unwrap, with_plain_spaces }
import ./markers {
  Marker, closes_a_bracket, counts_omitted_frames, ends_in_a_count, is_linked, marker_in,
}
import ./prefixes { has_same_prefix, indent_of }
import ./readers/dotnet
import ./readers/python
import ./readers/reading { Reading }
import ./shared_frames { gap_in, with_gaps_filled }
import ./timestamps { without_last_timestamp, without_timestamp }
import ./trace { Cause, Language, Trace }
import ./values

// A log can have a whole document on one line, but a frame or a heading is near its line's start.
const longest_line = 2000

// The text's first trace. It's scrubbed first, so a Trace has no timestamps or account numbers.
pub fn parse(text: Str) -> Trace {
  unwrapped = unwrap(text)
  read(values.scrub(unwrapped.text), unwrapped.records).trace
}

pub fn read(log: Masked, records: [Record] = []) -> Reading {
  read_traces(log, records, most: 1).first() else Reading { trace: Trace {}, from: 0, to: 0 }
}

// Each trace is read as if the log began where the one before it ended. If there's none, the last
// error that the log names is the only reading.
pub fn read_traces(log: Masked, records: [Record], most: Int = Int.max_value()) -> List<Reading> {
  spaced = with_plain_spaces(log.text)
  printed = spaced.lines()
  whole_lines = printed.map(without_timestamp)
  lines = whole_lines.map(line => without_end_stamp(line.first_bytes(longest_line)))
  var readings = List<Reading>(), start = 0
  while readings.size < most {
    (offset, language) = first_frame_in(lines[start..]) else break
    end = next_record(records, start + offset) else lines.size
    (rest, printed_rest) = (lines[start..end], printed[start..end])
    next = read_first(rest, printed_rest, offset, language)

    is_wrapper =
      readings.last()?.trace.language == Language.python and python.starts_with_a_wrapper(rest)
    if not is_wrapper {
      readings.push(Reading { ..next, from: start + next.from, to: start + next.to })
    }

    start += after_later_errors(language, rest, printed_rest, next.to)
  }

  if readings.is_empty() and last_error_by_name(lines) is some(named) {
    return [Reading { trace: Trace { causes: [named.cause] }, from: named.at, to: named.at + 1 }]
  }

  readings
}

fn first_frame_in(lines: [Str]) -> (Int, Language)? {
  for at, line in lines {
    if read_frame(line) is some((language, _)) { return (at, language) }
  }

  none
}

// A trace that starts in one record doesn't go on into the next, even if that names no error.
fn next_record(records: [Record], frame: Int) -> Int? {
  next = records.partition_point(record => record.from <= frame)
  if frame < (try records.get(next - 1)).to { records.get(next)?.from } else { none }
}

// `printed` has the same lines, with their timestamps still on.
fn read_first(lines: [Str], printed: [Str], first_frame: Int, language: Language) -> Reading {
  match language {
    :java => read_java_or_node(lines, first_frame, language)
    :node => with_closing_brackets(
      read_java_or_node(lines, first_frame, language),
      printed,
      lines[first_frame],
    )
    :dotnet => dotnet.read(lines, first_frame)
    :python => python.read(lines, printed, first_frame)
  }
}

// A message keeps a time or a number that it ends in.
fn without_end_stamp(line: Str) -> Str {
  shorter = without_last_timestamp(line)
  if shorter.size == line.size or read_frame(shorter) is not none { return shorter }
  if has_message(line) { line } else { shorter }
}

// Java and Node print an error and then its cause, but Logback may start at the root and print each
// wrapper in turn.
fn read_java_or_node(lines: [Str], first_frame: Int, language: Language) -> Reading {
  (first, body) = opening_error(lines[..first_frame], lines[first_frame])
  from = first?.at else first_frame
  has_more = lines[from..body].any(counts_omitted_frames)
  var causes: List<Cause> = [Cause { ..(first?.cause else Cause {}), has_more }]
  var current = 0
  var to = body
  var suppressed_indent: Int? = none, has_ended = false, has_another = false

  // The lines before this one are a message's, even if they name an error.
  var message_end = lines.size
  for at in body..lines.size {
    line = lines[at]
    if read_frame(line) is some((_, frame)) {
      has_another = has_ended or (at >= message_end and is_syntax_error(line))
      if has_another { break }
      if suppressed_indent is none { causes[current].frames.push(frame) }
      (message_end, to) = (at, at + 1)
    } else if has_ended {
      continue
    } else if gap_in(line) is some(gap) {
      causes[current].frames.push(gap)
      to = at + 1
    } else if marker_in(line) is some((marker, indent, heading)) {
      // A suppressed error's own causes are indented as far as it is.
      if marker is :suppressed or (suppressed_indent is some(depth) and 0 < depth <= indent) {
        suppressed_indent = suppressed_indent else indent
        if has_same_prefix(line, marker.text, lines[first_frame]) { to = at + 1 }
        if ends_in_a_count(lines[at + 1..], lines[first_frame]) { message_end = lines.size }
      } else {
        current = if marker is :wrapped_by { 0 } else { causes.size }
        causes.insert(current, cause_from(heading))
        (suppressed_indent, to) = (none, at + 1)
        message_end = at + heading_size(marker, heading, lines[at..], lines[first_frame])
      }
    } else if counts_omitted_frames(line) {
      message_end = at
      if has_same_prefix(line, "... ", lines[first_frame]) {
        if suppressed_indent is none { causes[current].has_more = true }
        to = at + 1
      }
    } else if lines[at - 1].contains("[errors]:")
        and (error_by_name(line) else error_by_place(line, lines[first_frame]))
          is some(first_of_group) {
      (current, message_end, to) = (causes.size, lines.size, at + 1)
      causes.push(first_of_group)
    } else if at > first_frame and at >= message_end and starts_a_trace(line, lines.get(at + 1)) {
      has_ended = true
    }
  }

  trace = Trace { language, causes: with_gaps_filled(causes.reversed()), has_another }
  Reading { trace, from, to }
}

// How many lines a cause's heading may take, if no frame comes first. A cause of Java's may have no
// frames, so unless a closing count follows, only the next line and any indented ones are its.
fn heading_size(marker: Marker, heading: Str, lines: [Str], frame: Str) -> Int {
  if not message_may_go_on(heading) { return 1 }
  if marker is :node_cause or ends_in_a_count(lines[1..], frame) { return lines.size }
  depth = indent_of(lines[0], frame)
  var size = 2
  while lines.get(size) is some(line) and indent_of(line, frame) > depth { size += 1 }

  size
}

// Node prints an error's cause in braces. Its other fields are there too, but aren't its trace, so
// only the brackets that come straight after the trace belong to it.
fn with_closing_brackets(take reading: Reading, printed: [Str], frame: Str) -> Reading {
  var open = printed[reading.from..reading.to].sum(line => line.count("\{") - line.count("}"))
  while open > 0 and printed.get(reading.to) is some(line) and closes_a_bracket(line, frame) {
    open -= line.count("}")
    reading.to += 1
  }

  reading
}

// The first error, and where its heading ends. The log's earlier lines can sway that, so it's
// looked for again without them.
fn opening_error(head: [Str], frame: Str) -> (Named?, Int) {
  var from = 0
  loop {
    end = from + end_of_opening_error(head[from..], frame)
    named = owner_of_frames(head[from..end], frame) else return (none, end)
    if named.at == 0 { return (Named { ..named, at: from }, end) }
    from += named.at
  }
}

// If the first error has no frames, its heading ends at the next one's marker.
fn end_of_opening_error(head: [Str], frame: Str) -> Int {
  var end = head.size
  while owner_of_frames(head[..end], frame) is some(named) {
    offset = head[named.at..end].find_where(is_linked) else break
    if owner_of_frames(head[..named.at + offset], frame) is none { break }
    end = named.at + offset
  }

  end
}
