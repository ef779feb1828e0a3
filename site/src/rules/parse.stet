// Finds a trace in pasted text, and separates its causes.
import ./frames { is_class_name, read_frame }
import ./headings {
  cause_from, has_message, heading_before_frames, heading_in, last_heading, starts_a_trace,
}
import ./log_line { without_last_timestamp, without_timestamp }
import ./log_text { plain_text }
import ./markers { counts_omitted_frames, indent_of, is_linked, marker_in }
import ./shared_frames { gap_in, with_gaps_filled }
import ./trace { Cause, Frame, Trace }
import ./values

// A log can have a whole document on one line, but a frame or a heading is near its line's start.
const longest_line = 2000

// The text is scrubbed first, so a Trace has no timestamps or account numbers in it.
pub fn parse(text: Str) -> Trace {
  scrubbed = values.scrub(plain_text(text))
  whole_lines = scrubbed.text.lines().map(without_timestamp)
  lines = whole_lines.map(line => without_end_stamp(line.first_bytes(longest_line)))
  for at, line in lines {
    (language, _) = read_frame(line) else continue
    (causes, has_another) = match language {
      :java | :node => read_java_or_node(lines, at)
      :dotnet => read_dotnet(lines[..at], lines[at..])
      :python => read_python(lines)
    }

    return Trace { language, causes, has_another }
  }

  Trace { causes: if last_heading(lines) is some(named) { [named.cause] } else { [] } }
}

// A message keeps a time or a number that it ends in.
fn without_end_stamp(line: Str) -> Str {
  shorter = without_last_timestamp(line)
  if shorter.size == line.size or read_frame(shorter) is not none { return shorter }
  if has_message(line) { line } else { shorter }
}

// Java and Node print an error and then its cause, but Logback may start at the root and print each
// wrapper in turn. Each reader also says if another trace follows.
fn read_java_or_node(lines: [Str], first_frame: Int) -> (List<Cause>, Bool) {
  body = end_of_first_heading(lines[..first_frame])
  var causes: List<Cause> = [heading_before_frames(lines[..body])?.cause else Cause {}], current = 0
  var suppressed_indent: Int? = none, is_in_message = true, has_ended = false
  for at in body..lines.size {
    line = lines[at]
    if read_frame(line) is some((_, frame)) {
      if has_ended { return (with_gaps_filled(causes.reversed()), true) }
      if suppressed_indent is none { causes[current].frames.push(frame) }
      is_in_message = false
    } else if has_ended {
      continue
    } else if gap_in(line) is some(gap) {
      causes[current].frames.push(gap)
    } else if marker_in(line) is some((marker, indent, heading)) {
      if marker is :suppressed {
        suppressed_indent = suppressed_indent else indent
        continue
      }

      // A suppressed error's own causes are indented as far as it is.
      if suppressed_indent is some(depth) and 0 < depth <= indent { continue }
      current = if marker is :wrapped_by { 0 } else { causes.size }
      causes.insert(current, cause_from(heading))
      (suppressed_indent, is_in_message) = (none, true)
    } else if counts_omitted_frames(line) {
      is_in_message = false
    } else if lines[at - 1].contains("[errors]:") and heading_in(line) is some(first_of_group) {
      (current, is_in_message) = (causes.size, true)
      causes.push(first_of_group)
    } else if not is_in_message and starts_a_trace(line) {
      has_ended = true
    }
  }

  (with_gaps_filled(causes.reversed()), false)
}

// If the first error has no frames, its heading ends at the next one's marker.
fn end_of_first_heading(head: [Str]) -> Int {
  var end = head.size
  while heading_before_frames(head[..end]) is some(named) {
    offset = head[named.at..end].find_where(is_linked) else break
    if heading_before_frames(head[..named.at + offset]) is none { break }
    end = named.at + offset
  }

  end
}

const end_of_inner = "--- End of inner exception"

// .NET prints all the headings from the outside in, and then their frames from the inside out.
fn read_dotnet(head: [Str], body: [Str]) -> (List<Cause>, Bool) {
  var causes = dotnet_headings(head), has_ended = false
  var current = min(head.count(line => line.contains(end_of_inner)), causes.size - 1)
  var turns = head.filter_map(turns_in).last(), turn_start = 0
  for line in body {
    if read_frame(line) is some((_, frame)) {
      if has_ended { return (causes, true) }
      causes[current].frames.push(frame)
    } else if line.contains(end_of_inner) {
      current += 1
      if current == causes.size { causes.push(Cause {}) }
      turns = none
    } else if turns_in(line) is some(count) {
      (turns, turn_start) = (count, causes[current].frames.size)
    } else if line.contains("-----") and turns is some(count) {
      if repeat_turn(edit causes[current].frames, turn_start, count) { turns = none }
    } else if starts_a_trace(line) {
      has_ended = true
    }
  }

  (causes, false)
}

// An overflow's loop is printed once, between two rules, under "Repeat 8040 times:".
fn turns_in(line: Str) -> u32? {
  count = try (try line.strip_suffix(" times:")).cut_last(' ').1
  if line.contains("Repeat") { u32.of(try count.to_int()) } else { none }
}

// Adds a second turn, so that the loop closes. It returns false at the opening rule.
fn repeat_turn(edit frames: List<Frame>, start: Int, turns: u32) -> Bool {
  turn = frames[start..].list()
  for edit frame in frames[start..] { frame.times = max(Int(turns) - 1, 1) }
  frames.extend(turn)
  not turn.is_empty()
}

fn dotnet_headings(head: [Str]) -> List<Cause> {
  // An overflow's heading has no class in it.
  last = head.last_where(line => line.ends_with("Stack overflow.") or heading_in(line) is not none)
  if last is some(line) and heading_in(line) is none {
    return [Cause { kind: "System.StackOverflowException" }]
  }

  var causes = List<Cause>()
  parts = head.join("\n").split_text("---> ").map(part => "{part.trim_end()}")
  for part in reverse parts {
    lines = part.lines()
    causes.push(heading_before_frames(lines)?.cause else Cause {})

    // An inner error's heading follows its arrow, so an arrow before any other belongs to the log.
    if lines.size > 1 and last_heading(lines[1..]) is not none { break }
  }

  causes
}

const python_joints = ["above exception was the direct cause", "above exception, another exception"]

// Python prints the root cause first, and each error's heading after its frames. A group is the
// exception, since it comes before its errors, each of which is under a numbered rule.
fn read_python(lines: [Str]) -> (List<Cause>, Bool) {
  var causes = List<Cause>(), groups = List<Cause>(), calls = List<Frame>()
  var before_frame = "", start = 0, has_ended = false, has_another = false
  for at, line in lines {
    if read_frame(line) is some((language, frame)) {
      // Another runtime's frames may be part of a message, which a later joint would show.
      has_another = has_ended
      if language is not :python { continue }
      if has_ended { break }
      calls.push(frame)
      before_frame = line.cut_text(`File "`).0
    } else if repeats_in(line) is some(more) and not calls.is_empty() {
      calls[calls.size - 1].times += more
    } else if python_joints.any(joint => line.contains(joint)) {
      if not calls.is_empty() {
        causes.push(Cause { frames: calls.reversed() })
      } else if not has_ended and last_heading(lines[start..at]) is some(never_raised) {
        causes.push(never_raised.cause)
      }

      (calls, start, has_ended, has_another) = ([], at, false, false)
    } else if has_ended and line.contains("--- 1 ---") {
      (groups, causes, start, has_ended) = (causes + groups, [], at, false)
    } else if not groups.is_empty() and line.contains("-----") {
      (causes, groups, has_ended) = (causes + groups, [], true)
    } else if not calls.is_empty() and python_heading(line, before_frame) is some(heading) {
      causes.push(Cause { ..heading, frames: calls.reversed() })
      (calls, has_ended) = ([], true)
    }
  }

  if not calls.is_empty() { causes.push(Cause { frames: calls.reversed() }) }
  (causes + groups, has_another)
}

fn repeats_in(line: Str) -> u32? {
  count = try line.cut_text("[Previous line repeated ").1
  u32.of(try count.cut(' ').0.to_int())
}

// The lines of source between frames can name errors too. So the name has to come first, after as
// many of the log's words as a frame has, and be indented no further.
fn python_heading(line: Str, before_frame: Str) -> Cause? {
  prefix_words = before_frame.words().list().size
  parts = line.words_n(prefix_words + 1)
  heading = try parts.get(prefix_words)
  if indent_of(line.cut_text(heading).0) > indent_of(before_frame) { return none }
  name = heading.cut(':').0.trim()
  is_old_style =
    name is "socket.gaierror" | "socket.timeout" | "re.error" | "struct.error" | "zlib.error"
  if is_class_name(name.replace("<locals>.", "")) or is_old_style {
    cause_from(heading)
  } else {
    none
  }
}
