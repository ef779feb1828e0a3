// Node prints an error's fields in braces after its frames. A group has a list of errors there, of
// which only the first is read:
//
//     AggregateError: all failed
//         at main (/app/g.js:3:13) {
//       [errors]: [
//         Error: first
//             at a (/app/g.js:2:35),
//         Error: second
//       ]
//     }
//
// `printed` has the same lines as `lines`, with their timestamps and margins still on.
import ../error_lines { error_by_name, error_by_place, starts_a_trace }
import ../prefixes { has_same_prefix, indent_after }
import ../timestamps { without_timestamp }
import ../trace { Cause }
import ./reading { Reading }

const list_start = "[errors]:"

// The error that a line names, if the line above it opens a group's list.
pub fn first_of_group(above: Str, line: Str, frame: Str) -> Cause? {
  if not above.contains(list_start) { return none }
  error_by_name(line) else error_by_place(line, frame)
}

// The other fields aren't part of the trace, so only the brackets that come straight after it are.
pub fn with_closing_brackets(take reading: Reading, printed: [Str], frame: Str) -> Reading {
  var open = printed[reading.from..reading.to].sum(line => line.count("\{") - line.count("}"))
  while open > 0 and printed.get(reading.to) is some(line) and closes_a_bracket(line, frame) {
    open -= line.count("}")
    reading.to += 1
  }

  reading
}

// Whether a line, with its timestamp still on, has only a "}" or a "]" after the frame's prefix.
fn closes_a_bracket(printed: Str, frame: Str) -> Bool {
  printed.trim_end().bytes.last() is some('}' | ']')
    and has_same_prefix(without_timestamp(printed), "}", frame)
}

// The line after a group's later errors, for a trace that was read up to the line `to`. A group
// with no frames of its own opens its list before the line that its trace starts on.
pub fn after_later_errors(lines: [Str], printed: [Str], to: Int) -> Int {
  var end = to
  for at in 0..to {
    if printed[at].contains(list_start) { end = max(end, end_of_list(lines, printed, at) else to) }
  }

  end
}

// A list ends at its closing bracket. If it was cut off, only its indent can show where.
fn end_of_list(lines: [Str], printed: [Str], opening: Int) -> Int? {
  depth = depth_of_list(printed[opening])
  indent = "  ".repeat(depth + 1)
  is_indented =
    not printed[opening].contains(indent) and (printed.get(opening + 1) else "").contains(indent)
  var open = 0
  for at in opening..lines.size {
    line = printed[at]
    if at > opening and line.contains(list_start) and depth_of_list(line) <= depth {
      return if is_indented { at } else { none }
    }

    if at == opening or not starts_a_trace(lines[at], lines.get(at + 1)) {
      open += line.count("[") - line.count("]")
      if open <= 0 { return at + 1 }
    } else if is_indented and not line.contains(indent) {
      return at
    }
  }

  if is_indented { lines.size } else { none }
}

fn depth_of_list(line: Str) -> Int { indent_after(line.cut_text(list_start).0) }
